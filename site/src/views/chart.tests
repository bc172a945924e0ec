import test_tabs { BrowserTab, css }
import ../fixtures { small_field }
import ../steps { enter_at, open_field }

with test_tabs

fn style_of(tab: BrowserTab, day: Int, mark: Str) -> Text {
  (tab.attribute(css(".bars > :nth-child({day}) {mark}"), "style") else "").replace(" ", "")
}

test "the bars are production, and the bands are the estimates' tolerance" {
  tab = open_field(small_field())
  tab.resize(1440, 900)
  expect tab.texts(css(".axis span")) == ["500", "250", "0"]
  expect [1, 2, 3, 4].map(day => style_of(tab, day, ".bar"))
    == ["height:60%;", "height:54%;", "height:2.4%;", "height:96%;"]
  expect style_of(tab, 2, ".band") == "bottom:36%;height:8%;"
  expect tab.texts(css(".bars .flagged")) == ["2", "3", "4"] and tab.count(css(".absent")) == 27
}

test "a bar goes to its day" {
  tab = open_field(small_field())
  tab.click("Mar 2: 270.00 produced, 200.00 estimated")
  expect tab.is_visible("Monday, March 2, 2026") and tab.is_focused(css("#grid"))
}

test "the flagged days are visited in turn, until none is left" {
  tab = open_field(small_field())
  for name in ["Monday, March 2", "Tuesday, March 3", "Wednesday, March 4", "Monday, March 2"] {
    tab.click("3 days to check")
    expect tab.is_visible("{name}, 2026")
  }

  enter_at(tab, 1, 1, "280")
  enter_at(tab, 0, 2, "540")
  expect tab.is_visible("1 day to check")
  enter_at(tab, 1, 3, "500")
  expect tab.is_visible("No days to check")
}
