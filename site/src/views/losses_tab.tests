import test_tabs { BrowserTab, becomes_true, css, role }
import ../fixtures { small_field }
import ../rules/field { Field }
import ../rules/helpers { field_of, march, tested_well }
import ../steps { column_texts, open_field }

with test_tabs

fn open_losses(field: Field) -> BrowserTab {
  tab = open_field(field)
  tab.click(role(:tab, "Losses"))
  tab
}

fn style_of(tab: BrowserTab, selector: Str) -> Text {
  (tab.attribute(css(selector), "style") else "").replace(" ", "")
}

test "losses are totaled by cause and by day, at the tests' rates" {
  tab = open_losses(small_field())
  expect tab.texts(css("#lost")) == ["400.00 bbl"]
    and tab.has_text(css("#lost-share"), "That's 30.8% of")
  expect tab.texts(css(".causes .label")) == ["Storm or freeze", "Pump failure"]
  expect tab.texts(css(".causes strong")) == ["300.00", "100.00"]
  expect tab.texts(css(".causes small")) == ["48 h", "12 h"]
  expect style_of(tab, ".cause-pump .track span") == "width:25%;"
  expect style_of(tab, ".day:nth-child(2) .cause-pump") == "height:33.3%;"
  expect tab.attribute(css(".day:nth-child(3)"), "aria-label") == "Mar 3: 300.00 bbl lost"
}

test "the keyboard reaches the barrels that were lost on each day" {
  tab = open_losses(small_field())
  tab.press_in(css(".stacks .day:nth-child(2)"), "tab")
  expect becomes_true(2s, () => tab.texts(role(:tooltip)) == ["Mar 3: 300.00 bbl lost"])
}

test "an outage runs for as long as its cause does, and leads to the sheet" {
  var field = small_field()
  field.wells[1].set_hours(march(1), 21, cause: :pump)
  field.wells[1].set_hours(march(4), 18, cause: :pump)
  tab = open_losses(field)
  expect column_texts(tab, 1) == ["Birch", "Birch", "Ash", "Birch"]
  expect column_texts(tab, 3) == ["Mar 3", "Mar 1 to Mar 2", "Mar 3", "Mar 4"]
  expect column_texts(tab, 4) == ["24", "15", "24", "6"]
  expect column_texts(tab, 5) == ["200.00", "125.00", "100.00", "50.00"]
  tab.click("Ash")
  expect tab.attribute(css("#grid"), "aria-activedescendant") == "cell-5-2"
}

test "a month with no downtime says so" {
  tab = open_losses(field_of([tested_well(1, "Ash", [(1, 100)])], [(600, 0)]))
  expect tab.is_visible("No well was down this month.") and tab.count(css(".stacks")) == 0
}
