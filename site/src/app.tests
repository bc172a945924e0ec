import test_tabs { browser_only, css, open_blank_tab, open_tab, role }
import ./fixtures { cell, line_texts, load_field, open_field, small_field }

with test_tabs

test "the first visit shows the sample's latest month, and can go back" {
  tab = open_tab("/")
  expect tab.is_visible("December 2026") and tab.is_disabled("Next month")
  tab.click("Previous month")
  expect tab.is_visible("November 2026") and tab.is_disabled("Previous month")
}

test "every part fits a phone" {
  tab = open_tab("/")
  tab.resize(390, 800)
  for name in ["Daily sheet", "Tests", "Losses", "Wells"] {
    tab.click(role(:tab, name))
    expect not tab.overflows_horizontally(css("html"))
  }
}

test "a tap on another day keeps what was typed for this one" {
  tab = open_blank_tab()
  tab.add_touch_screen()
  load_field(tab, small_field())
  tab.tap(cell(1, 0))
  tab.type("Shipped, bbl", "77")
  tab.tap(cell(1, 1))
  expect line_texts(tab, 1)[..2] == ["77.00", "350.00"] and tab.value("Shipped, bbl") == "350"
}

test "a row of numbers can be typed key by key, without the mouse" {
  browser_only()
  tab = open_field(small_field())
  tab.click(cell(1, 0))
  for key in ["1", "2", ".", "5", "right", "3", "4", "tab", "enter", "7", "enter"] {
    tab.press(key)
  }

  expect line_texts(tab, 1)[..3] == ["12.50", "34.00", "7.00"]
}
