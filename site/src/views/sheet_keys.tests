// Tab moves along the sheet's days, and leaves the sheet only straight after Escape.
import random
import test_tabs { BrowserTab, css }
import ../rules/entry { read_volume }
import ../rules/field { Field }
import ../rules/helpers { march, mid_month_field }
import ../rules/well { Test }
import ../steps { cell, line_texts, open_field, saved }

with test_tabs

// March 10 to 14 are columns 0 to 4.
fn five_days() -> Field { mid_month_field(last: 14) }

fn press_keys(tab: BrowserTab, keys: Str) {
  for key in keys.words() { tab.press(key) }
}

// The cell that the keys go to, or none if the focus has left the sheet.
fn focused_cell(tab: BrowserTab) -> Text? {
  if tab.count(css("#grid:focus-within")) == 0 { return none }
  tab.attribute(css("#grid"), "aria-activedescendant")
}

test "a second Tab skips a day's shipment" {
  tab = open_field(five_days())
  tab.click(cell(1, 0))
  press_keys(tab, "1 8 0 tab tab 1 7 0 tab")
  var field = five_days()
  (field.days[0].shipped, field.days[2].shipped) = (180, 170)
  expect saved(tab) == field
  expect line_texts(tab, 2)[5] == "950.00" and focused_cell(tab) == "cell-1-3"
}

test "a second Tab skips a day's test" {
  tab = open_field(five_days())
  tab.click("Test rates")
  tab.click(cell(5, 1))
  press_keys(tab, "1 8 tab tab 2 0 tab")
  var field = five_days()
  field.wells[0].tests[march(11)] = Test { rate: 18 }
  field.wells[0].tests[march(13)] = Test { rate: 20 }
  expect saved(tab) == field
}

test "Tab stays at the row's end, and leaves the sheet after an Escape that had no entry to drop" {
  tab = open_field(five_days())
  tab.click(cell(1, 4))
  for (keys, column) in [("tab", 4), ("shift+tab", 3), ("9 escape tab", 4)] {
    press_keys(tab, keys)
    expect focused_cell(tab) == "cell-1-{column}"
  }

  press_keys(tab, each("escape tab", "escape shift+tab"))
  expect focused_cell(tab) is none and saved(tab) == five_days()
}

test "Shift may be held after Escape, and Shift+Tab otherwise selects no block" {
  tab = open_field(five_days())
  tab.click(cell(1, 2))
  tab.press("shift+tab")
  expect tab.count(css("td[aria-selected=true]")) == 1
  tab.press("escape")
  tab.key_down("shift")
  tab.press("tab")
  expect tab.is_focused("More for days")
}

test "an Escape is forgotten if it's held to drop an entry, or the focus has been elsewhere" {
  tab = open_field(five_days())
  tab.click(cell(1, 0))
  tab.press("9")
  tab.key_down("escape")
  tab.key_repeat("escape")
  tab.key_up("escape")
  press_keys(tab, "tab escape")
  tab.focus("Shipped, bbl")
  tab.press_in(css("#grid"), "tab")
  expect focused_cell(tab) == "cell-1-2"
}

const drawn_keys: List<Text> = [
  "tab", "tab", "tab", "shift+tab", "shift+tab", "escape", "escape", "1", "2", "x", "click",
]

test "whatever keys are pressed along a row, each number goes to the day that Tab had reached" {
  set_time_limit(120s)
  var rng = random.new(each(1, 2))
  tab = open_field(five_days())
  var field = five_days(), column = 2, typed = "", may_leave = false
  tab.click(cell(1, column))
  for _ in 0..120 {
    key = drawn_keys[rng.below(drawn_keys.size)]
    is_tab = key is "tab" | "shift+tab"

    // With an entry open, a letter would be refused and a click would land in it.
    if typed != "" and (key is "x" | "click" or key is "1" | "2" and typed.size == 6) { continue }
    if key == "click" { tab.click(cell(1, column)) } else { tab.press(key) }

    if is_tab and may_leave {
      expect focused_cell(tab) is none
      tab.press(if key == "tab" { "shift+tab" } else { "tab" })
    } else if is_tab {
      if read_volume(typed) is some(barrels) { field.days[column].shipped = barrels }
      column = (column + if key == "tab" { 1 } else { -1 }).clamp(0, 4)
    }

    may_leave = key == "escape" and typed == ""
    typed = if key is "1" | "2" { "{typed}{key}" } else { "" }
    expect focused_cell(tab) == "cell-1-{column}" and saved(tab) == field
  }
}
