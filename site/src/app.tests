import test_tabs { css, open_blank_tab, open_tab, role }
import ./fixtures { small_field }
import ./rules/field { Field }
import ./rules/helpers { field_of, tested_well }
import ./rules/units { Volume }
import ./rules/well { Test }
import ./steps {
  add_earlier, cell, close_month, downloaded_rows, enter_at, line_texts, load_field, open_field,
  start_field, type_over,
}

with test_tabs

test "the first visit shows the sample's latest month, and can go back" {
  tab = open_tab("/")
  expect tab.is_visible("December 2026") and tab.is_disabled("Next month")
  tab.click("Previous month")
  expect tab.is_visible("November 2026") and tab.is_disabled("Previous month")
}

test "every part fits a phone" {
  tab = open_tab("/")
  tab.resize(390, 800)
  for name in ["Daily sheet", "Tests", "Losses", "Wells", "Statement"] {
    tab.click(role(:tab, name))
    expect not tab.overflows_horizontally(css("html"))
  }
}

test "each tooltip is on something that the keyboard can reach" {
  tab = open_field(small_field())
  for name in ["Daily sheet", "Tests", "Losses", "Wells", "Statement"] {
    tab.click(role(:tab, name))
    expect tab.count(css("[data-tip]")) > 0
    expect tab.count(css("[data-tip]:not(button):not([tabindex='0'])")) == 0
  }
}

test "a tap on another day keeps what was typed for this one" {
  tab = open_blank_tab()
  tab.add_touch_screen()
  load_field(tab, small_field())
  tab.tap(cell(1, 0))
  tab.type("Shipped, bbl", "77")
  tab.tap(cell(1, 1))
  expect line_texts(tab, 1)[..2] == ["77.00", "350.00"] and tab.value("Shipped, bbl") == "350"
}

test "a row of numbers can be typed key by key, without the mouse" {
  tab = open_field(small_field())
  tab.click(cell(1, 0))
  for key in ["1", "2", ".", "5", "right", "3", "4", "tab", "enter", "7", "enter"] {
    tab.press(key)
  }

  expect line_texts(tab, 1)[..3] == ["12.50", "34.00", "7.00"]
}

test "clicking and typing at random never breaks the page" {
  set_time_limit(120s)
  open_field(small_field()).run_random_steps(150)
}

// Sixty wells for three years, each tested monthly and down one day in ten.
fn large_field() -> Field {
  var field = field_of([], List.filled(1096, (some(Volume(500)), Volume(6000))))
  for id in 0..60 {
    var well = tested_well(id, "Well {id}", [(1, 100)])
    for day in id % 30..1096 by 30 { well.tests[field.date_of(day)] = Test { rate: 100 } }
    for day in id % 10..1096 by 10 { well.set_hours(field.date_of(day), 12, cause: :pump) }
    field.wells.push(well)
  }

  field
}

test "years of records for dozens of wells can be opened and changed" {
  set_time_limit(120s)
  tab = open_field(large_field())
  tab.click("Previous month")
  enter_at(tab, 1, 0, "5,700")
  expect tab.is_visible("January 2029") and line_texts(tab, 4)[..2] == ["1.000", "1.053"]
  for key in ["down", "down", "down", "down", "right", "right"] { tab.press(key) }
  tab.click(role(:tab, "Tests"))
  expect tab.is_visible("Used for")
}

test "years of records can be given a year of earlier days" {
  set_time_limit(120s)
  tab = open_field(large_field())
  add_earlier(tab, "2025-02-28", "134")
  expect tab.is_visible("February 2025") and line_texts(tab, 2) == ["1.00", "1.00"]
  enter_at(tab, 1, 0, "21,594")
  expect line_texts(tab, 2)[0] == "60.00" and line_texts(tab, 64)[0] == "1.00"
}

// Each place where a number can be, short of the browser's storage, and some ways out of them.
type Typed =
  | in_cell
  | in_panel
  | on_full_disk
  | kept_in_cell
  | kept_in_panel
  | dropped
  | refused_in_panel

test "a reload asks just when it would lose a number that's been typed" {
  typed = each(Typed.all)
  tab = open_field(small_field())
  tab.set_storage_full(typed == :on_full_disk)
  tab.click(cell(1, 0))
  match typed {
    :in_panel | :kept_in_panel => tab.type("Shipped, bbl", "77")
    :refused_in_panel => tab.type("Shipped, bbl", "lots")
    else => type_over(tab, "77")
  }

  if typed is not :in_cell | :in_panel {
    tab.press(if typed == :dropped { "escape" } else { "enter" })
  }

  tab.reload()
  was_lost = line_texts(tab, 1)[0] != "77.00" and typed is not :dropped | :refused_in_panel
  expect tab.browser_messages() == if was_lost { ["Leave site?"] } else { [] }
}

test "README.md's example takes a month from typing to a closed statement" {
  set_time_limit(120s)
  tab = open_tab("/")
  tab.click("Start your own field")
  start_field(tab, "2026-03-30", "500", "A, 150\nB, 50")
  for (line, text) in [(0, "520"), (1, "110"), (5, "12 p")] { enter_at(tab, line, 0, text) }
  tab.click("Add Mar 31")
  for (line, text) in [(0, "500"), (1, "220")] { enter_at(tab, line, 1, text) }

  tab.click("Allocated barrels")
  expect [2, 3, 4, 5, 6].map(line => line_texts(tab, line)[..2].join(" "))
    == ["130.00 200.00", "125.00 200.00", "1.040 1.000", "78.00 150.00", "52.00 50.00"]
  expect tab.texts(css("#balance dd")).last() == "75.00" and tab.is_visible("No days to check")

  tab.click(role(:tab, "Statement"))
  close_month(tab, "March")
  expect downloaded_rows(tab) == ["2026-03,A,36.00,75.00,228.00", "2026-03,B,48.00,0.00,102.00"]
  expect tab.downloads()[0].name == "My field statement 2026-03.csv"
}
