// What the page shows for days whose oil was spread.
import csv
import test_tabs { BrowserTab, css }
import ./fixtures { even_field }
import ./rules/field { Field }
import ./rules/helpers { march }
import ./steps { cell, choose, enter_at, last_download, line_texts, open_field }

with test_tabs

fn headings(tab: BrowserTab) -> List<Text> {
  tab.texts(css("#grid thead th:not(.name):not(.total)"))
}

// The barrels and the flags in each row of a month's CSV.
fn report(tab: BrowserTab, month: Str) -> List<(Text, Text)> {
  choose(tab, "Download {month} 2026 as CSV")
  file = last_download(tab)
  csv.rows(file.text(), ',')[1..].map(row => (row[7], row[9]))
}

test "spread days are marked on the sheet, in the panel and in the CSV, and aren't days to check" {
  var field = even_field([(none, 0), (700, 0), (900, 0)])
  field.wells[1].set_hours(march(1), 0)
  field.wells[0].set_hours(march(2), 0)
  tab = open_field(field)
  expect line_texts(tab, 2) == ["100.00", "100.00", "200.00", "400.00"]
  expect line_texts(tab, 5) == ["100.00", "0.00", "100.00", "200.00"]
  expect line_texts(tab, 6) == ["0.00", "100.00", "100.00", "200.00"]
  expect headings(tab) == ["Sun 1 spread", "Mon 2 spread", "Tue 3"]
  expect tab.is_visible("No days to check")
  expect report(tab, "March").map(row => row.1) == ["Spread", "Spread", "Spread", "Spread", "", ""]
  for (line, column) in [(0, 0), (5, 1), (0, 2)] {
    tab.click(cell(line, column))
    expect tab.count(css("#spread"), showing: "Spread. The oil of Mar 1 to Mar 2 ")
      == if column < 2 { 1 } else { 0 }
    expect tab.is_visible("Nothing to check on this day.")
  }
}

test "the panel shows how a spread day's share was found" {
  var field = even_field([(none, 0), (none, 0), (600, 300)])
  for day in 1..=2 { field.wells[0].set_hours(march(day), 0) }
  tab = open_field(field)
  tab.click(cell(2, 1))
  expect tab.texts(css("#measurement > div")) == [
    "Shipped, Mar 1 to Mar 3 300.00",
    "Tank change, from 500.00 +100.00",
    "Oil to spread 400.00",
    "× this day's part of the hours open 24 ÷ 96",
    "Produced 100.00",
    "Estimated for 1 open well 100.00",
    "Factor 1.000",
  ]
}

test "a stretch across a month's end gives each month its share, and a level that's worked out" {
  tab = open_field(Field { ..even_field([(none, 50)]), first_day: march(31) })
  expect tab.texts(css("#produced")) == ["50.00 bbl"] and line_texts(tab, 0) == ["", "500.00"]
  expect tab.texts(css("#flags strong")) == ["No tank level."]
    and tab.count(css(".worked-out")) == 0

  tab.click("Add Apr 1")
  enter_at(tab, 0, 0, "800")
  enter_at(tab, 1, 0, "50")
  for (month, verb, levels) in [
    ("April", "opens", "800.00,800.00"), ("March", "ends", ",650.00 worked out"),
  ] {
    if month == "March" { tab.click("Previous month") }
    expect tab.texts(css("#produced")) == ["200.00 bbl"]
    expect tab.texts(css("#balance dd"))[..2] == ["50.00", "+150.00"]
    expect tab.texts(css(".worked-out")) == ["The tank {verb} at 650.00, worked out and not read."]
    expect line_texts(tab, 0).join(",") == levels
    expect report(tab, month) == [("100.00", "Spread"), ("100.00", "Spread")]
  }
}

test "a level that's worked out may be below zero" {
  tab = open_field(Field { ..even_field([(none, 800), (100, 0)]), first_day: march(31) })
  expect tab.texts(css("#produced")) == ["200.00 bbl"]
  tab.click("Previous month")
  expect tab.texts(css("#produced")) == ["200.00 bbl"]
  expect line_texts(tab, 0) == ["", "−100.00 worked out"]
}

test "a spread day keeps its other flags, and a level typed in a stretch shortens it" {
  tab = open_field(even_field([(none, 0), (none, 0), (400, 0)]))
  expect line_texts(tab, 2) == ["−33.34", "−33.33", "−33.33", "−100.00"]
  expect tab.is_visible("3 days to check")
  expect report(tab, "March")[0] == ("-16.67", "Spread; Negative production; Scaled down too far")
  enter_at(tab, 0, 0, "450")
  expect line_texts(tab, 2) == ["−50.00", "−25.00", "−25.00", "−100.00"]
  expect headings(tab) == ["Sun 1", "Mon 2 spread", "Tue 3 spread"]
}
