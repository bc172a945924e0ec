import csv
import json
import test_tabs { BrowserTab, css, open_tab }
import ../fixtures { choose, enter_at, line_texts, open_field, small_field }
import ../rules/helpers { closed, march, month_end_field }
import ../rules/units { Barrels }
import ../words

with test_tabs

fn drop_backup(tab: BrowserTab, contents: [u8]) {
  tab.add_file("backup.json", "application/json", contents)
  choose(tab, "Open a backup…")
  tab.drop_files(css(".drop-zone"), ["backup.json"])
}

test "the month's report has each well's day, and the unallocated oil" {
  tab = open_field(small_field())
  choose(tab, "Download March 2026 as CSV")
  [file] = tab.downloads() else panic("one file was downloaded")
  lines = csv.rows(file.text(), ',').map(cells => cells.join(","))
  expect file.name == "Test field 2026-03.csv" and lines.size == 10
  expect lines[4]
    == "2026-03-02,Birch,12.00,Pump failure,2026-03-01,200.00,100.00,135.00,100.00,Scaled up too far"
  expect lines[7] == "2026-03-03,(Unallocated),,,,,,12.00,,Oil with no open well"
}

test "the report is of the month that's showing" {
  tab = open_tab("/")
  tab.click("Previous month")
  choose(tab, "Download November 2026 as CSV")
  rows = csv.rows(tab.downloads()[0].text(), ',')[1..]
  expect rows.size == 30 * 24 and rows.all(row => row[0].starts_with("2026-11-"))
  total = rows.sum(row => Barrels.read(row[7]) else panic("barrels are a number"))
  expect tab.texts(css("#produced")) == ["{words.barrels(total)} bbl"]
}

test "the report says that it's UTF-8, so that Excel keeps a name's accents" {
  var field = small_field()
  field.wells[0].name = "Peña 1"
  tab = open_field(field)
  choose(tab, "Download March 2026 as CSV")
  file = tab.downloads()[0]
  expect file.body[..4] == [0xef, 0xbb, 0xbf, 'D'] and csv.rows(file.text(), ',')[1][1] == "Peña 1"
}

test "a backup carries the field to another browser" {
  tab = open_field(small_field())
  choose(tab, "Download a backup")
  other = open_tab("/", browser: "laptop")
  drop_backup(other, tab.downloads()[0].body)
  expect line_texts(other, 6) == ["200.00", "135.00", "0.00", "240.00", "575.00"]
}

test "a file that isn't a backup changes nothing" {
  tab = open_field(small_field())
  drop_backup(tab, `{"name": "Shopping"}`.bytes)
  expect tab.has_text(css("dialog"), "backup.json isn't a backup") and tab.is_disabled("Undo")
}

test "a full disk is reported, and the entry stays on screen" {
  tab = open_field(small_field())
  tab.set_storage_full(true)
  enter_at(tab, 1, 0, "200")
  expect tab.has_text(css(".app"), "couldn't save your changes")
    and line_texts(tab, 1)[0] == "200.00"
}

test "the browser asks before a tab with entries that couldn't be saved is left" {
  tab = open_field(small_field())
  tab.set_storage_full(true)
  enter_at(tab, 1, 0, "200")
  tab.reload()
  expect tab.browser_messages() == ["Leave site?"]
}

test "entries that couldn't be saved add up, and are all saved once there's room" {
  tab = open_field(small_field())
  tab.set_storage_full(true)
  enter_at(tab, 1, 0, "1")
  enter_at(tab, 1, 1, "2")
  enter_at(tab, 1, 2, "3")
  tab.click("Undo")
  tab.set_storage_full(false)
  enter_at(tab, 1, 3, "4")
  tab.reload()
  expect line_texts(tab, 1) == ["1.00", "2.00", "0.00", "4.00", "7.00"]
}

test "a saved field that can't be read is reported" {
  tab = open_tab("/")
  tab.store(:unsent, "field", "[1, 2")
  tab.reload()
  expect tab.has_text(css(".app"), "can't be read, so this is the sample")
}

test "wells that were saved with one id are told apart, so hours go to the well they're typed for" {
  first_format = json.encode(small_field()).replace(`"stet_version":3,`, "")
  tab = open_tab("/")
  tab.store(:unsent, "field", first_format.replace(`"id":2`, `"id":1`))
  tab.reload()
  enter_at(tab, 6, 0, "6")
  expect [line_texts(tab, 5)[0], line_texts(tab, 6)[0]] == ["24", "6"]
}

test "a saved field whose ids have been damaged since then is reported" {
  tab = open_tab("/")
  tab.store(:unsent, "field", json.encode(small_field()).replace(`"id":2`, `"id":1`))
  tab.reload()
  expect tab.has_text(css(".app"), "can't be read, so this is the sample")
}

test "a saved field whose statements book oil to a well that isn't there is reported" {
  text = json.encode(closed(month_end_field(), march(1)))
  for (well, is_damaged) in [(2, false), (3, true)] {
    tab = open_tab("/")
    tab.store(:unsent, "field", text.replace(`"well":2`, "\"well\":{well}"))
    tab.reload()
    expect tab.has_text(css(".app"), "can't be read, so this is the sample") == is_damaged
  }
}
