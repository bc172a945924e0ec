import csv
import test_tabs { css, open_tab }
import ../fixtures { small_field }
import ../rules/units { Barrels }
import ../steps { choose, open_field }
import ../words

with test_tabs

test "the month's report has each well's day, and the unallocated oil" {
  tab = open_field(small_field())
  choose(tab, "Download March 2026 as CSV")
  [file] = tab.downloads() else panic("one file was downloaded")
  lines = csv.rows(file.text(), ',').map(cells => cells.join(","))
  expect file.name == "Test field 2026-03.csv" and lines.size == 10
  expect lines[4]
    == "2026-03-02,Birch,12.00,Pump failure,2026-03-01,200.00,100.00,135.00,100.00,Scaled up too far"
  expect lines[7] == "2026-03-03,(Unallocated),,,,,,12.00,,Oil with no open well"
}

test "the report is of the month that's showing" {
  tab = open_tab("/")
  tab.click("Previous month")
  choose(tab, "Download November 2026 as CSV")
  rows = csv.rows(tab.downloads()[0].text(), ',')[1..]
  expect rows.size == 30 * 24 and rows.all(row => row[0].starts_with("2026-11-"))
  total = rows.sum(row => Barrels.read(row[7]) else panic("barrels are a number"))
  expect tab.texts(css("#produced")) == ["{words.barrels(total)} bbl"]
}

test "the report says that it's UTF-8, so that Excel keeps a name's accents" {
  var field = small_field()
  field.wells[0].name = "Peña 1"
  tab = open_field(field)
  choose(tab, "Download March 2026 as CSV")
  file = tab.downloads()[0]
  expect file.body[..4] == [0xef, 0xbb, 0xbf, 'D'] and csv.rows(file.text(), ',')[1][1] == "Peña 1"
}
