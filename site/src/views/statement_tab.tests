import test_tabs { css }
import ../fixtures { small_field }
import ../rules/helpers { field_of, march, mid_month_field }
import ../steps { downloaded_rows, open_statement, shown_rows, totals }

with test_tabs

test "a draft has each well's month and then the unallocated oil, on screen and in its file" {
  tab = open_statement(small_field())
  expect tab.texts(css("#statement-title")) == ["Statement for March 2026 Draft"]
  expect shown_rows(tab) == [
    "2026-03,Ash,72.00,100.00,475.00",
    "2026-03,Birch,60.00,300.00,575.00",
    "2026-03,(Unallocated),,,12.00",
  ]
  expect totals(tab) == ["1,062.00", "0.00", "1,062.00"]
  expect downloaded_rows(tab) == shown_rows(tab)

  file = tab.downloads()[0]
  expect file.name == "Test field statement 2026-03 draft.csv"
  expect file.text().starts_with("\u{feff}Month,Well,Hours open,Lost,Barrels\r\n")
}

test "a well has a row only if it was in service, even with no oil" {
  var field = small_field()
  field.wells[0].last_day = march(1).plus_days(-1)
  (field.wells[1].first_day, field.wells[1].last_day) = (march(3), march(3))
  expect shown_rows(open_statement(field))
    == ["2026-03,Birch,0.00,200.00,0.00", "2026-03,(Unallocated),,,1,062.00"]
}

test "a statement with no rows says why" {
  tab = open_statement(field_of([], [(500, 0)]))
  expect tab.is_visible("No well was in service this month.")
  expect totals(tab) == ["0.00", "0.00", "0.00"] and downloaded_rows(tab).is_empty()
}

test "a row of the file is quoted for its well's name, and not for a minus sign" {
  var field = mid_month_field(last: 10)
  field.days[0].level = 260
  field.wells[0].name = "Smith, Jr"
  expect downloaded_rows(open_statement(field))
    == [`"2026-03","Smith, Jr","24.00","0.00","-30.00"`, "2026-03,B,24.00,0.00,-10.00"]
}
