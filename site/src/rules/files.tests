import ./helpers { april, closed, field_of, march, month_end_field, tested_well }
import ./ledger { statement_for }
import ./losses { outages_in }
import ./retest { suggestions }
import ./roster { Details, add_well }
import ./sample { sample_field }
import ./suspects { suspect_for }

expect read_backup(write_backup(sample_field())) == sample_field()

test "the report has wells only while they're in service, and negative barrels as plain numbers" {
  var field = field_of(
    [tested_well(1, "Ash", [(1, 100)]), tested_well(2, "Birch", [(1, 50)])],
    [(600, 0), (592.5, 0), (590, 0)],
  )
  field.wells[0].last_day = march(1)
  field.wells[1].first_day = march(3)
  rows = csv.rows(month_csv(field, march(1).year_month()), ',')
  expect rows.map(cells => cells.join(",")) == [
    "Date,Well,Hours open,Cause,Test date,Test rate,Estimate,Barrels,Lost,Flags",
    "2026-03-01,Ash,24.00,,2026-03-01,100.00,100.00,100.00,0.00,",
    "2026-03-02,(Unallocated),,,,,,-7.50,,Oil with no open well; Negative production",
    "2026-03-03,Birch,24.00,,2026-03-01,50.00,50.00,-2.50,0.00,Negative production; Scaled down too far",
  ]
}

test "a well's name can't move its barrels to another column, or run in a spreadsheet" {
  (name, cell) = each(
    (`South, "deep"`, `South, "deep"`),
    ("Two\nlines", "Two\nlines"),
    ("=1+1", "'=1+1"),
    ("3-4", "'3-4"),
  )
  field = field_of([tested_well(1, name, [(1, 100)])], [(600, 0)])
  [_, row] = csv.rows(month_csv(field, march(1).year_month()), ',') else panic("there's one well")
  expect row[1] == cell and row[7] == "100.00"

  statement = statement_csv(statement_for(field, march(1).year_month()))
  expect csv.rows(statement, ',')[1..] == [["2026-03", cell, "24.00", "0.00", "100.00"]]
}

test "any row of a statement reads back as Stet's writer for spreadsheets would have it" (
  row: Row,
) {
  (hours, lost) = (row.hours?.text() else "", row.lost?.text() else "")
  expected = line_for_people(["{row.month}", row.name, hours, lost, row.barrels.text()])
  expect csv.rows(statement_line(row), ',') == csv.rows(expected, ',')
}

test "a backup that breaks a rule is refused" {
  good = write_backup(
    field_of([tested_well(1, "Ash", [(1, 100)]), tested_well(2, "Birch", [])], [(600, 0)])
  )
  (part, damaged) = each(
    (`"id":2`, `"id":1`),
    (`"rate":100`, `"rate":-100`),
    (`{"level":600.00,"shipped":0.00}`, ""),
  )
  expect good.contains(part) and read_backup(good) is not none
  expect read_backup(good.replace(part, damaged)) is none
}

test "a backup in the first format keeps every record" {
  backup = """
    \{"name":"Test field","first_day":"2026-03-01","opening_level":500.00,
     "days":[\{"level":600.00,"shipped":7.50}],"tolerance":25,"is_sample":true,
     "wells":[\{"id":9,"name":"Ash","first_day":"2026-03-01","last_day":"2026-03-20",
       "tests":\{"2026-03-01":\{"rate":100.00,"is_accepted":false,"note":""}},
       "downtime":\{"2026-03-01":\{"hours_open":6.00,"cause":"pump"}}}]}
    """
  var well = tested_well(1, "Ash", [(1, 100)]).reviewed(march(1), false)
  well.last_day = march(20)
  well.set_hours(march(1), 6, cause: :pump)
  expect read_backup(backup)
    == Field { ..field_of([well], [(600, 7.5)]), tolerance: 25, is_sample: true }
}

test "a backup from before fields had stamps keeps every record" {
  field = Field { ..sample_field(), stamp: "" }
  backup = in_second_format(field).replace(`,"stamp":""`, "")
  expect not backup.contains("stamp") and read_backup(backup) == field
}

fn in_second_format(field: Field) -> Text {
  write_backup(field)
    .replace(`"stet_version":3`, `"stet_version":2`)
    .replace(`,"statements":[]`, "")
}

test "a backup from before months were closed keeps every record, and has none closed" {
  field = Field { ..sample_field(), stamp: "kept", tolerance: 25 }
  backup = in_second_format(field)
  expect backup.contains(`"stet_version":2`) and not backup.contains("statements")
  expect read_backup(backup) == field and field.statements.is_empty()
}

test "a backup keeps its statements, and is refused if they don't fit its days and wells" {
  field = closed(month_end_field(last_day: april(30)), april(1))
  good = write_backup(field)
  (part, damaged) = each(
    (`"well":2`, `"well":3`),
    (`"month":"2026-04","field_name"`, `"month":"2026-03","field_name"`),
    (`"month":"2026-03","well"`, `"month":"2026-04","well"`),
    (`"month":"2026-03","well"`, `"month":"2026-02","well"`),
    (`,{"level":500.00,"shipped":200.00}]`, "]"),
  )
  expect good.contains(part) and read_backup(good) == field
  expect read_backup(good.replace(part, damaged)) is none
}

test "any field that a backup can hold can be shown, reported and added to" (drawn: Field) {
  expect (read_backup(write_backup(drawn)) is not none) == drawn.fits_its_statements()
  held = if drawn.fits_its_statements() { drawn } else { Field { ..drawn, statements: [] } }
  var field = read_backup(write_backup(held)) else panic("a field's own backup can be read")
  month = report_month(field, field.last_day().year_month())
  expect csv.rows(month_csv(field, month.name), ',').all(row => row.size == headings.size)
  expect outages_in(month).sum(outage => outage.loss.barrels) == month.lost()
  expect suggestions(field).size <= field.wells.size
  for day in month.days {
    expect suspect_for(field, day) is none or not day.flags.is_empty()
  }

  unused_name = "Not {field.wells.map(well => well.name).join(" or ")}."
  add_well(edit field, Details { name: unused_name, first_day: march(1) })
  expect field.wells.size == drawn.wells.size + 1
}
