// The files that the page writes and reads: a month's report, and a backup of the whole field.
import csv
import json
import ./field { Field }
import ./month { DayReport, Month }

const headings: List<Text> = [
  "Date", "Well", "Hours open", "Cause", "Test date", "Test rate", "Estimate", "Barrels", "Lost",
  "Flags",
]

fn flags_text(day: DayReport) -> Text { day.flags.map(flag => Text(flag.label)).join("; ") }

fn well_row(name: Str, place: Size, day: DayReport) -> List<Text> {
  worked = day.allocation.wells[place]
  [
    "{day.date()}",
    name,
    worked.hours.text(),
    worked.cause?.label else "",
    worked.test.map(test => "{test.date}") else "",
    worked.test?.rate.text() else "",
    worked.estimate.text(),
    day.allocation.volumes[place].text(),
    worked.lost.text(),
    flags_text(day),
  ]
}

fn unallocated_row(day: DayReport) -> List<Text> {
  [
    "{day.date()}",
    "(Unallocated)",
    "",
    "",
    "",
    "",
    "",
    day.allocation.unallocated.text(),
    "",
    flags_text(day),
  ]
}

// A row for each well in service on each day. Unallocated oil has a row too, so the column of
// barrels adds up to what was produced.
pub fn month_csv(field: Field, month: Month) -> Text {
  var out = csv.Writer.for_people(',', columns: [:general, :words])
  out.write_row(headings)
  for day in month.days {
    for place, well in field.wells {
      if well.is_in_service(day.date()) { out.write_row(well_row(well.name, place, day)) }
    }

    if day.allocation.unallocated != 0 { out.write_row(unallocated_row(day)) }
  }

  out.take_text()
}

pub fn write_backup(field: Field) -> Text { json.encode(field) }

// A file that breaks any of a Field's rules is refused.
pub fn read_backup(text: Str) -> Field? { json.try_decode<Field>(text) }
