// The files that the page writes and reads: a month's report, its statement, and a backup of the
// whole field.
import csv
import json
import time { YearMonth }
import ./field { Field }
import ./month { DayReport, Month, report_month }
import ./statement { Row, Statement, unallocated_name }
import ./units { Barrels }

const headings: List<Text> = [
  "Date", "Well", "Hours open", "Cause", "Test date", "Test rate", "Estimate", "Barrels", "Lost",
  "Flags",
]

// Without this at its start, Excel misreads a file's accented letters.
const byte_order_mark = "\u{feff}"

// Whether a row, read back from its text, books so many barrels to a name on a day.
spec fn books(row: [Text], day: DayReport, name: Str, barrels: Barrels) -> Bool {
  row.size == headings.size
    and row[0] == "{day.date()}"
    and row[1] == name
    and Barrels.read(row[7]) == barrels
}

// What a reader gets by adding up the column of barrels, in hundredths.
spec fn column_total(rows: [List<Text>]) -> Int {
  rows.sum(row => Barrels.read(row.get(7) else "")?.units else 0)
}

fn flags_text(day: DayReport) -> Text {
  var labels = day.flags.map(flag => Text(flag.label))
  if day.is_spread() { labels.insert(0, "Spread") }
  labels.join("; ")
}

fn well_row(name: Str, place: Size, day: DayReport) -> List<Text> {
  claim books(result, day, name, day.allocation.volumes[place])

  worked = day.allocation.wells[place]
  [
    "{day.date()}",
    name,
    worked.hours.text(),
    worked.cause?.label else "",
    worked.test.map(test => "{test.date}") else "",
    worked.test?.rate.text() else "",
    worked.estimate.text(),
    day.allocation.volumes[place].text(),
    worked.lost.text(),
    flags_text(day),
  ]
}

fn unallocated_row(day: DayReport) -> List<Text> {
  claim books(result, day, "(Unallocated)", day.allocation.unallocated)

  [
    "{day.date()}",
    "(Unallocated)",
    "",
    "",
    "",
    "",
    "",
    day.allocation.unallocated.text(),
    "",
    flags_text(day),
  ]
}

// A row for each well in service, and one for any unallocated oil.
fn day_rows(field: Field, day: DayReport) -> List<List<Text>> {
  proved require day.is_balanced(field)
  spec listed =
    range_list(0, field.wells.size).filter(place => field.wells[place].is_in_service(day.date()))
  claim every at, place in listed {
    at < result.size
      and books(result[at], day, field.wells[place].name, day.allocation.volumes[place])
  }

  claim if day.allocation.unallocated == 0 {
    result.size == listed.size
  } else {
    result.size == listed.size + 1
      and books(result[listed.size], day, "(Unallocated)", day.allocation.unallocated)
  }

  claim column_total(result) == day.allocation.produced.units

  var rows = List<List<Text>>()
  for place, well in field.wells {
    invariant column_total(rows) == day.allocation.volumes[..place].sum(volume => volume.units)
    invariant rows.size
      == range_list(0, place).count(it => field.wells[it].is_in_service(day.date()))
    invariant every at, done in range_list(0, place)
        .filter(it => field.wells[it].is_in_service(day.date())) {
      books(rows[at], day, field.wells[done].name, day.allocation.volumes[done])
    }

    if well.is_in_service(day.date()) { rows.push(well_row(well.name, place, day)) }
  }

  if day.allocation.unallocated != 0 { rows.push(unallocated_row(day)) }
  rows
}

fn month_rows(field: Field, month: Month) -> List<List<Text>> {
  proved require every day in month.days { day.is_balanced(field) }
  claim result == month.days.flat_map(day => day_rows(field, day))
  claim column_total(result) == month.produced().units

  month.days.flat_map(day => day_rows(field, day))
}

// Writes the headings and then each row, once and in order.
fn as_csv(rows: [List<Text>]) -> Text {
  claim csv.Writer.write_row.calls.size == rows.size + 1
  claim before csv.Writer.write_row(cells: written) {
    count = csv.Writer.write_row.calls.size
    written == if count == 0 { headings } else { rows[count - 1] }
  }

  var out = csv.Writer.for_people(',', columns: [:general, :words])
  out.write_row(headings)
  for at, row in rows {
    invariant csv.Writer.write_row.calls.size == at + 1

    out.write_row(row)
  }

  byte_order_mark + out.take_text()
}

// The month's report, whose column of barrels adds up to what was produced.
pub fn month_csv(field: Field, name: YearMonth) -> Text {
  spec month = report_month(field, name)
  claim before as_csv(rows) {
    rows == month_rows(field, month)
      and if month.produced() returns total { column_total(rows) == total.units }
  }

  as_csv(month_rows(field, report_month(field, name)))
}

fn line_for_people(cells: [Text]) -> Text {
  var out = csv.Writer.for_people(',', columns: [:general, :words])
  out.write_row(cells)
  out.take_text()
}

// Whether a name has to be quoted or escaped, as one with a comma or a formula does. Those rules
// are the writer's own, so this has it write the name beside a harmless cell, and looks for a
// change.
fn needs_escaping(name: Str) -> Bool {
  name != unallocated_name and line_for_people(["0", name]) != "0,{name}\r\n"
}

// The writer would quote every cell in a row that has a minus sign. But a statement's rows are
// issued as plain text, such as 2026-03,A,,,-50.00, and a closed one's file must never change. So a
// row goes through the writer only if its well's name needs that.
fn statement_line(row: Row) -> Text {
  cells: List<Text> = [
    "{row.month}",
    row.name,
    row.hours?.text() else "",
    row.lost?.text() else "",
    row.barrels.text(),
  ]
  if needs_escaping(row.name) { line_for_people(cells) } else { "{cells.join(",")}\r\n" }
}

// It reads nothing but the statement, so a closed one's file is always the same.
pub fn statement_csv(statement: Statement) -> Text {
  lines = statement.rows.map(row => statement_line(row))
  "{byte_order_mark}Month,Well,Hours open,Lost,Barrels\r\n{lines.join("")}"
}

pub fn write_backup(field: Field) -> Text { json.encode(field) }

// A file that breaks any of a Field's rules is refused.
pub fn read_backup(text: Str) -> Field? {
  field = try json.try_decode<Field>(text)
  if field.fits_its_statements() { field } else { none }
}
