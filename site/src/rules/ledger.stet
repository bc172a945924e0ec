// Draws up the months' statements, and closes and reopens them.
import time { YearMonth }
import ./entry { Refusal }
import ./field { Field }
import ./month { Month, report_month }
import ./statement { Row, Statement, booked_in, unallocated_name }
import ./units { Barrels, HourCount }

fn unallocated_row(name: YearMonth, barrels: Barrels) -> Row {
  Row { month: name, well: none, name: unallocated_name, barrels }
}

fn well_row(field: Field, month: Month, place: Size) -> Row {
  days = month.days_of(place)
  Row {
    month: month.name,
    well: field.wells[place].id,
    name: field.wells[place].name,
    hours: days.sum(day => HourCount(day.hours)),
    lost: days.sum(day => day.lost),
    barrels: month.allocated_to(place),
  }
}

// The month's totals for each well in service, and then any unallocated oil.
fn own_rows(field: Field, month: Month) -> List<Row> {
  var rows = month.wells.map(place => well_row(field, month, place))
  if month.unallocated() != 0 { rows.push(unallocated_row(month.name, month.unallocated())) }
  rows
}

// What the sheet now gives for a closed month, less what closed statements have booked for it.
pub fn waiting_for(field: Field, month: Month) -> List<Row> {
  name = month.name
  booked = field.statements.flat_map(statement => statement.rows.filter(row => row.month == name))

  var rows = List<Row>()
  for place, well in field.wells {
    barrels = month.allocated_to(place) - booked_in(booked, name, well.id)
    if barrels != 0 {
      rows.push(Row { month: name, well: well.id, name: well.name, barrels })
    }
  }

  unallocated = month.unallocated() - booked_in(booked, name, none)
  if unallocated != 0 { rows.push(unallocated_row(name, unallocated)) }
  rows
}

// All that's waiting to be booked, oldest month first.
fn waiting(field: Field) -> List<Row> {
  field.statements.flat_map(statement => waiting_for(field, report_month(field, statement.month)))
}

// Only the first open month takes what's waiting.
fn draft(field: Field, name: YearMonth) -> Statement {
  var rows = own_rows(field, report_month(field, name))
  if field.first_day.year_month().months_until(name) == field.statements.size {
    rows.append(waiting(field))
  }

  Statement { month: name, field_name: field.name, rows }
}

// It's a draft unless the month is closed.
pub fn statement_for(field: Field, name: YearMonth) -> Statement {
  field.statements.first_where(statement => statement.month == name) else draft(field, name)
}

// The statements that closing a month would fix: its own, and those of any open months before it.
pub fn drafts_through(field: Field, last: YearMonth) -> List<Statement> {
  last_read = field.days.find_last_where(day => day.level is not none) else fail Refusal.not_read
  if field.date_of(last_read) < last.last_day() { fail Refusal.not_read }

  first = field.first_day.year_month()
  first.through(last).filter(name => not field.is_closed(name)).map(name => draft(field, name))
}

// `shown` has the drafts that were confirmed. The field may have been renamed since.
pub fn close_through(edit field: Field, last: YearMonth, shown: [Statement]) {
  drafts = drafts_through(field, last)
  if drafts != shown.map(statement => Statement { ..statement, field_name: field.name }) {
    fail Refusal.not_as_shown
  }

  field.statements.extend(drafts)
}

// `shown` is the statement that was confirmed, which has to be the latest.
pub fn reopen(edit field: Field, shown: Statement) {
  if field.statements.last() != shown { fail Refusal.not_as_shown }
  _ = field.statements.pop()
}
