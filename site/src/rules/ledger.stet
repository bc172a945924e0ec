// Draws up the months' statements, and closes and reopens them.
import time { YearMonth }
import ./field { Field }
import ./month { Month, report_month }
import ./refusal { Refusal }
import ./settling {
  book_it_all, fits_at, is_named, leaves_nothing_waiting, nothing_is_booked_while_open,
  settle_together, settles, settles_just, share, sheet_gives, still_fits,
}
import ./statement { Row, Statement, amount, booked, booked_in, unallocated_name }
import ./units { Barrels, HourCount }

fn unallocated_row(name: YearMonth, barrels: Barrels) -> Row {
  Row { month: name, well: none, name: unallocated_name, barrels }
}

fn well_row(field: Field, month: Month, place: Size) -> Row {
  claim (result.month, result.well) == (month.name, some(field.wells[place].id))
  claim result.name == field.wells[place].name and result.barrels.units == share(month, place)

  days = month.days_of(place)
  Row {
    month: month.name,
    well: field.wells[place].id,
    name: field.wells[place].name,
    hours: days.sum(day => HourCount(day.hours)),
    lost: days.sum(day => day.lost),
    barrels: month.allocated_to(place),
  }
}

// The month's totals for each well in service, and then any unallocated oil.
fn own_rows(field: Field, month: Month) -> List<Row> {
  proved require every day in month.days { day.is_balanced(field) }
  proved require every place, well in field.wells {
    month.wells.has(place) == month.days.any(day => well.is_in_service(day.date()))
  }

  claim every row in result { row.month == month.name and is_named(row, field) }
  claim every well: Int? {
    sheet_gives(field, month, well, amount(result, month.name, well))
  }

  var rows = List<Row>()
  for place in 0..field.wells.size {
    invariant amount(rows, month.name, none) == 0
    invariant every other, it in field.wells {
      amount(rows, month.name, it.id) == if other < place { share(month, other) } else { 0 }
    }

    prove month.wells.has(place) or share(month, place) == 0
    if month.wells.has(place) { rows.push(well_row(field, month, place)) }
  }

  if month.unallocated() != 0 { rows.push(unallocated_row(month.name, month.unallocated())) }
  rows
}

fn rows_for(statements: [Statement], name: YearMonth) -> List<Row> {
  claim every well: Int? { amount(result, name, well) == booked(statements, name, well) }

  statements.flat_map(statement => statement.rows.filter(row => row.month == name))
}

// What the sheet now gives for a closed month, less what closed statements have booked for it.
pub fn waiting_for(field: Field, month: Month) -> List<Row> {
  claim every well: Int? {
    so_far = booked(field.statements, month.name, well)
    sheet_gives(field, month, well, so_far + amount(result, month.name, well))
  }

  claim every row in result { row.month == month.name and is_named(row, field) }
  claim every row in result { row.barrels != 0 and row.hours is none and row.lost is none }

  name = month.name
  issued = rows_for(field.statements, name)
  var rows = List<Row>()
  for place, well in field.wells {
    invariant amount(rows, name, none) == 0
    invariant every other, it in field.wells {
      amount(rows, name, it.id)
        == if other < place { share(month, other) - amount(issued, name, it.id) } else { 0 }
    }

    barrels = month.allocated_to(place) - booked_in(issued, name, well.id)
    if barrels != 0 {
      rows.push(Row { month: name, well: well.id, name: well.name, barrels })
    }
  }

  unallocated = month.unallocated() - booked_in(issued, name, none)
  if unallocated != 0 { rows.push(unallocated_row(name, unallocated)) }
  rows
}

// All that's waiting to be booked, oldest month first.
fn waiting(field: Field) -> List<Row> {
  spec fits = field.fits_its_statements()
  claim if fits { settles_just(field, result, 0, field.statements.size) }

  var rows = List<Row>()
  for at, statement in field.statements {
    invariant if fits { settles_just(field, rows, 0, at) }

    more = waiting_for(field, report_month(field, statement.month))
    prove if fits { report_month(field, statement.month).name == statement.month }
    prove if fits { settles(field, more, statement.month) }
    proof {
      if fits { settle_together(field, rows, more, 0, at, at + 1) }
    }

    rows.append(more)
  }

  rows
}

fn draft(field: Field, name: YearMonth) -> Statement {
  spec number = field.number_of(name)
  spec closed = field.statements.size
  spec is_open =
    field.fits_its_statements() and number >= closed and name <= field.last_day().year_month()
  claim result.month == name and result.field_name == field.name

  // It books its own month in full. Only the first open month takes what's waiting, and all of it.
  claim if is_open {
    settles_just(field, result.rows, if number == closed { 0 } else { number }, number + 1)
  }

  own = own_rows(field, report_month(field, name))
  proof {
    if is_open { nothing_is_booked_while_open(field, name) }
  }

  prove if is_open { report_month(field, name).name == name }
  prove if is_open { settles(field, own, name) }
  prove if is_open { settles_just(field, own, number, number + 1) }
  if field.number_of(name) != field.statements.size {
    return Statement { month: name, field_name: field.name, rows: own }
  }

  adjustments = waiting(field)
  proof {
    if is_open {
      settle_together(field, adjustments, own, 0, number, number + 1)
    }
  }

  Statement { month: name, field_name: field.name, rows: own + adjustments }
}

// It's a draft unless the month is closed.
pub fn statement_for(field: Field, name: YearMonth) -> Statement {
  claim if field.is_closed(name) {
    result.month == name and field.statements.has(result)
  } else {
    result == draft(field, name)
  }

  field.statements.first_where(statement => statement.month == name) else draft(field, name)
}

// The statements that closing a month would fix: its own, and those of any open months before it.
pub fn drafts_through(field: Field, last: YearMonth) -> List<Statement> {
  spec fits = field.fits_its_statements()
  spec closed = field.statements.size
  claim succeeds == any day, it in field.days {
    it.level is not none and field.date_of(day) >= last.last_day()
  }

  claim if succeeds { result.size == max(field.number_of(last) + 1 - closed, 0) }
  claim if succeeds {
    every it in result { it == draft(field, it.month) }
  }

  claim if succeeds and fits {
    every at, it in result { fits_at(field, it, closed + at) }
  }

  claim if succeeds and fits and result.size > 0 {
    settles_just(field, result.flat_map(it => it.rows), 0, closed + result.size)
  }

  last_read = field.days.find_last_where(day => day.level is not none) else fail Refusal.not_read
  if field.date_of(last_read) < last.last_day() { fail Refusal.not_read }

  var drafts = List<Statement>()
  for number in field.statements.size..=field.number_of(last) {
    invariant drafts.size == number - closed
    invariant if fits {
      every at, it in drafts { fits_at(field, it, closed + at) }
    }

    invariant if fits and drafts.size > 0 {
      settles_just(field, drafts.flat_map(it => it.rows), 0, number)
    }

    name = field.first_day.year_month().plus_months(number) else panic("it's no later than `last`")
    next = draft(field, name)
    prove field.number_of(name) == number and name <= last
    prove name.last_day() <= last.last_day() <= field.last_day()
    prove name <= field.last_day().year_month()
    prove if fits { fits_at(field, next, number) }
    spec so_far = drafts.flat_map(it => it.rows)
    proof {
      if fits and drafts.size > 0 {
        settle_together(field, so_far, next.rows, 0, number, number + 1)
      }
    }

    prove (drafts + [next]).flat_map(it => it.rows) == so_far + next.rows
    drafts.push(next)
  }

  drafts
}

// `shown` has the drafts that were confirmed. The field may have been renamed since.
pub fn close_through(edit field: Field, last: YearMonth, shown: [Statement]) {
  spec fits = (old field).fits_its_statements()
  spec confirmed = renamed(shown, old field.name)
  claim succeeds == (drafts_through(old field, last) returns drafts and drafts == confirmed)
  claim if fails { identical(field, old field) }
  claim if succeeds {
    identical(field, Field { ..old field, statements: field.statements })
  }

  claim if succeeds { field.statements == old field.statements + confirmed }
  claim if fits { field.fits_its_statements() }

  // Afterward, each closed month's barrels have been booked just once, and nothing is waiting.
  claim if succeeds and fits and not shown.is_empty() { book_it_all(old field, field.statements) }

  drafts = drafts_through(field, last)
  if drafts != renamed(shown, field.name) { fail Refusal.not_as_shown }
  field.statements.extend(drafts)
  proof {
    if fits and drafts.size > 0 {
      still_fits(old field, field, drafts)
      leaves_nothing_waiting(old field, drafts)
    }
  }
}

fn renamed(statements: [Statement], field_name: Str) -> List<Statement> {
  statements.map(statement => Statement { ..statement, field_name })
}

// `shown` is the statement that was confirmed, which has to be the latest.
pub fn reopen(edit field: Field, shown: Statement) {
  claim succeeds == (old field.statements.last() == shown)
  claim identical(field, Field { ..old field, statements: field.statements })
  claim if fails { identical(field, old field) }
  claim if succeeds { field.statements + [shown] == old field.statements }
  claim if (old field).fits_its_statements() { field.fits_its_statements() }

  if field.statements.last() != shown { fail Refusal.not_as_shown }
  _ = field.statements.pop()
}
