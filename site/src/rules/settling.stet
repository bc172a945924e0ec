// What it means for a month's barrels to be booked once, in the words of ledger.stet's claims.
import time { YearMonth }
import ./field { Field }
import ./month { Month, report_month }
import ./statement { Row, Statement, amount, booked }

pub spec fn share(month: Month, place: Size) -> Int {
  month.days.sum(day => day.allocation.volumes[place].units)
}

// Whether so many hundredths are just what the sheet gives a well for a month, or with no well,
// what it leaves unallocated.
pub spec fn sheet_gives(field: Field, month: Month, well: Int?, hundredths: Int) -> Bool {
  if well is none {
    return hundredths == month.days.sum(day => day.allocation.unallocated.units)
  }

  every place, it in field.wells { it.id != well or hundredths == share(month, place) }
}

// Whether a row is unallocated, or has the id and the present name of a well.
pub spec fn is_named(row: Row, field: Field) -> Bool {
  row.well is none or field.wells.any(well => well.id == row.well and well.name == row.name)
}

// Whether the closed statements and some more rows together book just what the sheet gives for a
// month, to each well and as unallocated.
pub spec fn settles(field: Field, rows: [Row], name: YearMonth) -> Bool {
  opaque

  every well: Int? {
    total = booked(field.statements, name, well) + amount(rows, name, well)
    sheet_gives(field, report_month(field, name), well, total)
  }
}

// Whether rows settle each month that's numbered from `first` up to `stop`, and are for no other.
pub spec fn settles_just(field: Field, rows: [Row], first: Int, stop: Int) -> Bool {
  rows.all(row => first <= field.number_of(row.month) < stop and is_named(row, field))
    and every name: YearMonth {
      if first <= field.number_of(name) < stop { settles(field, rows, name) }
    }
}

// Whether a statement could be a field's at this place among them.
pub spec fn fits_at(field: Field, statement: Statement, number: Int) -> Bool {
  field.number_of(statement.month) == number
    and statement.month.last_day() <= field.last_day()
    and statement.rows.all(
      row => 0 <= field.number_of(row.month) <= number and is_named(row, field)
    )
}

// Whether statements book just what a field's sheet gives, for each of their months.
pub spec fn book_it_all(field: Field, statements: [Statement]) -> Bool {
  every statement in statements {
    every well: Int? {
      total = booked(statements, statement.month, well)
      sheet_gives(field, report_month(field, statement.month), well, total)
    }
  }
}

proof fn other_months_get_nothing(rows: [Row], name: YearMonth) {
  require every row in rows { row.month != name }
  claim every well: Int? { amount(rows, name, well) == 0 }
}

proof fn stays_settled(field: Field, rows: [Row], others: [Row], name: YearMonth) {
  require settles(field, rows, name) and every row in others { row.month != name }
  claim settles(field, rows + others, name) and settles(field, others + rows, name)

  other_months_get_nothing(others, name)
}

pub proof fn settle_together(
  field: Field,
  earlier: [Row],
  later: [Row],
  first: Int,
  middle: Int,
  stop: Int,
) {
  require first <= middle <= stop
  require settles_just(field, earlier, first, middle) and settles_just(field, later, middle, stop)
  claim settles_just(field, earlier + later, first, stop)
  claim settles_just(field, later + earlier, first, stop)

  prove every name: YearMonth {
    if first <= field.number_of(name) < stop {
      settles(field, earlier + later, name) and settles(field, later + earlier, name)
    }
  } by {
    // Each month is settled by one of the lists, and the other has no row for it.
    if first <= field.number_of(name) < middle { stays_settled(field, earlier, later, name) }
    if middle <= field.number_of(name) < stop { stays_settled(field, later, earlier, name) }
  }
}

pub proof fn nothing_is_booked_while_open(field: Field, name: YearMonth) {
  require field.fits_its_statements() and field.number_of(name) >= field.statements.size
  claim every well: Int? { booked(field.statements, name, well) == 0 }
}

pub proof fn still_fits(before: Field, after: Field, drafts: [Statement]) {
  require before.fits_its_statements() and after.statements == before.statements + drafts
  require identical(after, Field { ..before, statements: after.statements })
  require every at, it in drafts { fits_at(before, it, before.statements.size + at) }
  claim after.fits_its_statements()
}

proof fn rows_add_up(statements: [Statement], name: YearMonth) {
  claim every well: Int? {
    amount(statements.flat_map(it => it.rows), name, well) == booked(statements, name, well)
  }

  if statements.size > 0 { rows_add_up(statements[..statements.size - 1], name) }
}

pub proof fn leaves_nothing_waiting(field: Field, drafts: [Statement]) {
  spec statements = field.statements + drafts

  require every it in statements { 0 <= field.number_of(it.month) < statements.size }
  require settles_just(field, drafts.flat_map(it => it.rows), 0, statements.size)

  claim book_it_all(field, statements)

  rows = drafts.flat_map(it => it.rows)
  prove every name: YearMonth {
    every well: Int? { amount(rows, name, well) == booked(drafts, name, well) }
  } by {
    rows_add_up(drafts, name)
  }

  prove every statement in statements { settles(field, rows, statement.month) }
}
