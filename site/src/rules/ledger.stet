// Draws up the months' statements.
import time { YearMonth }
import ./field { Field }
import ./month { Month, report_month }
import ./statement { Row, Statement }
import ./units { Barrels, HourCount }

fn unallocated_row(name: YearMonth, barrels: Barrels) -> Row {
  Row { month: name, well: none, name: "(Unallocated)", barrels }
}

fn well_row(field: Field, month: Month, place: Size) -> Row {
  days = month.days_of(place)
  Row {
    month: month.name,
    well: field.wells[place].id,
    name: field.wells[place].name,
    hours: days.sum(day => HourCount(day.hours)),
    lost: days.sum(day => day.lost),
    barrels: month.allocated_to(place),
  }
}

// The month's totals for each well in service, and then any unallocated oil.
fn own_rows(field: Field, month: Month) -> List<Row> {
  var rows = month.wells.map(place => well_row(field, month, place))
  if month.unallocated() != 0 { rows.push(unallocated_row(month.name, month.unallocated())) }
  rows
}

pub fn statement_for(field: Field, name: YearMonth) -> Statement {
  Statement { month: name, field_name: field.name, rows: own_rows(field, report_month(field, name)) }
}
