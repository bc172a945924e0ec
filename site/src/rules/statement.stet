// What's reported for a month, and paid on.
import json { Json }
import time { YearMonth }
import ./units { Barrels, HourCount }

pub const unallocated_name = "(Unallocated)"

// Barrels that are booked for a month, to the well with this id, or as unallocated if it's none.
pub data Row {
  month: YearMonth,
  well: Int?,
  name: Text,
  hours: HourCount? = none,
  lost: Barrels? = none,
  barrels: Barrels,
}

pub Row is Json

// The month's own rows come first. Any row for an earlier month is an adjustment.
pub data Statement { month: YearMonth, field_name: Text, rows: List<Row> }
pub Statement is Json

pub fn Statement.own_barrels(self) -> Barrels {
  @rows.filter(row => row.month == @month).sum(row => row.barrels)
}

pub fn Statement.adjustments(self) -> List<Row> { @rows.filter(row => row.month != @month) }

pub fn Statement.adjusted_barrels(self) -> Barrels { @adjustments().sum(row => row.barrels) }

pub fn Statement.barrels(self) -> Barrels { @rows.sum(row => row.barrels) }

// The hundredths that these rows have for a month, for one well or as unallocated.
pub spec fn amount(rows: [Row], name: YearMonth, well: Int?) -> Int {
  rows.sum(row => if row.month == name and row.well == well { row.barrels.units } else { 0 })
}

pub spec fn booked(statements: [Statement], name: YearMonth, well: Int?) -> Int {
  statements.sum(statement => amount(statement.rows, name, well))
}

pub fn booked_in(rows: [Row], name: YearMonth, well: Int?) -> Barrels {
  claim result.units == amount(rows, name, well)

  rows.sum(row => if row.month == name and row.well == well { row.barrels } else { 0 })
}
