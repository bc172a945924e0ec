// A month of allocations, and their totals by well and by cause of downtime.
import time { Date, YearMonth, days_between }
import ./allocation { Allocation, Factor, WellDay, allocate }
import ./field { Day, Field }
import ./flags { Flag, flags_for }
import ./units { Barrels, Volume }

// `index` is the day's place among the field's.
pub data DayReport {
  key index: Size,
  opening_level: Volume,
  entered: Day,
  allocation: Allocation,
  flags: List<Flag>,
}

pub fn DayReport.date(self) -> Date { @allocation.date }

pub fn DayReport.closing_level(self) -> Volume { @entered.level else @opening_level }

pub fn report_day(field: Field, index: Size) -> DayReport {
  require index < field.days.size

  allocation = allocate(field, index)
  DayReport {
    index,
    opening_level: field.level_before(index),
    entered: field.days[index],
    flags: flags_for(field, index, allocation),
    allocation,
  }
}

// `wells` has the places, among the field's, of those that were in service during the month.
pub data Month { name: YearMonth, days: List<DayReport>, wells: List<Size> } where days.size >= 1

// Reports on the field's days in a month, or in the nearest month that has any.
pub fn report_month(field: Field, wanted: YearMonth) -> Month {
  name = min(max(wanted, field.first_day.year_month()), field.last_day().year_month())
  first = max(days_between(field.first_day, name.first_day()), 0)
  last = min(days_between(field.first_day, name.last_day()), field.days.size - 1)
  days = List.filled_by(last - first + 1, offset => report_day(field, first + offset))

  var wells = List<Size>()
  for place, well in field.wells {
    if days.any(day => well.is_in_service(day.date())) { wells.push(place) }
  }

  Month { name, days, wells }
}

pub fn Month.opening_level(self) -> Volume { @days[0].opening_level }
pub fn Month.closing_level(self) -> Volume { @days[@days.size - 1].closing_level() }
pub fn Month.shipped(self) -> Barrels { @days.sum(day => Barrels(day.entered.shipped)) }
pub fn Month.produced(self) -> Barrels { @days.sum(day => day.allocation.produced) }
pub fn Month.estimated(self) -> Barrels { @days.sum(day => day.allocation.estimated()) }
pub fn Month.allocated(self) -> Barrels { @days.sum(day => day.allocation.volumes.sum()) }
pub fn Month.unallocated(self) -> Barrels { @days.sum(day => day.allocation.unallocated) }
pub fn Month.lost(self) -> Barrels { @well_days().sum(day => day.lost) }

// What the month's estimates were multiplied by, taken together.
pub fn Month.factor(self) -> Factor? {
  scaled = @days.filter(day => day.allocation.estimated() > 0)
  Factor.from_ratio(scaled.sum(day => day.allocation.produced).units, @estimated().units, :half_up)
}

pub fn Month.flagged_days(self) -> List<Date> {
  @days.filter(day => not day.flags.is_empty()).map(day => day.date())
}

// What every well did on every day.
pub fn Month.well_days(self) -> List<WellDay> { @days.flat_map(day => day.allocation.wells) }

// What one well did on each day.
pub fn Month.days_of(self, well: Size) -> List<WellDay> {
  @days.map(day => day.allocation.wells[well])
}

pub fn Month.allocated_to(self, well: Size) -> Barrels {
  @days.sum(day => day.allocation.volumes[well])
}
