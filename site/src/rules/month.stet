// A month of allocations, and their totals for each well and for the whole field.
import time { Date, YearMonth, days_between, epoch_day }
import ./allocation { Allocation, Factor, WellDay, allocate, allocate_oil }
import ./field { Day, Field }
import ./flags { Flag, flags_for }
import ./tank { Measurement, measure, measure_days }
import ./units { Barrels }

// `index` is the day's place among the field's.
pub data DayReport {
  key index: Size,
  entered: Day,
  measured: Measurement,
  allocation: Allocation,
  flags: List<Flag>,
}

pub fn DayReport.date(self) -> Date { @allocation.date }

pub fn DayReport.is_spread(self) -> Bool { @measured.stretch is not none }

// Whether every barrel of a day is unallocated, or has gone to a well at one of these places.
pub spec fn DayReport.is_shared_among(self, wells: [Size]) -> Bool {
  volumes = @allocation.volumes
  allocated = volumes.sum(volume => volume.units)
  wells.all(well => well < volumes.size)
    and wells.sum(well => volumes[well].units) == allocated
    and allocated + @allocation.unallocated.units == @allocation.produced.units
}

pub spec fn DayReport.matches_the_tank(self) -> Bool {
  @allocation.produced.units
    == @entered.shipped.units + @measured.closing_level.units - @measured.opening_level.units
}

// Whether every barrel of a day is unallocated, or has gone to a well that was in service.
pub spec fn DayReport.is_balanced(self, field: Field) -> Bool {
  volumes = @allocation.volumes
  volumes.size == field.wells.size
    and volumes.sum(volume => volume.units) + @allocation.unallocated.units
      == @allocation.produced.units
    and every place, well in field.wells { well.is_in_service(@date()) or volumes[place] == 0 }
}

fn report(field: Field, index: Size, measured: Measurement) -> DayReport {
  require index < field.days.size

  allocation = allocate_oil(field, index, measured.produced)
  DayReport {
    index,
    entered: field.days[index],
    measured,
    flags: flags_for(field, index, measured.stretch is not none, allocation),
    allocation,
  }
}

pub fn report_day(field: Field, index: Size) -> DayReport {
  require index < field.days.size
  claim result.index == index and result.date() == field.date_of(index)
  claim result.entered == field.days[index] and result.measured == measure(field, index)
  claim result.allocation == allocate(field, index)
  claim result.flags == flags_for(field, index, result.is_spread(), result.allocation)
  claim result.is_balanced(field) and result.matches_the_tank()

  report(field, index, measure(field, index))
}

// `wells` has the places, among the field's, of those that were in service during the month.
pub type Month {
  pub readonly name: YearMonth,
  pub readonly days: List<DayReport>,
  pub readonly wells: List<Size>,
} where days.size >= 1
  // Each day's oil is unallocated, or goes to the month's wells. promises.stet adds these up.
  claim every day in @days { day.is_shared_among(@wells) and day.matches_the_tank() }
  claim every later in 1..@days.size {
    @days[later].measured.opening_level == @days[later - 1].measured.closing_level
  }

fn wells_in_service(field: Field, days: [DayReport]) -> List<Size> {
  proved require every day in days { day.is_balanced(field) }
  claim result == range_list(0, field.wells.size)
    .filter(place => days.any(day => field.wells[place].is_in_service(day.date())))

  // So the wells that are left out had no oil.
  claim every day in days { day.is_shared_among(result) }

  var wells = List<Size>()
  for place, well in field.wells {
    invariant every day in days {
      volumes = day.allocation.volumes
      wells.all(listed => listed < place)
        and wells.sum(listed => volumes[listed].units)
          == volumes[..place].sum(volume => volume.units)
    }

    if days.any(day => well.is_in_service(day.date())) { wells.push(place) }
  }

  wells
}

proof fn month_has_its_days(name: YearMonth, date: Date) {
  claim (date.year_month() == name)
    == (epoch_day(name.first_day()) <= epoch_day(date) <= epoch_day(name.last_day()))
}

// Reports on the field's days in a month, or in the nearest month that has any.
pub fn report_month(field: Field, wanted: YearMonth) -> Month {
  spec start = result.days[0].index
  claim if field.first_day.year_month() <= wanted <= field.last_day().year_month() {
    result.name == wanted
  }

  // It has each of the field's days in that month, once and in order, and no others.
  claim start + result.days.size <= field.days.size
  claim every offset, day in result.days { day == report_day(field, start + offset) }
  claim every index in 0..field.days.size {
    (field.date_of(index).year_month() == result.name)
      == (start <= index < start + result.days.size)
  }

  claim every day in result.days { day.is_balanced(field) }

  // It has each well that was in service on any of them, once.
  claim result.wells == range_list(0, field.wells.size)
    .filter(place => result.days.any(day => field.wells[place].is_in_service(day.date())))

  name = min(max(wanted, field.first_day.year_month()), field.last_day().year_month())
  first = max(days_between(field.first_day, name.first_day()), 0)
  last = min(days_between(field.first_day, name.last_day()), field.days.size - 1)
  measured = measure_days(field, first, last - first + 1)
  days = List.filled_by(measured.size, offset => report(field, first + offset, measured[offset]))
  prove every offset, day in days { day == report_day(field, first + offset) }
  prove every index in 0..field.days.size {
    (field.date_of(index).year_month() == name) == (first <= index <= last)
  } by {
    month_has_its_days(name, field.date_of(index))
  }

  wells = wells_in_service(field, days)
  Month { name, days, wells }
}

pub fn Month.opening_level(self) -> Barrels { @days[0].measured.opening_level }
pub fn Month.closing_level(self) -> Barrels { @days[@days.size - 1].measured.closing_level }

// Whether the month opens or closes inside a stretch, on a level that nobody read.
pub fn Month.is_opening_worked_out(self) -> Bool {
  @days[0].measured.stretch is some(stretch) and stretch.first < @days[0].index
}

pub fn Month.is_closing_worked_out(self) -> Bool {
  last = @days[@days.size - 1]
  last.measured.stretch is some(stretch) and last.index < stretch.last
}

pub fn Month.shipped(self) -> Barrels { @days.sum(day => Barrels(day.entered.shipped)) }
pub fn Month.produced(self) -> Barrels { @days.sum(day => day.allocation.produced) }
pub fn Month.estimated(self) -> Barrels { @days.sum(day => day.allocation.estimated()) }
pub fn Month.allocated(self) -> Barrels { @days.sum(day => day.allocation.volumes.sum()) }
pub fn Month.unallocated(self) -> Barrels { @days.sum(day => day.allocation.unallocated) }

pub fn Month.lost(self) -> Barrels {
  claim result.units == @days.sum(day => day.allocation.wells.sum(well => well.lost.units))

  @well_days().sum(day => day.lost)
}

// What the month's estimates were multiplied by, taken together.
pub fn Month.factor(self) -> Factor? {
  scaled = @days.filter(day => day.allocation.estimated() > 0)
  Factor.from_ratio(scaled.sum(day => day.allocation.produced).units, @estimated().units, :half_up)
}

pub fn Month.flagged_days(self) -> List<Date> {
  claim every date: Date {
    result.has(date) == @days.any(day => day.date() == date and day.flags.size > 0)
  }

  @days.filter(day => not day.flags.is_empty()).map(day => day.date())
}

// What every well did on every day.
pub fn Month.well_days(self) -> List<WellDay> { @days.flat_map(day => day.allocation.wells) }

// What one well did on each day.
pub fn Month.days_of(self, well: Size) -> List<WellDay> {
  @days.map(day => day.allocation.wells[well])
}

pub fn Month.allocated_to(self, well: Size) -> Barrels {
  claim result.units == @days.sum(day => day.allocation.volumes[well].units)

  @days.sum(day => day.allocation.volumes[well])
}
