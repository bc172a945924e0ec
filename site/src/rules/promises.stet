// The rules that compare two fields, or span several days. Those about one day are claims in
// allocation.stet, and those about an edit are on the function that makes it.
import time { Date }
import ./allocation { Allocation, allocate, well_day }
import ./calendar { has_earlier_days }
import ./field { Field }
import ./flags { Flag, flags_for }
import ./month { DayReport, Month, report_day }
import ./tank { earlier_days_dont_count, hours_on, is_run, measure, measure_days, only_hours_count }
import ./well { Well }

// Rejecting a test changes nothing at all on a day that didn't rely on it.
pub proof fn rejection_spares_other_days(field: Field, well_id: Int, tested_on: Date, day: Size) {
  require day < field.days.size
  require every well in field.wells {
    not (well.id == well_id and well.relies_on(field.date_of(day), tested_on))
  }

  claim allocate(field.reviewed(well_id, tested_on, false), day) == allocate(field, day)
  claim measure(field.reviewed(well_id, tested_on, false), day) == measure(field, day)

  date = field.date_of(day)
  after = field.reviewed(well_id, tested_on, false)
  prove every well in field.wells {
    well.id != well_id or well_day(well.reviewed(tested_on, false), date) == well_day(well, date)
  } by {
    if well.id == well_id { rejection_spares_well(well, tested_on, date) }
  }

  only_hours_count(field, after, day)
  prove after.wells.map(well => well_day(well, date))
    == field.wells.map(well => well_day(well, date))
}

// A day whose allocation and measurement are spared keeps its flags too.
pub proof fn rejection_spares_flags(
  field: Field,
  well_id: Int,
  tested_on: Date,
  day: Size,
  is_spread: Bool,
  allocation: Allocation,
) {
  require day < field.days.size
  claim every flag: Flag {
    flags_for(field.reviewed(well_id, tested_on, false), day, is_spread, allocation).has(flag)
      == flags_for(field, day, is_spread, allocation).has(flag)
  }
}

proof fn rejection_spares_well(well: Well, tested_on: Date, date: Date) {
  require not well.relies_on(date, tested_on)
  claim well_day(well.reviewed(tested_on, false), date) == well_day(well, date)
}

// No day is ever worked out from a test that's been rejected.
pub proof fn rejected_test_is_unused(well: Well, tested_on: Date, date: Date) {
  claim well_day(well.reviewed(tested_on, false), date).test?.date != tested_on
}

// Over any run of days, production is what was shipped plus what the tank gained. So a missed or
// mistaken reading can move oil between days, but can't make or lose any.
pub proof fn production_balances(field: Field, first: Size, last: Size) {
  require first <= last < field.days.size

  spec days = measure_days(field, first, last - first + 1)
  claim days.sum(day => day.produced.units)
    == field.days[first..=last].sum(day => day.shipped.units)
      + days[last - first].closing_level.units
      - days[0].opening_level.units

  prove every count in 1..=days.size {
    days[..count].sum(day => day.produced.units)
      == field.days[first..first + count].sum(day => day.shipped.units)
        + days[count - 1].closing_level.units
        - days[0].opening_level.units
  }
}

// A stretch's days add up exactly to its shipments, plus the tank's gain since the reading before.
pub proof fn stretch_adds_up(field: Field, first: Size, last: Size) {
  require is_run(field, first, last) and field.days[last].level is not none
  claim measure_days(field, first, last - first + 1).sum(day => day.produced.units)
    == field.days[first..=last].sum(day => day.shipped.units)
      + field.level_before(last + 1).units
      - field.level_before(first).units

  production_balances(field, first, last)
}

// Spreading never leaves oil on a day when no well could have made it.
pub proof fn spread_oil_has_a_well(field: Field, day: Size) {
  require day < field.days.size and measure(field, day).stretch is not none
  claim allocate(field, day).unallocated == 0

  measured = measure(field, day)
  prove if hours_on(field, day) == 0 and measured.stretch is some(stretch) {
    (measured.produced.units * stretch.hours.units).abs() < stretch.hours.units
  }

  prove hours_on(field, day) > 0 or measured.produced == 0
}

// What an accountant books for a month: the wells' totals and the unallocated oil add up exactly to
// what was produced.
pub proof fn month_adds_up(month: Month) {
  require every well in month.wells { month.allocated_to(well) returns _ }
  claim month.wells.sum(well => month.allocated_to(well).units) == month.allocated().units
  claim month.allocated().units + month.unallocated().units == month.produced().units

  wells_add_up(month.days, month.wells)
}

// Adding up each well's days gives the same total as adding up each day's wells.
proof fn wells_add_up(days: [DayReport], wells: [Size]) {
  require every day in days { day.is_shared_among(wells) }
  claim wells.sum(well => days.sum(day => day.allocation.volumes[well].units))
    == days.sum(day => day.allocation.volumes.sum(volume => volume.units))

  if days.size > 0 { wells_add_up(days[..days.size - 1], wells) }
}

// A month's production is its shipments plus the tank's gain.
pub proof fn month_matches_the_tank(month: Month) {
  claim month.produced().units
    == month.shipped().units + month.closing_level().units - month.opening_level().units

  prove every count in 1..=month.days.size {
    month.days[..count].sum(day => day.allocation.produced.units)
      == month.days[..count].sum(day => day.entered.shipped.units)
        + month.days[count - 1].measured.closing_level.units
        - month.days[0].measured.opening_level.units
  }
}

// Closing and reopening change only the statements, and those have no say in any day's figures.
pub proof fn statements_move_no_oil(field: Field, other: Field, day: Size) {
  require day < field.days.size
    and identical(other, Field { ..field, statements: other.statements })
  claim report_day(other, day) == report_day(field, day)

  only_hours_count(field, other, day)
}

// After earlier days are added, each day that was there has the same barrels, losses and flags.
pub proof fn earlier_days_spare_the_rest(before: Field, after: Field, count: Size, day: Size) {
  require has_earlier_days(before, after, count) and day < before.days.size

  spec was = report_day(before, day)
  spec now = report_day(after, count + day)
  claim now.allocation == was.allocation and now.is_spread() == was.is_spread()
  claim every flag: Flag { now.flags.has(flag) == was.flags.has(flag) }

  prove every it in 0..before.days.size { after.date_of(count + it) == before.date_of(it) }
  prove every it in 0..before.days.size { hours_on(after, count + it) == hours_on(before, it) }
  earlier_days_dont_count(before, after, count, day)
  date = before.date_of(day)
  prove after.wells.map(well => well_day(well, date))
    == before.wells.map(well => well_day(well, date))
}
