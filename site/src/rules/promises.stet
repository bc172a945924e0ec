// The rules that compare two fields, or span several days. Those about one day are claims in
// allocation.stet.
import time { Date }
import ./allocation { allocate, well_day }
import ./field { Field }
import ./well { Well }

// Rejecting a test changes nothing at all on a day that didn't rely on it.
pub proof fn rejection_spares_other_days(field: Field, well_id: Int, tested_on: Date, day: Size) {
  require day < field.days.size
  require every well in field.wells {
    not (well.id == well_id and well.relies_on(field.date_of(day), tested_on))
  }

  claim allocate(field.reviewed(well_id, tested_on, false), day) == allocate(field, day)

  date = field.date_of(day)
  after = field.reviewed(well_id, tested_on, false)
  prove every well in field.wells {
    well.id != well_id or well_day(well.reviewed(tested_on, false), date) == well_day(well, date)
  } by {
    if well.id == well_id { rejection_spares_well(well, tested_on, date) }
  }

  prove after.produced(day) == field.produced(day)
  prove after.wells.map(well => well_day(well, date))
    == field.wells.map(well => well_day(well, date))
}

proof fn rejection_spares_well(well: Well, tested_on: Date, date: Date) {
  require not well.relies_on(date, tested_on)
  claim well_day(well.reviewed(tested_on, false), date) == well_day(well, date)
}

// No day is ever worked out from a test that's been rejected.
pub proof fn rejected_test_is_unused(well: Well, tested_on: Date, date: Date) {
  claim well_day(well.reviewed(tested_on, false), date).test?.date != tested_on
}

// Over any run of days from the first, production is what was shipped plus what the tank gained.
// So a missed or mistaken reading can move oil between days, but can't make or lose any.
pub proof fn production_balances(field: Field, day_count: Size) {
  require day_count <= field.days.size
  claim range_list(0, day_count).sum(day => field.produced(day).units)
    == field.days[..day_count].sum(day => day.shipped.units)
      + field.level_before(day_count).units
      - field.opening_level.units

  if day_count > 0 { production_balances(field, day_count - 1) }
}
