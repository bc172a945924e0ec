// Everything that the accountant has typed. All else is worked out from a Field.
import json { Json }
import time { Date, YearMonth, days_between, epoch_day }
import ./statement { Statement }
import ./units { Volume }
import ./well { Well, WellTag }

// `level` is what the tank held at the end of the day, or none if it hasn't been read.
pub data Day { level: Volume? = none, shipped: Volume = 0 }
pub Day is Json

pub type Percent = Int where 1 <= it <= 100, "must be from 1 to 100"

// Tells a field from those that it replaced, or that replace it. Each replacement gets a new one,
// even if it's an Undo, and no other change touches it.
pub type Stamp = Text

// `days` has no gaps, and starts at `first_day`. A day is flagged if its estimates have to be
// scaled by more than `tolerance`. No two wells share an id, so a tag fits one at most.
// `statements` has those of the closed months.
pub data Field {
  name: Text,
  first_day: Date,
  opening_level: Volume,
  days: List<Day>,
  wells: List<Well> where ids_differ(it),
  tolerance: Percent = 10,
  is_sample: Bool = false,
  stamp: Stamp = "",
  statements: List<Statement> = [],
} where days.size >= 1 and first_day.plus_days(days.size - 1) is not none

fn ids_differ(wells: [Well]) -> Bool {
  every later in 0..wells.size {
    every earlier in 0..later { wells[earlier].id != wells[later].id }
  }
}

// Statements needed a new version, since an older page would skip them, and save without them.
pub Field is Json {
  is_saved = true
  version = 3

  fn upgrade(take old: FieldV2) -> Field {
    Field {
      name: old.name,
      first_day: old.first_day,
      opening_level: old.opening_level,
      days: old.days,
      wells: old.wells,
      tolerance: old.tolerance,
      is_sample: old.is_sample,
      stamp: old.stamp,
    }
  }
}

// A Field as it was saved before a month could be closed.
data FieldV2 {
  name: Text,
  first_day: Date,
  opening_level: Volume,
  days: List<Day>,
  wells: List<Well> where ids_differ(it),
  tolerance: Percent = 10,
  is_sample: Bool = false,
  stamp: Stamp = "",
} where days.size >= 1 and first_day.plus_days(days.size - 1) is not none

pub FieldV2 is Json {
  version = 2

  // Nothing that was saved then refers to an id, so the wells can be numbered afresh.
  fn upgrade(take old: FieldV1) -> FieldV2 {
    FieldV2 {
      name: old.name,
      first_day: old.first_day,
      opening_level: old.opening_level,
      days: old.days,
      wells: List.filled_by(old.wells.size, place => Well { ..old.wells[place], id: place + 1 }),
      tolerance: old.tolerance,
      is_sample: old.is_sample,
    }
  }
}

// A Field as it was first saved, when nothing stopped two wells from sharing an id.
data FieldV1 {
  name: Text,
  first_day: Date,
  opening_level: Volume,
  days: List<Day>,
  wells: List<Well>,
  tolerance: Percent = 10,
  is_sample: Bool = false,
} where days.size >= 1 and first_day.plus_days(days.size - 1) is not none

pub FieldV1 is Json

pub fn Field.same_but_stamp(self, other: Field) -> Bool { self == Field { ..other, stamp: @stamp } }

pub fn Field.date_of(self, day: Int) -> Date {
  claim epoch_day(result) == epoch_day(@first_day) + day

  @first_day.plus_days(day) else panic("each of a field's days has a date")
}

pub fn Field.last_day(self) -> Date {
  claim epoch_day(result) == epoch_day(@first_day) + @days.size - 1

  @date_of(@days.size - 1)
}

// Where a date is among `days`.
pub fn Field.day_of(self, date: Date) -> Size? {
  claim (result is not none) == (@first_day <= date <= @last_day())
  claim if result is some(day) { day < @days.size and @date_of(day) == date }

  day = days_between(@first_day, date)
  if 0 <= day < @days.size { day } else { none }
}

// The field's first month is number 0.
pub fn Field.number_of(self, name: YearMonth) -> Int { @first_day.year_month().months_until(name) }

pub fn Field.is_closed(self, name: YearMonth) -> Bool {
  @statements.any(statement => statement.month == name)
}

pub fn Field.is_on_statement(self, well_id: Int) -> Bool {
  @statements.any(statement => statement.rows.any(row => row.well == well_id))
}

// This is checked when a field is read. As a `where`, it would be checked again for each cell
// that's typed.
pub fn Field.fits_its_statements(self) -> Bool {
  // Months are closed in order from the first, and all their days are on the sheet. Nothing is
  // booked to a well that isn't there, or for a month that wasn't closed by then.
  every at, statement in @statements {
    @number_of(statement.month) == at
      and statement.month.last_day() <= @last_day()
      and statement.rows.all(row => {
        0 <= @number_of(row.month) <= at
          and (row.well is none or @wells.any(well => well.id == row.well))
      })
  }
}

// Where a well is among `wells`.
pub fn Field.place_of(self, tag: WellTag) -> Size? {
  claim every place, well in @wells {
    (well.id == tag.id and well.name == tag.name) == (result == place)
  }

  claim if result is some(place) { place < @wells.size }

  @wells.find_where(well => well.id == tag.id and well.name == tag.name)
}

// Whether a field is as it was `before`, apart from one day's tank level and shipments.
pub spec fn Field.same_but_day(self, before: Field, day: Int) -> Bool {
  identical(self, Field { ..before, days: @days })
    and @days.size == before.days.size
    and every other, was in before.days { other == day or @days[other] == was }
}

// Whether a field is as it was `before`, apart from one well.
pub spec fn Field.same_but_well(self, before: Field, place: Int) -> Bool {
  identical(self, Field { ..before, wells: @wells })
    and @wells.size == before.wells.size
    and every other, was in before.wells { other == place or identical(@wells[other], was) }
}

spec fn last_reading(days: [Day], before: Size, opening_level: Volume) -> Volume {
  if before == 0 or before > days.size { return opening_level }
  days[before - 1].level else last_reading(days, before - 1, opening_level)
}

// The latest reading before a day.
pub fn Field.level_before(self, day: Size) -> Volume {
  require day <= @days.size
  claim result == last_reading(@days, day, @opening_level)

  for earlier in reverse 0..day {
    if @days[earlier].level is some(level) { return level }
  }

  @opening_level
}

// The field with one of a well's tests accepted or rejected.
pub fn Field.reviewed(self, well_id: Int, tested_on: Date, is_accepted: Bool) -> Field {
  claim identical(result, Field { ..self, wells: result.wells })
    and result.wells.size == @wells.size
  claim every i, well in @wells {
    result.wells[i] == if well.id == well_id { well.reviewed(tested_on, is_accepted) } else { well }
  }

  wells = @wells.map(well => if well.id == well_id {
    well.reviewed(tested_on, is_accepted)
  } else {
    well
  })

  // allow(repeated-copy): this runs once for each press of Accept or Reject.
  Field { ..self, wells }
}

// The days whose figures come from one of a well's tests.
pub fn Field.days_relying_on(self, well: Well, tested_on: Date) -> List<Date> {
  claim every date: Date {
    result.has(date) == (@day_of(date) is not none and well.relies_on(date, tested_on))
  }

  @first_day.through(@last_day()).filter(date => well.relies_on(date, tested_on))
}
