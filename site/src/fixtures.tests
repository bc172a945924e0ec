// The fields that the page's tests open. The small one's figures can be worked out by hand.
//
//                 Mar 1   Mar 2   Mar 3   Mar 4
//   tank (500)      620     540     552     432
//   shipped         180     350       0     600
//   produced        300     270      12     480
//   Ash   (100)    24 h    24 h     0 h    24 h    It's tested at 200 on March 4.
//   Birch (200)    24 h    12 h     0 h    24 h    The 12 h is the pump, and the 0 h a storm.
//   estimated       300     200       0     400
import ./rules/field { Field }
import ./rules/helpers { february, field_of, march, tested_well }
import ./rules/units { Barrels, Volume }
import ./rules/well { Test, Well }

pub fn small_field() -> Field {
  var field = field_of(
    [tested_well(1, "Ash", [(1, 100), (4, 200)]), tested_well(2, "Birch", [(1, 200)])],
    [(620, 180), (540, 350), (552, 0), (432, 600)],
  )
  field.wells[1].set_hours(march(2), 12, cause: :pump)
  for edit well in field.wells { well.set_hours(march(3), 0, cause: :storm) }
  field
}

// The same, but the tank falls by more than is shipped on March 2, and on March 3 with no well
// open.
//
//   tank (500)      620     230     218     432
//   produced        300     -40     -12     814
pub fn falling_field() -> Field {
  var field = small_field()
  field.days[1].level = 230
  field.days[2].level = 218
  field
}

// The small field after some use: no well's id, place and line agree, and little has its default.
pub fn used_field() -> Field {
  small = small_field()
  retired = Well {
    id: 2,
    name: "Retired",
    first_day: february(1),
    last_day: february(20),
    tests: Map.of([february(1)], date => (date, Test { rate: 40 })),
  }

  var wells: List<Well> = [
    retired,
    Well { ..small.wells[0], id: 7, first_day: february(10) },
    Well { ..small.wells[1], id: 1, last_day: march(20) },
  ]
  wells[1].tests[march(2)] = Test { rate: 900, is_accepted: false, note: "Valve stuck" }
  Field { ..small, wells, tolerance: 25 }
}

// What another tab has made of the used field. Its wells have other places.
pub fn newer_field() -> Field {
  var field = used_field()
  _ = field.wells.remove(0)
  field.days[0].shipped = 190
  field
}

// Ash and Birch were each tested at 100, and the tank holds 500 as March 1 begins.
pub fn even_field(days: [(Volume?, Volume)]) -> Field {
  field_of([tested_well(1, "Ash", [(1, 100)]), tested_well(2, "Birch", [(1, 100)])], days)
}

// Henderson 1 to 24 from March 1, for so many days. The last one makes up the month's barrels.
pub fn henderson_field(days: Size, barrels: Barrels) -> Field {
  wells = List.filled_by(24, at => tested_well(at + 1, "Henderson {at + 1}", [(1, 75)]))
  var field = field_of(wells, List.filled(days, (some(Volume(500)), Volume(1800))))
  field.days[days - 1].shipped = barrels - Barrels(1800) * (days - 1)
  field
}
