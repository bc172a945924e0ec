// A made-up field for the first visit. Its wells have true rates that the page never sees, and its
// records have the mistakes that real ones do.
import random
import time { Date }
import ./field { Day, Field }
import ./units { Barrels, HourCount, Hours, Volume, output_in }
import ./well { Cause, Test, Well }

// The days are counted from November 1, so December 1 is day 30.
const day_count = 58
const first_day = Date { year: 2026, month: 11, day: 1 }
const opening_level: Volume = 1240
const truckload = 180

const leases: List<Text> = ["Alder", "Bluff", "Coyote", "Dunlap", "Heron", "Mesa"]

const true_rates: List<Int> = [
  62, 38, 21, 84, 118, 47, 15, 33, 56, 142, 27, 71, 19, 44, 96, 31, 58, 24, 165, 40, 76, 12, 52, 35,
]

type Outage { well: Size, from: Int, to: Int, hours: Hours, cause: Cause }

const outages: List<Outage> = [
  Outage { well: 4, from: 6, to: 9, hours: 0, cause: :pump },
  Outage { well: 9, from: 14, to: 14, hours: 16, cause: :maintenance },
  Outage { well: 14, from: 19, to: 21, hours: 10, cause: :flowline },
  Outage { well: 1, from: 24, to: 25, hours: 6, cause: :electrical },
  Outage { well: 9, from: 31, to: 31, hours: 9, cause: :pump },
  Outage { well: 9, from: 32, to: 35, hours: 0, cause: :pump },
  Outage { well: 3, from: 45, to: 49, hours: 0, cause: :workover },
  Outage { well: 3, from: 50, to: 50, hours: 11, cause: :workover },
  Outage { well: 0, from: 52, to: 52, hours: 18, cause: :electrical },
  Outage { well: 1, from: 52, to: 52, hours: 18, cause: :electrical },
  Outage { well: 2, from: 52, to: 52, hours: 18, cause: :electrical },
  Outage { well: 8, from: 47, to: 48, hours: 12, cause: :flowline },
  Outage { well: 5, from: 54, to: 54, hours: 20, cause: :maintenance },
  Outage { well: 7, from: 55, to: 55, hours: 7.5, cause: :pump },
  Outage { well: 7, from: 56, to: 57, hours: 0, cause: :pump },
  Outage { well: 20, from: 53, to: 53, hours: 14, cause: :not_given },
]

// A freeze shuts every well for this day, and the lines drain a little oil into the tank.
const freeze_day = 40
const drained: Barrels = 14.5

const misread_day = 34

fn date_of(day: Int) -> Date { first_day.plus_days(day) else panic("the sample is in 2026") }

fn volume(barrels: F64) -> Volume {
  Volume.of(Barrels.units((barrels * 10.0).round().to_int_clamped(0, 100_000) * 10))
    else panic("it's been clamped")
}

// Each well declines slowly, and is within `spread` of that on any one day.
fn rate_on(edit rng: random.Rng, well: Size, day: Int, spread: F64) -> Volume {
  declined = F64(true_rates[well]) * (1.0 - F64(day) * 0.0009)
  volume(declined * (1.0 + spread * (rng.float() * 2.0 - 1.0)))
}

fn sample_well(edit rng: random.Rng, place: Size) -> Well {
  var well = Well { id: place + 1, name: "{leases[place / 4]} {place % 4 + 1}", first_day }
  for outage in outages.filter(it => it.well == place) {
    for day in outage.from..=outage.to {
      well.set_hours(date_of(day), outage.hours, cause: outage.cause)
    }
  }

  well.set_hours(
    date_of(freeze_day - 1),
    Hours.of(HourCount(14 + place % 5)) else never,
    cause: :storm,
  )
  well.set_hours(date_of(freeze_day), 0, cause: :storm)

  for day in -(place * 7 % 27) - 1..day_count by 31 {
    if day >= 0 and well.hours_open(date_of(day)) < 24 { continue }
    well.tests[date_of(day)] = Test { rate: rate_on(edit rng, place, day, 0.06) }
  }

  well
}

fn sample_days(edit rng: random.Rng, wells: [Well]) -> List<Day> {
  var days = List<Day>(), level = F64(opening_level)
  for day in 0..day_count {
    for place, well in wells {
      level += F64(output_in(well.hours_open(date_of(day)), rate_on(edit rng, place, day, 0.15)))
    }

    var shipped = 0.0
    if day == freeze_day { level += F64(drained) }
    while day != freeze_day and level - shipped > F64(1100 + rng.below(500)) {
      shipped += F64(truckload) + rng.float() * 8.0
    }

    level -= shipped
    misreading = if day == misread_day { 270.0 } else { 0.0 }
    days.push(Day { level: volume(level + misreading), shipped: volume(shipped) })
  }

  days
}

pub fn sample_field() -> Field {
  var rng = random.new(7)
  var wells = List.filled_by(true_rates.size, place => sample_well(edit rng, place))
  days = sample_days(edit rng, wells)

  // One bad test has been caught already, and the other is left for the visitor to find.
  wells[14].tests[date_of(55)] = Test {
    rate: 31,
    is_accepted: false,
    note: "Separator valve stuck",
  }

  wells[4].tests[date_of(53)] = Test { rate: 342, note: "Two-hour test" }
  Field {
    name: "Heron Creek",
    first_day,
    opening_level,
    days,
    wells,
    is_sample: true,
    stamp: "sample",
  }
}
