import time { Date, days_between }
import ./field { Day, Field }
import ./ledger { close_through, drafts_through }
import ./units { Volume }
import ./well { Test, Well }

pub fn february(day: Int) -> Date { Date.of(2026, 2, day) else panic("February has 28 days") }

pub fn march(day: Int) -> Date { Date.of(2026, 3, day) else panic("March has 31 days") }

pub fn april(day: Int) -> Date { Date.of(2026, 4, day) else panic("April has 30 days") }

// A well that's in service from March 1. Each test is a day of March and a rate.
pub fn tested_well(id: Int, name: Str, tests: [(Int, Volume)]) -> Well {
  Well {
    id,
    name,
    first_day: march(1),
    tests: Map.of(tests, ((day, rate)) => (march(day), Test { rate })),
  }
}

// A field from March 1, whose tank starts at 500. Each day is a closing level and its shipments.
pub fn field_of(take wells: List<Well>, days: [(Volume?, Volume)]) -> Field {
  Field {
    name: "Test field",
    first_day: march(1),
    opening_level: 500,
    days: days.map(((level, shipped)) => Day { level, shipped }),
    wells,
  }
}

// The tank stays at 500, and ships 200 a day. A and B were tested on the first day, at `rates`.
pub fn steady_field(first_day: Date, last_day: Date, rates: (Volume, Volume) = (150, 50)) -> Field {
  var wells: List<Well> = [
    Well { id: 1, name: "A", first_day },
    Well { id: 2, name: "B", first_day },
  ]
  wells[0].tests[first_day] = Test { rate: rates.0 }
  wells[1].tests[first_day] = Test { rate: rates.1 }
  days = List.filled(days_between(first_day, last_day) + 1, (some(Volume(500)), Volume(200)))
  Field { ..field_of(wells, days), first_day }
}

// A steady field from March 30, whose wells share its oil equally.
pub fn month_end_field(last_day: Date = april(1)) -> Field {
  steady_field(march(30), last_day, rates: (100, 100))
}

// A steady field from March 10 to another day of March.
pub fn mid_month_field(last: Int = 11) -> Field { steady_field(march(10), march(last)) }

// The field with its months closed, up to the one that a date is in.
pub fn closed(take field: Field, date: Date) -> Field {
  var result = field
  close_through(edit result, date.year_month(), drafts_through(result, date.year_month())) catch _ {
    panic("the month can be closed")
  }

  result
}
