import time { Date }
import ./field { Day, Field }
import ./units { Volume }
import ./well { Test, Well }

pub fn march(day: Int) -> Date { Date.of(2026, 3, day) else panic("March has 31 days") }

// A well that's in service from March 1. Each test is a day of March and a rate.
pub fn tested_well(id: Int, name: Str, tests: [(Int, Volume)]) -> Well {
  Well {
    id,
    name,
    first_day: march(1),
    tests: Map.of(tests, ((day, rate)) => (march(day), Test { rate })),
  }
}

// A field from March 1, whose tank starts at 500. Each day is a closing level and its shipments.
pub fn field_of(take wells: List<Well>, days: [(Volume?, Volume)]) -> Field {
  Field {
    name: "Test field",
    first_day: march(1),
    opening_level: 500,
    days: days.map(((level, shipped)) => Day { level, shipped }),
    wells,
  }
}
