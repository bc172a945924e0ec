import time { YearMonth }
import ./helpers { field_of, march, tested_well }
import ./month { DayReport, report_month }
import ./well { Test }

fn two_wells(days: [(Volume?, Volume)]) -> Field {
  field_of([tested_well(1, "A", [(1, 100)]), tested_well(2, "B", [(1, 100)])], days)
}

fn days_of(field: Field) -> List<DayReport> { report_month(field, march(1).year_month()).days }

fn produced(field: Field) -> List<Barrels> { days_of(field).map(day => day.allocation.produced) }

fn volumes(field: Field) -> List<List<Barrels>> {
  days_of(field).map(day => day.allocation.volumes)
}

test "a stretch is divided by hours open, and a test moves oil only within its own days" {
  var field = two_wells([(none, 0), (none, 0), (600, 300)])
  for day in 1..=2 { field.wells[0].set_hours(march(day), 0) }
  expect produced(field) == [100, 100, 200] and volumes(field) == [[0, 100], [0, 100], [100, 100]]

  field.wells[1].set_test(march(3), Test { rate: 300 })
  expect produced(field) == [100, 100, 200] and volumes(field) == [[0, 100], [0, 100], [50, 150]]
  expect days_of(field).map(day => day.flags) == [[], [], [:scaled_down]]
  expect volumes(field.reviewed(2, march(3), false)) == [[0, 100], [0, 100], [100, 100]]
}

test "a spare hundredth goes to the largest remainder, and then to the earliest day" {
  var field = two_wells([(none, 0), (none, 0), (none, 0), (500.03, 0)])
  field.wells[0].set_hours(march(1), 0)
  expect produced(field) == [0, 0.01, 0.01, 0.01]
  field.days[3].level = 500.02
  expect produced(field) == [0, 0.01, 0.01, 0]
  field.days[3].level = 499.98
  expect produced(field) == [0, -0.01, -0.01, 0]
}

test "each month takes its own days of a stretch, and the level that they imply" {
  (in_march, closing) = each(
    (two_wells([(none, 50), (800, 50)]), Barrels(650)),
    (two_wells([(none, 800), (100, 0)]), Barrels(-100)),
  )
  field = Field { ..in_march, first_day: march(31) }
  first = report_month(field, march(1).year_month())
  second = report_month(field, YearMonth { year: 2026, month: 4 })
  expect (first.produced(), second.produced()) == (200, 200)
  expect (first.closing_level(), second.opening_level()) == (closing, closing)
}

test "a shut day has no share of a stretch, and a stretch that's all shut isn't spread" {
  var field = two_wells([(none, 40), (660, 0)])
  for edit well in field.wells { well.set_hours(march(1), 0) }
  expect produced(field) == [0, 200]
  expect days_of(field).all(day => day.allocation.unallocated == 0 and day.flags.is_empty())

  for edit well in field.wells { well.set_hours(march(2), 0) }
  expect days_of(field).map(day => (day.allocation.unallocated, day.flags, day.is_spread()))
    == [(40, [:not_read, :no_open_well], false), (160, [:after_gap, :no_open_well], false)]
}

test "a negative stretch is divided as its positive would be" {
  var field = two_wells([(none, 0), (none, 0), (400, 0)])
  expect produced(field) == [-33.34, -33.33, -33.33]
  expect days_of(field).all(day => day.flags == [:negative, :scaled_down])

  field.days[0].level = 450
  expect produced(field) == [-50, -25, -25]
  expect days_of(field).map(day => day.is_spread()) == [false, true, true]
}

test "unread days after the last reading produce just what they shipped" {
  field = two_wells([(none, 0), (900, 0), (none, 30), (none, 0)])
  expect produced(field) == [200, 200, 30, 0]
  expect days_of(field).map(day => day.flags) == [[], [], [:not_read], [:not_read]]
}

test "years of the largest shipments with no reading don't overflow" {
  wells = List.filled_by(200, id => tested_well(id, "Well {id}", [(1, 1_000_000)]))
  var field = field_of(wells, List.filled(3653, (none, Volume(1_000_000))))
  field.days[3652].level = 500
  expect days_of(field).all(day => day.allocation.volumes.all(volume => volume == 5000))
}
