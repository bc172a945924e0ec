import ./helpers { field_of, march, tested_well }
import ./losses { Loss, losses_by_cause }
import ./well { Well }

// March 30 to April 1. Cedar is retired before April.
fn field_across_months() -> Field {
  var wells: List<Well> = [tested_well(1, "Ash", [(1, 120)]), tested_well(2, "Cedar", [(1, 240)])]
  wells[0].set_hours(march(30), 12, cause: :pump)
  wells[0].set_hours(march(31), 18, cause: :storm)
  wells[1].set_hours(march(31), 15, cause: :storm)
  wells[1].last_day = march(31)
  Field { ..field_of(wells, [(650, 180), (690, 200), (600, 200)]), first_day: march(30) }
}

test "a month has its own days and wells, and opens where the last one closed" {
  first = report_month(field_across_months(), march(1).year_month())
  expect (first.opening_level(), first.closing_level()) == (500, 690)
  expect (first.shipped(), first.produced(), first.estimated()) == (380, 570, 540)
  expect first.wells.map(well => first.allocated_to(well)) == [156, 414]

  second = report_month(field_across_months(), YearMonth { year: 2026, month: 4 })
  expect (second.opening_level(), second.produced(), second.lost()) == (690, 110, 0)
  expect second.wells == [0]
}

test "a month outside the field's days gives the nearest one" {
  field = field_across_months()
  expect "{report_month(field, YearMonth { year: 1999, month: 1 }).name}" == "2026-03"
  expect "{report_month(field, YearMonth { year: 2999, month: 1 }).name}" == "2026-04"
}

test "losses are totaled by cause, with the costliest first" {
  month = report_month(field_across_months(), march(1).year_month())
  expect month.lost() == 180
  expect losses_by_cause(month.well_days()) == [
    Loss { cause: :storm, barrels: 120, hours: 15 },
    Loss { cause: :pump, barrels: 60, hours: 12 },
  ]
}
