import ./files { read_backup, write_backup }
import ./helpers { april, closed, february, march, mid_month_field, steady_field }
import ./month { report_day }
import ./well { Test }

test "earlier days are blank but for the last one's level, and only wells that began with the sheet move" {
  var field = mid_month_field()
  field.wells[1].last_day = march(10)
  field.wells[1].set_hours(march(10), 6, cause: :pump)
  field.wells.push(Well { id: 3, name: "C", first_day: march(11) })
  field.wells.push(Well { id: 4, name: "D", first_day: march(8) })
  field.wells[3].set_test(march(8), Test { rate: 20 })

  days: List<Day> = [Day {}, Day {}, Day { level: 500 }] + field.days
  var expected = Field { ..field, first_day: march(7), opening_level: 340, days }
  (expected.wells[0].first_day, expected.wells[1].first_day) = (march(7), march(7))
  add_earlier_days(edit field, march(10), march(7), 340)
  expect field == expected
}

test "downtime that a backup had from before the sheet doesn't reach the new days" {
  var field = mid_month_field()
  for day in 7..=10 { field.wells[0].set_hours(march(day), 0) }
  add_earlier_days(edit field, march(10), march(8), 500)
  expect field.wells[0].downtime.keys() == [march(7), march(10)]
}

test "a stretch at the old start of the sheet doesn't take in the new days" {
  var field = mid_month_field()
  field.days[0].level = none
  field.days[1].level = 520
  add_earlier_days(edit field, march(10), march(8), 380)
  expect [0, 1, 2, 3].map(day => report_day(field, day).allocation.produced) == [60, 60, 210, 210]
}

// Why the days weren't added, or none if they were.
fn refusal_of(before: Field, shown_first: Date, first: Date) -> Refusal? {
  var field = before
  add_earlier_days(edit field, shown_first, first, 380) catch refusal {
    expect field == before
    return refusal
  }

  expect field.first_day == first and read_backup(write_backup(field)) == field
  none
}

test "the new first day has to be 1 to 366 days before the one that was shown" {
  field = mid_month_field()
  for days_back in [-1, 0, 1, 366, 367, 700_000] {
    first = march(10).plus_days(-days_back) else never
    expect refusal_of(field, march(10), first)
      == if days_back is 1 | 366 { none } else { some(Refusal.bad_first_day) }
  }

  for shown in [march(9), march(11)] {
    expect refusal_of(field, shown, march(1)) == :first_day_moved
  }
}

test "a closed month takes earlier days, but no month can go before it" {
  field = closed(steady_field(march(10), april(1)), march(1))
  expect refusal_of(field, march(10), march(1)) is none
  expect refusal_of(field, march(10), february(28)) == :before_closed
}
