import random
import ./calendar { add_days_through, remove_last_day }
import ./helpers { april, closed, march, month_end_field }
import ./units { HourCount, Hours, Volume }
import ./well { Test }

test "an edit names just the closed months whose barrels it changes" {
  before = closed(month_end_field(last_day: april(30)), april(1))
  (in_march, in_april) = (march(1).year_month(), april(1).year_month())
  var after = copy before
  after.name = "Renamed"
  after.wells[0].name = "Ash"
  expect changed_months(before, after).is_empty()

  // March 31 makes up for March 30, so the month's barrels are the same.
  after.days[0].level = 520
  expect changed_months(before, after).is_empty()
  after.opening_level = 400
  expect changed_months(before, after) == [in_march]
  after.days[1].level = 530
  expect changed_months(before, after) == [in_march, in_april]
}

test "typing for an open month works out no closed one, unless a stretch joins them" {
  var field = closed(month_end_field(), march(1))
  name = march(1).year_month()
  expect not is_within_reach(field, name, april(1), april(1))
  field.days[1].level = none
  expect is_within_reach(field, name, april(1), april(1))
}

// Most dates are close to a month's end, where an edit is likeliest to reach too far.
fn any_date(edit rng: random.Rng) -> Date {
  [march(31), april(30), april(30).plus_days(31) else never, april(15)][rng.below(4)].plus_days(
    rng.below(5) - 2
  ) else never
}

fn edit_anything(edit field: Field, edit rng: random.Rng) {
  (date, volume) = (any_date(edit rng), Volume(Barrels.units(rng.below(60_000))))
  (day, place) = (field.day_of(date) else 0, rng.below(field.wells.size))
  match rng.below(14) {
    0 | 1 | 2 => field.days[day].level = none
    3 => field.days[day].level = volume
    4 => field.days[day].shipped = volume
    5 => field.wells[place].set_hours(date, Hours(HourCount(rng.below(3) * 12)))
    6 => field.wells[place].set_test(date, Test { rate: volume, is_accepted: rng.below(3) > 0 })
    7 => field.wells[place].set_test(date, none)
    8 => field.wells[place].first_day = date
    9 => field.wells[place].last_day = if rng.below(2) == 0 { date } else { none }
    10 => field.wells.push(Well { ..field.wells[place], id: rng.below(1 << 40), first_day: date })
    11 => if place > 1 { _ = field.wells.remove(place) }
    12 => remove_last_day(edit field) catch _ { add_days_through(edit field, date) }
    else => field.opening_level = volume
  }
}

test "skipping the months that are out of reach never misses a change" (seed: u64) {
  set_time_limit(120s)
  var rng = random.new(seed)
  end_of_may = april(30).plus_days(31) else never
  var field = closed(month_end_field(last_day: end_of_may.plus_days(2) else never), end_of_may)
  for _ in 0..30 {
    before = copy field
    for _ in 0..=rng.below(2) { edit_anything(edit field, edit rng) }
    names = field.statements.map(statement => statement.month)
    expect changed_months(before, field)
      == names.filter(name => barrels_in(before, name) != barrels_in(field, name))
  }
}
