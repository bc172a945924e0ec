import random
import ./calendar { add_days_through, add_earlier_days, remove_last_day }
import ./helpers { april, closed, march, month_end_field, steady_field }
import ./units { HourCount, Hours, Volume }
import ./well { Test }

test "an edit names just the closed months whose barrels it changes" {
  before = closed(month_end_field(last_day: april(30)), april(1))
  (in_march, in_april) = (march(1).year_month(), april(1).year_month())
  var after = copy before
  after.name = "Renamed"
  after.wells[0].name = "Ash"
  expect changed_months(before, after).is_empty()

  // March 31 makes up for March 30, so the month's barrels are the same.
  after.days[0].level = 520
  expect changed_months(before, after).is_empty()
  after.opening_level = 400
  expect changed_months(before, after) == [in_march]
  after.days[1].level = 530
  expect changed_months(before, after) == [in_march, in_april]
}

test "typing for an open month works out no closed one, unless a stretch joins them" {
  var field = closed(month_end_field(), march(1))
  name = march(1).year_month()
  expect not is_within_reach(field, name, april(1), april(1))
  field.days[1].level = none
  expect is_within_reach(field, name, april(1), april(1))
}

test "earlier days, and their Undo, reach just the month that has them" {
  before = closed(steady_field(march(10), april(30)), april(1))
  (level, changed) = each((Volume(380), 1), (Volume(500), 0))
  var after = copy before
  add_earlier_days(edit after, march(10), march(7), level)
  for (was, now) in [(before, after), (after, before)] {
    expect changed_months(was, now) == List.filled(changed, march(1).year_month())
    expect field_changes(was, now).all(date => date <= march(10))
  }
}

// Most dates are close to a month's end, where an edit is likeliest to reach too far.
fn any_date(edit rng: random.Rng) -> Date {
  [march(31), april(30), april(30).plus_days(31) else never, april(15)][rng.below(4)].plus_days(
    rng.below(5) - 2
  ) else never
}

fn edit_anything(edit field: Field, edit rng: random.Rng) {
  (date, volume) = (any_date(edit rng), Volume(Barrels.units(rng.below(60_000))))
  (day, place) = (field.day_of(date) else 0, rng.below(field.wells.size))
  match rng.below(15) {
    0 | 1 | 2 => field.days[day].level = none
    3 => field.days[day].level = volume
    4 => field.days[day].shipped = volume
    5 => field.wells[place].set_hours(date, Hours(HourCount(rng.below(3) * 12)))
    6 => field.wells[place].set_test(date, Test { rate: volume, is_accepted: rng.below(3) > 0 })
    7 => field.wells[place].set_test(date, none)
    8 => field.wells[place].first_day = date
    9 => field.wells[place].last_day = if rng.below(2) == 0 { date } else { none }
    10 => field.wells.push(Well { ..field.wells[place], id: rng.below(1 << 40), first_day: date })
    11 => if place > 1 { _ = field.wells.remove(place) }
    12 => remove_last_day(edit field) catch _ { add_days_through(edit field, date) }
    13 => if field.first_day.day > 2 {
      (was_first, level) = (field.first_day, [volume, field.opening_level][rng.below(2)])
      first = was_first.plus_days(-1 - rng.below(2)) else never
      add_earlier_days(edit field, was_first, first, level) catch _ { panic("it's in March") }
    }
    else => field.opening_level = volume
  }
}

test "skipping the months that are out of reach never misses a change" (seed: u64) {
  set_time_limit(120s)
  var rng = random.new(seed)
  end_of_may = april(30).plus_days(31) else never
  var field = closed(month_end_field(last_day: end_of_may.plus_days(2) else never), end_of_may)
  for _ in 0..30 {
    before = copy field
    for _ in 0..=rng.below(2) { edit_anything(edit field, edit rng) }
    names = field.statements.map(statement => statement.month)
    changed = names.filter(name => barrels_in(before, name) != barrels_in(field, name))
    expect changed_months(before, field) == changed and changed_months(field, before) == changed
  }
}
