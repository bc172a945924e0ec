// Finds the closed months whose barrels an edit has changed. This runs on every entry, so it works
// out only those that the edit could reach. Nothing is booked from its answer.
import time { Date, YearMonth, days_between }
import ./field { Field }
import ./month { report_month }
import ./units { Barrels }
import ./well { Well }

// The dates on which one map has what the other doesn't.
fn differing_dates<T: Equal>(was: Map<Date, T>, now: Map<Date, T>) -> List<Date> {
  if was == now { return [] }
  (was.keys() + now.keys()).filter(date => was.get(date) != now.get(date))
}

// A well's hours and its test in force can differ only between the first and the last of these
// dates. `end` stands for a change that doesn't end.
fn well_changes(was: Well, now: Well, end: Date) -> List<Date> {
  var dates = differing_dates(was.downtime, now.downtime)
  if was.first_day != now.first_day { dates.extend([was.first_day, now.first_day]) }
  if was.last_day != now.last_day { dates.extend([was.last_day else end, now.last_day else end]) }

  tested_on = differing_dates(was.tests, now.tests)
  if tested_on.max() is some(latest) {
    superseding = now.tests.keys().filter(date => date > latest and now.tests[date].is_accepted)
    dates.extend(tested_on)
    dates.push(superseding.min() else end)
  }

  dates
}

// The same, for all of a field's records.
fn field_changes(before: Field, after: Field) -> List<Date> {
  end = max(before.last_day(), after.last_day())
  var dates = List<Date>()
  if before.opening_level != after.opening_level { dates.push(after.first_day) }

  // The two may start on different dates, so a day is counted from the first of `after`.
  shift = days_between(after.first_day, before.first_day)
  for day in min(shift, 0)..max(shift + before.days.size, after.days.size) {
    if before.days.get(day - shift) != after.days.get(day) { dates.push(after.date_of(day)) }
  }

  for was in before.wells {
    match after.wells.first_where(well => well.id == was.id) {
      some(now) => dates.append(well_changes(was, now, end))
      none => dates.extend([was.first_day, was.last_day else end])
    }
  }

  for now in after.wells {
    if before.wells.all(was => was.id != now.id) {
      dates.extend([now.first_day, now.last_day else end])
    }
  }

  dates
}

// Whether the tank was read on a day from `first` up to `stop`, which isn't counted.
fn is_read_between(field: Field, first: Date, stop: Date) -> Bool {
  (from, to) = (days_between(field.first_day, first), days_between(field.first_day, stop))
  for day in max(from, 0)..min(to, field.days.size) {
    if field.days[day].level is not none { return true }
  }

  false
}

// A change reaches back through unread days, and on through the next reading after it.
fn is_within_reach(field: Field, name: YearMonth, first: Date, last: Date) -> Bool {
  not is_read_between(field, name.last_day(), first)
    and not is_read_between(field, last.plus_days(1) else last, name.first_day())
}

// The barrels of each well that has any, by its id, and those that are unallocated.
fn barrels_in(field: Field, name: YearMonth) -> (Map<Int, Barrels>, Barrels) {
  month = report_month(field, name)
  var by_well = Map.of(month.wells, place => (field.wells[place].id, month.allocated_to(place)))
  by_well.retain((_, barrels) => barrels != 0)
  (by_well, month.unallocated())
}

// `after` is the same field as `before`, once it's been edited.
pub fn changed_months(before: Field, after: Field) -> List<YearMonth> {
  if after.statements.is_empty() { return [] }
  dates = field_changes(before, after)
  (some(first), some(last)) = (dates.min(), dates.max()) else return []
  after.statements.map(statement => statement.month).filter(name => {
    is_within_reach(after, name, first, last)
      and barrels_in(before, name) != barrels_in(after, name)
  })
}
