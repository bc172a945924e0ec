// Lengthens and shortens a field's run of days.
import time { Date, days_between }
import ./field { Day, Field }
import ./refusal { Refusal }
import ./units { Volume }
import ./well { Well }

const most_earlier_days = 366

// The day that would be added next. It's none at the end of the calendar.
pub fn next_day(field: Field) -> Date? {
  claim every date: Date {
    (field.last_day() < date) == (result is some(next) and next <= date)
  }

  field.last_day().plus_days(1)
}

// Whether a field has the settings and the number of wells that it had `before`.
spec fn keeps_settings(before: Field, after: Field) -> Bool {
  (after.name, after.first_day, after.opening_level, after.tolerance, after.is_sample)
      == (before.name, before.first_day, before.opening_level, before.tolerance, before.is_sample)
    and after.stamp == before.stamp
    and identical(after.statements, before.statements)
    and after.wells.size == before.wells.size
}

spec fn is_carried_over(before: Well, after: Well, yesterday: Date, today: Date) -> Bool {
  was_shut = before.is_in_service(yesterday) and before.hours_open(yesterday) == 0
  after.same_but_downtime(before, today)
    and after.downtime.get(today) == before.downtime.get(if was_shut { yesterday } else { today })
}

// A well that was shut all of yesterday stays shut, for the same cause, until someone opens it.
fn carry_over(edit well: Well, yesterday: Date, today: Date) {
  claim is_carried_over(old well, well, yesterday, today)

  if well.hours_open(yesterday) == 0 and well.cause_on(yesterday) is some(cause) {
    well.set_hours(today, 0, cause: cause)
  }
}

pub fn add_day(edit field: Field) {
  claim keeps_settings(old field, field)
  claim if next_day(old field) is some(added) {
    field.days == old field.days + [Day {}]
      and field.last_day() == added
      and every place, was in old field.wells {
        is_carried_over(was, field.wells[place], old field.last_day(), added)
      }
  } else {
    identical(field, old field)
  }

  yesterday = field.last_day()
  today = next_day(field) else return
  field.days.push(Day {})
  for edit well in field.wells { carry_over(edit well, yesterday, today) }
}

// Whether a well is as it was `before`, apart from its downtime after a date.
spec fn keeps_past(before: Well, after: Well, last: Date) -> Bool {
  identical(after, Well { ..before, downtime: after.downtime }) and every date: Date {
    date > last or after.downtime.get(date) == before.downtime.get(date)
  }
}

pub fn add_days_through(edit field: Field, last: Date) {
  claim field.last_day() == max(last, old field.last_day())
  claim keeps_settings(old field, field) and field.days.starts_with(old field.days)
  claim every place, was in old field.wells {
    keeps_past(was, field.wells[place], old field.last_day())
  }

  while field.last_day() < last {
    invariant old field.last_day() <= field.last_day() <= max(last, old field.last_day())
    invariant every place, was in old field.wells {
      keeps_past(was, field.wells[place], old field.last_day())
    }

    add_day(edit field)
  }
}

// The day's downtime goes with it. Its tests stay, since they stand by themselves.
pub fn remove_last_day(edit field: Field) {
  spec removed = old field.last_day()
  claim keeps_settings(old field, field)
  claim fails == (old field).is_closed(removed.year_month())
  claim if (old field).fits_its_statements() {
    every statement in field.statements { statement.month.last_day() <= field.last_day() }
  }

  claim if succeeds and old field.days.size > 1 {
    field.days == (old field.days)[..old field.days.size - 1] and every place, well in field.wells {
      well.same_but_downtime(old field.wells[place], removed) and not well.downtime.has(removed)
    }
  } else {
    identical(field, old field)
  }

  date = field.last_day()
  if field.is_closed(date.year_month()) { fail Refusal.day_closed }
  if field.days.size == 1 { return }
  _ = field.days.pop()
  for edit well in field.wells { _ = well.downtime.swap_remove(date) }
}

spec fn is_started_earlier(before: Well, after: Well, old_first: Date, first: Date) -> Bool {
  first_day = if before.first_day == old_first { first } else { before.first_day }
  identical(after, Well { ..before, first_day, downtime: after.downtime }) and every date: Date {
    after.downtime.get(date)
      == if first <= date < old_first { none } else { before.downtime.get(date) }
  }
}

// Whether a field has so many new days before those that it had, and the same other records.
pub spec fn has_earlier_days(before: Field, after: Field, count: Size) -> Bool {
  count >= 1
    and days_between(after.first_day, before.first_day) == count
    and after.days.size == count + before.days.size
    and after.days[..count - 1].all(day => day == Day {})
    and after.days[count - 1] == Day { level: before.opening_level }
    and after.days[count..] == before.days
    and (after.name, after.tolerance, after.is_sample, after.stamp)
      == (before.name, before.tolerance, before.is_sample, before.stamp)
    and identical(after.statements, before.statements)
    and after.wells.size == before.wells.size
    and every place, was in before.wells {
      is_started_earlier(was, after.wells[place], before.first_day, after.first_day)
    }
}

// A backup may have downtime from before the sheet began, which mustn't come to life.
fn start_earlier(edit well: Well, old_first: Date, first: Date) {
  claim is_started_earlier(old well, well, old_first, first)

  if well.first_day == old_first { well.first_day = first }
  well.downtime.retain((date, _) => date < first or date >= old_first)
}

// `shown_first` is the first day as it was when the form opened. The last new day reads the old
// opening level, so the days that were there still start from it.
pub fn add_earlier_days(edit field: Field, shown_first: Date, first: Date, level: Volume) {
  spec days_back = days_between(first, old field.first_day)
  spec is_in_order =
    old field.statements.is_empty() or first.year_month() == shown_first.year_month()
  claim succeeds == (shown_first == old field.first_day and 1 <= days_back <= 366 and is_in_order)
  claim if fails { identical(field, old field) }
  claim if succeeds {
    (field.first_day, field.opening_level) == (first, level)
      and has_earlier_days(old field, field, days_back)
  }

  // Otherwise the saved field couldn't be read again.
  claim if (old field).fits_its_statements() { field.fits_its_statements() }

  if field.first_day != shown_first { fail Refusal.first_day_moved }
  count = days_between(first, shown_first)
  if not (1 <= count <= most_earlier_days) { fail Refusal.bad_first_day }
  if not field.statements.is_empty() and field.number_of(first.year_month()) < 0 {
    fail Refusal.before_closed
  }

  added = List.filled(count - 1, Day {}) + [Day { level: field.opening_level }]
  field = Field { ..field, first_day: first, opening_level: level, days: added + field.days }
  for edit well in field.wells { start_earlier(edit well, shown_first, first) }
}
