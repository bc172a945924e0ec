// Lengthens and shortens a field's run of days.
import time { Date }
import ./field { Day, Field }

// The day that would be added next. It's none at the end of the calendar.
pub fn next_day(field: Field) -> Date? { field.last_day().plus_days(1) }

// A well that was shut all of yesterday stays shut, for the same cause, until someone opens it.
pub fn add_day(edit field: Field) {
  yesterday = field.last_day()
  today = next_day(field) else return
  field.days.push(Day {})
  for edit well in field.wells {
    if well.hours_open(yesterday) == 0 and well.cause_on(yesterday) is some(cause) {
      well.set_hours(today, 0, cause: cause)
    }
  }
}

pub fn add_days_through(edit field: Field, last: Date) {
  while field.last_day() < last { add_day(edit field) }
}

// The day's downtime goes with it. Its tests stay, since they stand by themselves.
pub fn remove_last_day(edit field: Field) {
  if field.days.size == 1 { return }
  date = field.last_day()
  _ = field.days.pop()
  for edit well in field.wells { _ = well.downtime.swap_remove(date) }
}
