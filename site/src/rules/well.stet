// A well, with all that's been recorded about it: its tests, and the days when it was down.
import json { Json }
import time { Date }
import ./units { Hours, Volume, whole_day }

// Each cause has a different first letter, so that "18 p" is enough to type.
pub table Cause | label: Str {
  pump          | "Pump failure"
  electrical    | "Electrical outage"
  workover      | "Workover"
  flowline      | "Flowline repair"
  storm         | "Storm or freeze"
  tanks_full    | "Tanks full"
  maintenance   | "Maintenance"
  not_given     | "No cause given"
}

pub Cause is Json

// `rate` is in barrels a day.
pub data Test { rate: Volume, is_accepted: Bool = true, note: Text = "" }
pub Test is Json

pub data Downtime { hours_open: Hours, cause: Cause = :not_given }
pub Downtime is Json

pub data DatedRate { date: Date, rate: Volume }

// A well is in service from `first_day` to `last_day`, and is open round the clock on any of those
// days that has no downtime. So a well that's added or retired leaves the other days alone.
pub data Well {
  key id: Int,
  name: Text,
  first_day: Date,
  last_day: Date? = none,
  tests: Map<Date, Test> = Map(),
  downtime: Map<Date, Downtime> = Map(),
}

pub Well is Json

// How an edit says which well it's for. An id alone won't do, since another tab may give it out
// again while the edit is open, after a delete, an Undo or a change of field.
pub data WellTag { id: Int, name: Text }

pub fn Well.tag(self) -> WellTag { WellTag { id: @id, name: @name } }

pub fn Well.is_in_service(self, date: Date) -> Bool {
  claim result == not (date < @first_day or @last_day is some(last) and last < date)

  @first_day <= date and date <= (@last_day else date)
}

pub fn Well.hours_open(self, date: Date) -> Hours {
  claim result == match (@is_in_service(date), @downtime.get(date)) {
    (false, _) => 0
    (true, some(down)) => down.hours_open
    (true, none) => 24
  }

  if not @is_in_service(date) { return 0 }
  @downtime.get(date)?.hours_open else whole_day
}

// Why the well was down. It's none if it ran all day, or wasn't in service.
pub fn Well.cause_on(self, date: Date) -> Cause? {
  claim (result is not none) == (@is_in_service(date) and @hours_open(date) < 24)
  claim result is none or result == @downtime.get(date)?.cause

  if not @is_in_service(date) or @hours_open(date) == whole_day { return none }
  @downtime.get(date)?.cause
}

// Whether a well is as it was `before`, apart from one day's downtime.
pub spec fn Well.same_but_downtime(self, before: Well, date: Date) -> Bool {
  identical(self, Well { ..before, downtime: @downtime }) and every other: Date {
    other == date or @downtime.get(other) == before.downtime.get(other)
  }
}

// Whether a well is as it was `before`, apart from one day's test.
pub spec fn Well.same_but_test(self, before: Well, date: Date) -> Bool {
  identical(self, Well { ..before, tests: @tests }) and every other: Date {
    other == date or @tests.get(other) == before.tests.get(other)
  }
}

// If no cause is given, the day keeps the one that it had.
pub fn Well.set_hours(edit self, date: Date, hours: Hours, cause: Cause? = none) {
  claim if @is_in_service(date) { @hours_open(date) == hours }
  claim every other: Date {
    other == date or @hours_open(other) == old @hours_open(other)
  }

  claim @same_but_downtime(old self, date)
  claim if @is_in_service(date) and hours < 24 {
    @cause_on(date) == (cause else old @cause_on(date) else :not_given)
  }

  if hours == whole_day {
    _ = @downtime.swap_remove(date)
  } else {
    kept_cause = cause else @cause_on(date) else :not_given
    @downtime[date] = Downtime { hours_open: hours, cause: kept_cause }
  }
}

// Records a day's test, in place of any that it had. None deletes it.
pub fn Well.set_test(edit self, date: Date, test: Test?) {
  claim @tests.get(date) == test and @same_but_test(old self, date)

  if test is some(made) { @tests[date] = made } else { _ = @tests.swap_remove(date) }
}

// The latest accepted test that was made on or before a date.
pub fn Well.test_in_force(self, date: Date) -> DatedRate? {
  claim if result is some(found) {
    found.date <= date
      and @tests.get(found.date) is some(test)
      and test.is_accepted
      and test.rate == found.rate
  }

  claim every tested_on, test in @tests {
    if test.is_accepted and tested_on <= date { result is some(found) and tested_on <= found.date }
  }

  var latest: DatedRate? = none
  for tested_on, test in @tests {
    if not test.is_accepted or tested_on > date { continue }
    if latest is some(found) and found.date > tested_on { continue }
    latest = DatedRate { date: tested_on, rate: test.rate }
  }

  latest
}

// Whether a day's figures for this well come from the test of `tested_on`.
pub fn Well.relies_on(self, date: Date, tested_on: Date) -> Bool {
  spec is_usable = tested_on <= date and @tests.get(tested_on)?.is_accepted == true
  spec is_superseded = any later, test in @tests { test.is_accepted and tested_on < later <= date }
  claim result == (@is_in_service(date) and is_usable and not is_superseded)

  @is_in_service(date) and @test_in_force(date)?.date == tested_on
}

// The well with one test accepted or rejected. A rejected one stays on record.
pub fn Well.reviewed(self, tested_on: Date, is_accepted: Bool) -> Well {
  claim identical(result, Well { ..self, tests: result.tests })
  claim every date: Date {
    date == tested_on or result.tests.get(date) == @tests.get(date)
  }

  claim result.tests.get(tested_on)
    == @tests.get(tested_on).map(test => Test { ..test, is_accepted })

  var well = self
  if edit well.tests.get(tested_on) is some(test) { test.is_accepted = is_accepted }
  well
}

// The test that was in force on the eve of another.
pub fn Well.test_before(self, tested_on: Date) -> DatedRate? {
  @test_in_force(try tested_on.plus_days(-1))
}

// The latest accepted test of all.
pub fn Well.latest_test(self) -> DatedRate? {
  claim (result is none) == @tests.all((_, test) => not test.is_accepted)

  @test_in_force(try @tests.keys().max())
}
