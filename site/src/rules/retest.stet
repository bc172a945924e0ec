// Suggests which wells to test again.
import time { Date, days_between }
import ./field { Field }
import ./units { Barrels }
import ./well { DatedRate, Well, WellTag }

// Wells decline slowly, so a test that moves by more than this is worth confirming.
const jump_percent = 30

// A test that's younger than this isn't repeated for its age alone.
const fresh_days = 7

pub type Reason =
  | untested
  | jumped(from: DatedRate, to: DatedRate)
  | rejected(tested_on: Date)
  | worked_over(on: Date)
  | aging(days: Int)

table urgency(reason: Reason) -> Int {
  :untested       => 4
  :jumped(_, _)   => 3
  :rejected(_)    => 2
  :worked_over(_) => 1
  :aging(_)       => 0
}

// `at_stake` is the well's rate times the age of its test, which is about how much oil has been
// shared out on that test's word.
pub data Suggestion { well: WellTag, reason: Reason, at_stake: Barrels }

pub fn is_jump(earlier: DatedRate, later: DatedRate) -> Bool {
  change = Barrels(later.rate) - earlier.rate
  change.abs() * 100 > Barrels(earlier.rate) * jump_percent
}

fn latest_workover(well: Well, as_of: Date) -> Date? {
  well.downtime.keys().filter(date => date <= as_of and well.cause_on(date) == :workover).max()
}

fn reason_to_test(well: Well, as_of: Date) -> Reason? {
  test = well.latest_test() else return :untested
  if well.test_before(test.date) is some(earlier) and is_jump(earlier, test) {
    return :jumped(earlier, test)
  }

  if well.tests.keys().max() is some(newest) and newest > test.date { return :rejected(newest) }
  if latest_workover(well, as_of) is some(date) and date > test.date { return :worked_over(date) }
  age = days_between(test.date, as_of)
  if age >= fresh_days { :aging(age) } else { none }
}

fn suggestion_for(well: Well, as_of: Date) -> Suggestion? {
  claim if result is some(found) { found.well.id == well.id and well.hours_open(as_of) > 0 }
  claim (result?.reason == :untested)
    == (well.hours_open(as_of) > 0 and well.tests.all((_, test) => not test.is_accepted))

  if well.hours_open(as_of) == 0 { return none }
  reason = try reason_to_test(well, as_of)
  at_stake =
    well.latest_test().map(test => Barrels(test.rate) * max(days_between(test.date, as_of), 0))
  Suggestion { well: well.tag(), reason, at_stake: at_stake else 0 }
}

// The wells that are worth testing as of the field's last day, with the most pressing first. A
// well that's shut can't be tested, so it's left out.
pub fn suggestions(field: Field) -> List<Suggestion> {
  spec today = field.last_day()
  claim every it in result {
    any well in field.wells { well.id == it.well.id and well.hours_open(today) > 0 }
  }

  // An open well with no accepted test is never left out, or put after one that has a test.
  claim every well in field.wells {
    if well.hours_open(today) > 0 and well.tests.all((_, test) => not test.is_accepted) {
      result.any(it => it.well.id == well.id and it.reason == :untested)
    }
  }

  claim every later in 1..result.size {
    if result[later].reason == :untested { result[later - 1].reason == :untested }
  }

  as_of = field.last_day()
  found = field.wells.filter_map(well => suggestion_for(well, as_of))
  found.sorted_by(it => (-urgency(it.reason), -it.at_stake))
}
