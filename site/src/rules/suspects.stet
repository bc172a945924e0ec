// Guesses why a day had to be scaled too far. A guess is only offered if it would explain at least
// half of the gap between the meter and the estimates.
import time { Date }
import ./allocation { Allocation, allocate }
import ./field { Field }
import ./month { DayReport }
import ./retest { is_jump }
import ./units { Barrels, output_in }
import ./well { DatedRate, Well, WellTag }

pub type Suspect = test(well: WellTag, tested_on: Date) | tank_level(read_on: Date)

fn gap_of(allocation: Allocation) -> Barrels { allocation.produced - allocation.estimated() }

fn would_halve(gap: Barrels, correction: Barrels) -> Bool {
  (gap - correction).abs() * 2 <= gap.abs()
}

// A test is suspect if it jumped, and the one before it fits the day better.
fn suspect_test(well: Well, date: Date, gap: Barrels) -> Suspect? {
  test = try well.test_in_force(date)
  earlier = try well.test_before(test.date)
  hours = well.hours_open(date)
  correction = output_in(hours, earlier.rate) - output_in(hours, test.rate)
  if not is_jump(earlier, test) or not would_halve(gap, correction) { return none }
  :test(well.tag(), test.date)
}

// Without a reading at each end of a day, its gap says nothing about what the wells made.
fn is_measured(field: Field, day: Size) -> Bool {
  field.days[day].level is not none and (day == 0 or field.days[day - 1].level is not none)
}

// A misread level adds to one day just what it takes from the next.
fn suspect_level(field: Field, day: Size, gap: Barrels) -> Suspect? {
  for neighbor in [day - 1, day + 1] {
    if not (0 <= neighbor < field.days.size and is_measured(field, neighbor)) { continue }
    if would_halve(gap, -gap_of(allocate(field, neighbor))) {
      return :tank_level(field.date_of(min(day, neighbor)))
    }
  }

  none
}

pub fn suspect_for(field: Field, day: DayReport) -> Suspect? {
  // A level is only blamed if the tank was also read on the days before and after it.
  claim if result is some(:tank_level(read_on)) {
    field.day_of(read_on) is some(blamed) and every near in max(blamed - 1, 0)..=blamed + 1 {
      near < field.days.size and field.days[near].level is not none
    }
  }

  if not day.flags.any(flag => flag is :scaled_up | :scaled_down) { return none }
  if not is_measured(field, day.index) { return none }

  gap = gap_of(day.allocation)
  tests = field.wells.filter_map(well => suspect_test(well, day.date(), gap))
  if tests.first() is some(test) { return test }
  suspect_level(field, day.index, gap)
}
