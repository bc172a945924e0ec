// Finds the days that someone should look at again.
import ./allocation { Allocation }
import ./field { Field, Percent }

pub table Flag | label: Str {
  not_read     | "No tank level"
  after_gap    | "Follows a day with no tank level"
  no_open_well | "Oil with no open well"
  negative     | "Negative production"
  by_hours     | "Shared by hours alone"
  untested     | "An open well has no test"
  scaled_up    | "Scaled up too far"
  scaled_down  | "Scaled down too far"
}

// This compares the exact volumes, since the factor that's shown has been rounded.
fn scaling_flag(allocation: Allocation, tolerance: Percent) -> Flag? {
  estimated = allocation.estimated()
  if estimated == 0 { return none }
  if allocation.produced * 100 > estimated * (100 + tolerance) { return :scaled_up }
  if allocation.produced * 100 < estimated * (100 - tolerance) { return :scaled_down }
  none
}

// `allocation` is that of the field's `day`. The flags that explain others come first.
pub fn flags_for(field: Field, day: Size, is_spread: Bool, allocation: Allocation) -> List<Flag> {
  require day < field.days.size
  spec is_read = field.days[day].level is not none
  spec is_known = is_read or is_spread
  spec estimated = allocation.estimated().units
  spec is_too_far = estimated > 0
    and (allocation.produced.units - estimated).abs() * 100 > estimated * field.tolerance
  claim result.has(:scaled_up)
    == (is_known and is_too_far and allocation.produced.units > estimated)
  claim result.has(:scaled_down)
    == (is_known and is_too_far and allocation.produced.units < estimated)

  // Oil never goes unallocated, or goes by a missing test or reading, without a flag, unless the
  // missing reading's oil was spread. Nor is a day given any of these flags without its reason.
  claim result.has(:no_open_well) == (allocation.unallocated != 0)
  claim result.has(:untested) == allocation.wells.any(well => well.hours > 0 and well.test is none)
  claim result.has(:by_hours) == (estimated == 0 and allocation.volumes.sum(it => it.units) != 0)
  claim result.has(:negative) == (allocation.produced < 0)
  claim result.has(:not_read) == not is_known
  claim result.has(:after_gap)
    == (is_read and not is_spread and day > 0 and field.days[day - 1].level is none)

  var flags = List<Flag>()
  is_unknown = field.days[day].level is none and not is_spread
  if is_unknown {
    flags.push(:not_read)
  } else if not is_spread and day > 0 and field.days[day - 1].level is none {
    flags.push(:after_gap)
  }

  if allocation.unallocated != 0 { flags.push(:no_open_well) }
  if allocation.produced < 0 { flags.push(:negative) }
  if allocation.wells.any(well => well.hours > 0 and well.test is none) { flags.push(:untested) }
  if allocation.estimated() == 0 and allocation.volumes.sum() != 0 { flags.push(:by_hours) }

  // Without a reading or a share of one, the factor says nothing about the tests.
  if is_unknown { return flags }
  if scaling_flag(allocation, field.tolerance) is some(flag) { flags.push(flag) }
  flags
}
