// Divides one day's measured production among the wells.
import time { Date }
import ./field { Field }
import ./tank { measure }
import ./units { Barrels, Hours, output_in, whole_day }
import ./well { Cause, DatedRate, Well }

// What a well did on one day, going by its test and its hours alone.
pub data WellDay { hours: Hours, cause: Cause?, test: DatedRate?, estimate: Barrels, lost: Barrels }
  where estimate >= 0
    and lost >= 0
    and (hours > 0 or estimate == 0)
    and (lost == 0 or cause is not none and hours < whole_day)

// `wells` and `volumes` are in the order of the field's wells.
pub data Allocation {
  date: Date,
  produced: Barrels,
  wells: List<WellDay>,
  volumes: List<Barrels>,
  unallocated: Barrels,
} where volumes.size == wells.size

// A well with no accepted test has no estimate, and no known loss.
pub fn well_day(well: Well, date: Date) -> WellDay {
  claim result.hours == well.hours_open(date) and result.cause == well.cause_on(date)
  claim result.test == if well.is_in_service(date) { well.test_in_force(date) } else { none }
  claim if well.is_in_service(date) and well.test_in_force(date) is some(test) {
    result.estimate == output_in(result.hours, test.rate)
      and result.estimate + result.lost == test.rate
  } else {
    result.estimate == 0 and result.lost == 0
  }

  hours = well.hours_open(date)
  test = if well.is_in_service(date) { well.test_in_force(date) } else { none }
  rate = test?.rate else 0
  estimate = output_in(hours, rate)
  WellDay { hours, cause: well.cause_on(date), test, estimate, lost: rate - estimate }
}

// If no open well has an estimate, the oil still came from them, so it goes by their hours.
fn weights_of(wells: [WellDay]) -> List<Int> {
  claim result.size == wells.size and result.all(weight => weight >= 0)
  claim (result.sum() > 0) == wells.any(well => well.hours > 0)
  claim every i, well in wells {
    if well.hours == 0 { result[i] == 0 }
  }

  claim if wells.sum(well => well.estimate.units) > 0 {
    result == wells.map(well => well.estimate.units)
  } else {
    result == wells.map(well => well.hours.units)
  }

  if wells.any(well => well.estimate > 0) {
    wells.map(well => well.estimate.units)
  } else {
    wells.map(well => well.hours.units)
  }
}

fn divide(date: Date, produced: Barrels, wells: [WellDay]) -> Allocation {
  spec estimated = wells.sum(well => well.estimate.units)
  spec hours = wells.sum(well => well.hours.units)
  claim result.date == date and result.produced == produced and result.wells == wells
  claim if wells.any(well => well.hours > 0) {
    result.volumes.sum() == produced and result.unallocated == 0
  } else {
    result.unallocated == produced
  }

  claim every i, well in wells {
    if well.hours == 0 { result.volumes[i] == 0 }
  }

  // Every estimate is scaled by the same factor, to within a hundredth of a barrel.
  claim every i, well in wells {
    exact = produced.units * well.estimate.units
    if estimated > 0 {
      (result.volumes[i].units * estimated - exact).abs() < estimated
    }
  }

  // With no estimate to go by, the oil goes by hours open, as closely.
  claim every i, well in wells {
    exact = produced.units * well.hours.units
    if estimated == 0 and hours > 0 { (result.volumes[i].units * hours - exact).abs() < hours }
  }

  // Nobody is credited with more oil than there was, or charged for a day that made oil.
  claim every volume in result.volumes { min(produced, 0) <= volume <= max(produced, 0) }

  if produced.split_by_weights(weights_of(wells)) is some(volumes) {
    return Allocation { date, produced, wells, volumes, unallocated: 0 }
  }

  volumes = List.filled(wells.size, Barrels(0))
  Allocation { date, produced, wells, volumes, unallocated: produced }
}

pub fn allocate_oil(field: Field, day: Size, produced: Barrels) -> Allocation {
  require day < field.days.size
  spec date = field.date_of(day)
  spec is_any_open = any well in field.wells { well.hours_open(date) > 0 }
  claim result.produced == produced
  claim result.wells == field.wells.map(well => well_day(well, date))
  claim result == divide(date, result.produced, result.wells)

  // The volumes add up exactly, and oil stays unallocated only if no well was open.
  claim if is_any_open {
    result.volumes.sum() == result.produced and result.unallocated == 0
  } else {
    result.unallocated == result.produced
  }

  // A well that was closed all day receives nothing.
  claim every i, well in field.wells {
    if well.hours_open(date) == 0 { result.volumes[i] == 0 }
  }

  on = field.date_of(day)
  divide(on, produced, field.wells.map(well => well_day(well, on)))
}

pub fn allocate(field: Field, day: Size) -> Allocation {
  require day < field.days.size

  allocate_oil(field, day, measure(field, day).produced)
}

pub fn Allocation.estimated(self) -> Barrels {
  claim result.units == @wells.sum(well => well.estimate.units)

  @wells.sum(well => well.estimate)
}

pub type Factor = Decimal(3)

// What the estimates were multiplied by. It's none if there was nothing to scale.
pub fn Allocation.factor(self) -> Factor? {
  Factor.from_ratio(@produced.units, @estimated().units, :half_up)
}
