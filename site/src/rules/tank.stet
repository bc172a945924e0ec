// Works out what each day produced, from the shipments and the tank's levels. The oil between two
// readings is known only in total, so it's spread over its days by their hours open.
import ./field { Field }
import ./units { Barrels, HourCount, Volume }

// One or more unread days, and the read day that ends them. `hours` is how long wells were open.
pub data Stretch {
  first: Size,
  last: Size,
  opening_level: Volume,
  closing_level: Volume,
  shipped: Barrels,
  hours: HourCount,
}

pub fn Stretch.oil(self) -> Barrels { @shipped + @closing_level - @opening_level }

// A day has a `stretch` if its oil was spread. The levels inside one are those that the days'
// shares imply, so they may be below zero.
pub data Measurement {
  opening_level: Barrels,
  produced: Barrels,
  closing_level: Barrels,
  stretch: Stretch?,
}

// How long the wells were open on a day, all added up.
pub fn hours_on(field: Field, day: Size) -> HourCount {
  claim result.units == field.wells.sum(well => well.hours_open(field.date_of(day)).units)
  claim result >= 0
  claim (result > 0) == field.wells.any(well => well.hours_open(field.date_of(day)) > 0)

  date = field.date_of(day)
  field.wells.sum(well => HourCount(well.hours_open(date)))
}

// A run of days begins after a reading, and goes on to the next one or to the end of the sheet.
pub spec fn is_run(field: Field, first: Int, last: Int) -> Bool {
  0 <= first <= last < field.days.size
    and (first == 0 or field.days[first - 1].level is not none)
    and (last == field.days.size - 1 or field.days[last].level is not none)
    and every day in first..last { field.days[day].level is none }
}

pub fn run_around(field: Field, day: Size) -> (Size, Size) {
  require day < field.days.size
  claim result.0 <= day <= result.1 and is_run(field, result.0, result.1)

  var first = day, last = day
  while first > 0 and field.days[first - 1].level is none { first -= 1 }
  while last + 1 < field.days.size and field.days[last].level is none { last += 1 }
  (first, last)
}

// A run is spread if it's a stretch, and a well was open during it.
pub spec fn is_spread(field: Field, first: Size, last: Size) -> Bool {
  first < last
    and field.days[last].level is not none
    and any day in first..=last { hours_on(field, day) > 0 }
}

// Gives a run's stretch and its days' shares, or none if it isn't spread.
fn spread(field: Field, first: Size, last: Size) -> (Stretch, List<Barrels>)? {
  if first == last { return none }
  closing_level = try field.days[last].level
  hours = List.filled_by(last - first + 1, at => hours_on(field, first + at).units)
  stretch = Stretch {
    first,
    last,
    opening_level: field.level_before(first),
    closing_level,
    shipped: field.days[first..=last].sum(day => Barrels(day.shipped)),
    hours: HourCount.units(hours.sum()),
  }

  (stretch, try stretch.oil().split_by_weights(hours))
}

fn measure_run(field: Field, first: Size, last: Size) -> List<Measurement> {
  found = spread(field, first, last)
  var measured = List<Measurement>(), level = Barrels(field.level_before(first))
  for at, day in field.days[first..=last] {
    // Unless the run is spread, a tank that wasn't read counts as unchanged.
    gain = match found {
      some((_, shares)) => shares[at] - day.shipped
      none => day.level.map(reading => Barrels(reading) - level) else 0
    }

    measured.push(Measurement {
      opening_level: level,
      produced: gain + day.shipped,
      closing_level: level + gain,
      stretch: found?.0,
    })

    level += gain
  }

  measured
}

pub fn measure(field: Field, day: Size) -> Measurement {
  require day < field.days.size

  (first, last) = run_around(field, day)
  measure_run(field, first, last)[day - first]
}

// Measures several days, and goes through each of their runs only once, since one may be years
// long.
pub fn measure_days(field: Field, from: Size, count: Size) -> List<Measurement> {
  require from + count <= field.days.size
  claim result.size == count
  claim every offset, measured in result { measured == measure(field, from + offset) }

  var measured = List<Measurement>()
  while measured.size < count {
    day = from + measured.size
    (first, last) = run_around(field, day)
    measured.extend(
      measure_run(field, first, last)[day - first..min(last + 1, from + count) - first]
    )
  }

  measured
}
