// Works out what each day produced, from the shipments and the tank's levels. The oil between two
// readings is known only in total, so it's spread over its days by their hours open.
import ./field { Day, Field }
import ./units { Barrels, HourCount, Volume }
import ./well { Well }

// One or more unread days, and the read day that ends them. `hours` is how long wells were open.
pub data Stretch {
  first: Size,
  last: Size,
  opening_level: Volume,
  closing_level: Volume,
  shipped: Barrels,
  hours: HourCount,
}

pub fn Stretch.oil(self) -> Barrels { @shipped + @closing_level - @opening_level }

// A day has a `stretch` if its oil was spread. The levels inside one are those that the days'
// shares imply, so they may be below zero.
pub data Measurement {
  opening_level: Barrels,
  produced: Barrels,
  closing_level: Barrels,
  stretch: Stretch?,
}

// How long the wells were open on a day, all added up.
pub fn hours_on(field: Field, day: Size) -> HourCount {
  claim result.units == field.wells.sum(well => well.hours_open(field.date_of(day)).units)
  claim result >= 0
  claim (result > 0) == field.wells.any(well => well.hours_open(field.date_of(day)) > 0)

  date = field.date_of(day)
  field.wells.sum(well => HourCount(well.hours_open(date)))
}

spec fn Measurement.balances(self, shipped: Volume) -> Bool {
  @produced.units == shipped.units + @closing_level.units - @opening_level.units
}

// Whether a share is in proportion to a day's hours, to within a hundredth of a barrel.
spec fn Stretch.is_fair(self, share: Barrels, hours: Int) -> Bool {
  (share.units * @hours.units - @oil().units * hours).abs() < @hours.units
}

// A run of days begins after a reading, and goes on to the next one or to the end of the sheet.
pub spec fn is_run(field: Field, first: Int, last: Int) -> Bool {
  0 <= first <= last < field.days.size
    and (first == 0 or field.days[first - 1].level is not none)
    and (last == field.days.size - 1 or field.days[last].level is not none)
    and every day in first..last { field.days[day].level is none }
}

fn run_around(days: [Day], day: Size) -> (Size, Size) {
  proved require day < days.size
  claim result.0 <= day <= result.1 < days.size
  claim result.0 == 0 or days[result.0 - 1].level is not none
  claim result.1 == days.size - 1 or days[result.1].level is not none
  claim every between in result.0..result.1 { days[between].level is none }

  var first = day, last = day
  while first > 0 and days[first - 1].level is none { first -= 1 }
  while last + 1 < days.size and days[last].level is none { last += 1 }
  (first, last)
}

// All that a run's production depends on, which leaves out the tests. `hours` has each day's, in
// hundredths, if the run is a stretch. Otherwise it's empty.
type Run { first: Size, opening_level: Volume, days: List<Day>, hours: List<Int> }
  claim @days.size >= 1 and every at in 0..@days.size - 1 { @days[at].level is none }
  claim @hours.is_empty() or @hours.size == @days.size and @days[@days.size - 1].level is not none
  claim every hours in @hours { hours >= 0 }

fn run_of(field: Field, first: Size, last: Size) -> Run {
  proved require is_run(field, first, last)
  claim if first < last and field.days[last].level is not none {
    result.hours.size == last - first + 1
      and every at, hours in result.hours { hours == hours_on(field, first + at).units }
  }

  count = if first < last and field.days[last].level is not none { last - first + 1 } else { 0 }
  Run {
    first,
    opening_level: field.level_before(first),
    days: field.days[first..=last],
    hours: List.filled_by(count, at => hours_on(field, first + at).units),
  }
}

// It's none unless the run is a stretch, and a well was open during it.
fn Run.spread(self) -> (Stretch, List<Barrels>)? {
  claim (result is not none) == (@hours.sum() > 0)
  claim if result is some((stretch, shares)) {
    shares.size == @days.size
      and shares.sum(share => share.units) == stretch.oil().units
      and every at, share in shares { stretch.is_fair(share, @hours[at]) }
  }

  stretch = Stretch {
    first: @first,
    last: @first + @days.size - 1,
    opening_level: @opening_level,
    closing_level: try @days[@days.size - 1].level,
    shipped: @days.sum(day => Barrels(day.shipped)),
    hours: HourCount.units(@hours.sum()),
  }

  (stretch, try stretch.oil().split_by_weights(@hours))
}

spec fn Run.gives(self, at: Size, day: Measurement) -> Bool {
  day.balances(@days[at].shipped)
    and (day.stretch is not none) == (@hours.sum() > 0)
    and if day.stretch is some(stretch) {
      (stretch.first, stretch.last) == (@first, @first + @days.size - 1)
        and stretch.opening_level == @opening_level
        and stretch.closing_level == @days[@days.size - 1].level
        and stretch.shipped.units == @days.sum(it => it.shipped.units)
        and stretch.hours.units == @hours.sum()
        and stretch.is_fair(day.produced, @hours[at])
    } else {
      day.opening_level == @opening_level
        and day.closing_level == (@days[at].level else @opening_level)
    }
}

fn Run.measure(self) -> List<Measurement> {
  claim result.size == @days.size and every at, day in result { @gives(at, day) }
  claim @spread() returns _
    and if @spread() is some((_, shares)) {
      every at, day in result { day.produced == shares[at] }
    }

  claim result[0].opening_level == @opening_level
  claim result[@days.size - 1].closing_level == (@days[@days.size - 1].level else @opening_level)
  claim every later in 1..result.size {
    result[later].opening_level == result[later - 1].closing_level
  }

  spread = @spread()
  var measured = List<Measurement>(), level = Barrels(@opening_level)
  for at, day in @days {
    invariant level == if at == 0 { @opening_level } else { measured[at - 1].closing_level }
    invariant if spread is some((_, shares)) {
      level.units
        == @opening_level.units
          + shares[..at].sum(share => share.units)
          - @days[..at].sum(done => done.shipped.units)
    }

    // Unless the run is spread, a tank that wasn't read counts as unchanged.
    gain = match spread {
      some((_, shares)) => shares[at] - day.shipped
      none => Barrels(day.level else @opening_level) - level
    }

    measured.push(Measurement {
      opening_level: level,
      produced: gain + day.shipped,
      closing_level: level + gain,
      stretch: spread?.0,
    })

    level += gain
  }

  measured
}

pub fn measure(field: Field, day: Size) -> Measurement {
  require day < field.days.size
  spec start = run_around(field.days, day).0
  spec end = run_around(field.days, day).1
  claim result.balances(field.days[day].shipped)

  // A day is spread just if it's in a stretch during which a well was open.
  spec is_stretch = start < end and field.days[end].level is not none
  spec hours = run_of(field, start, end).hours
  claim (result.stretch is not none) == (is_stretch and hours.sum() > 0)
  claim if result.stretch is some(stretch) {
    (stretch.first, stretch.last) == (start, end)
      and stretch.opening_level == field.level_before(start)
      and stretch.closing_level == field.days[end].level
      and stretch.shipped.units == field.days[start..=end].sum(it => it.shipped.units)
      and stretch.hours.units == hours.sum()
      and stretch.is_fair(result.produced, hours_on(field, day).units)
  }

  // Any other day has its own shipments, and the gain since the last reading if it was read.
  claim if result.stretch is none {
    result.opening_level == field.level_before(day)
      and result.closing_level == field.level_before(day + 1)
  }

  (first, last) = run_around(field.days, day)
  prove every between in first..=last { field.level_before(between) == field.level_before(first) }
  run_of(field, first, last).measure()[day - first]
}

// The tests and the statements have no say in what a day produced.
pub proof fn only_hours_count(field: Field, other: Field, day: Size) {
  require day < field.days.size
  require identical(other, Field { ..field, wells: other.wells, statements: other.statements })
  require other.wells.size == field.wells.size and every place, well in field.wells {
    identical(other.wells[place], Well { ..well, tests: other.wells[place].tests })
  }

  claim measure(other, day) == measure(field, day)

  (first, last) = run_around(field.days, day)
  prove every it in first..=last { hours_on(other, it) == hours_on(field, it) }
  prove run_of(other, first, last) == run_of(field, first, last)
}

// Nor do earlier days, if the last of them reads the opening level.
pub proof fn earlier_days_dont_count(field: Field, other: Field, count: Size, day: Size) {
  require day < field.days.size and count >= 1 and other.days.size == count + field.days.size
  require other.days[count..] == field.days and other.days[count - 1].level == field.opening_level
  require every it in 0..field.days.size { hours_on(other, count + it) == hours_on(field, it) }
  claim measure(other, count + day).produced == measure(field, day).produced
  claim (measure(other, count + day).stretch is none) == (measure(field, day).stretch is none)

  (first, last) = run_around(field.days, day)
  prove run_around(other.days, count + day) == (count + first, count + last)
  (run, moved) = (run_of(field, first, last), run_of(other, count + first, count + last))
  prove (moved.opening_level, moved.days, moved.hours) == (run.opening_level, run.days, run.hours)
  (was, now) = (measure(field, day), measure(other, count + day))
  prove was == run.measure()[day - first] and now == moved.measure()[day - first]
  prove other.days[count + day] == field.days[day]
  prove if was.stretch is none { was.produced == now.produced }
  prove if was.stretch is not none { run.spread() returns _ and moved.spread() returns _ }
  prove if was.stretch is not none { moved.spread()?.1 == run.spread()?.1 }
  prove if was.stretch is not none { was.produced == now.produced }
}

// Measures several days, and goes through each of their runs only once, since one may be years
// long.
pub fn measure_days(field: Field, from: Size, count: Size) -> List<Measurement> {
  require from + count <= field.days.size
  claim result.size == count
  claim every offset, measured in result { measured == measure(field, from + offset) }
  claim every offset, measured in result { measured.balances(field.days[from + offset].shipped) }
  claim every later in 1..result.size {
    result[later].opening_level == result[later - 1].closing_level
  }

  // Wherever the tank was read, that's the level.
  claim every offset, measured in result {
    if field.days[from + offset].level is some(reading) { measured.closing_level == reading }
  }

  claim if count > 0 and (from == 0 or field.days[from - 1].level is not none) {
    result[0].opening_level == field.level_before(from)
  }

  var measured = List<Measurement>()
  while measured.size < count {
    invariant if 0 < measured.size < count {
      field.days[from + measured.size - 1].level == measured[measured.size - 1].closing_level
    }

    day = from + measured.size
    (first, last) = run_around(field.days, day)
    run = run_of(field, first, last).measure()
    measured.extend(run[day - first..min(last + 1, from + count) - first])
  }

  measured
}
