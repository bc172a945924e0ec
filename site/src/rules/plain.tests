// A plain model of the whole book, written from README.md. It calls none of the rules, so that one
// slip can't be in both. Barrels and hours are in hundredths.
import time { Date, YearMonth }
import ./flags { Flag }
import ./well { Cause }

pub data PlainDay { date: Date, level: Int? = none, shipped: Int = 0 }
pub data PlainTest { rate: Int, is_accepted: Bool }

// `down` has the hours open and the cause, for each day of less than 24 hours. No other well ever
// has the same `serial`.
pub data PlainWell {
  serial: Int,
  name: Text,
  first_day: Date,
  last_day: Date?,
  tests: Map<Date, PlainTest> = Map(),
  down: Map<Date, (Int, Cause)> = Map(),
}

// A row with no `serial` is for unallocated oil.
pub data PlainRow {
  month: YearMonth,
  serial: Int?,
  name: Text,
  hours: Int? = none,
  lost: Int? = none,
  barrels: Int,
}

// `closed` has the rows of each closed month's statement, in order.
pub data PlainBook {
  opening_level: Int,
  tolerance: Int,
  days: List<PlainDay>,
  wells: List<PlainWell> = [],
  closed: List<List<PlainRow>> = [],
}

pub fn PlainWell.serves(self, date: Date) -> Bool {
  if @last_day is some(last) and date > last { return false }
  date >= @first_day
}

pub fn PlainWell.hours(self, date: Date) -> Int {
  if not @serves(date) { return 0 }
  if @down.get(date) is some((hours, _)) { hours } else { 2400 }
}

pub fn PlainWell.cause(self, date: Date) -> Cause? {
  if @serves(date) and @down.get(date) is some((_, cause)) { cause } else { none }
}

pub fn PlainWell.tested_on(self, date: Date) -> Date? {
  if not @serves(date) { return none }
  @tests.keys().filter(on => on <= date and @tests[on].is_accepted).max()
}

pub fn PlainWell.rate(self, date: Date) -> Int {
  @tested_on(date).map(on => @tests[on].rate) else 0
}

pub fn PlainWell.estimate(self, date: Date) -> Int { (@rate(date) * @hours(date) + 1200) / 2400 }

pub fn PlainWell.lost(self, date: Date) -> Int { @rate(date) - @estimate(date) }

fn PlainBook.last_reading(self, before: Date) -> Int {
  @days.filter(day => day.date < before).filter_map(day => day.level).last() else @opening_level
}

fn PlainBook.hours(self, date: Date) -> Int { @wells.sum(well => well.hours(date)) }

// The days that this one's oil is spread among. It's empty if it isn't spread.
pub fn PlainBook.stretch(self, date: Date) -> List<PlainDay> {
  read_on = @days.filter(day => day.level is not none).map(day => day.date)
  last = read_on.first_where(on => on >= date) else return []
  before = read_on.last_where(on => on < date)
  days = @days.filter(day => day.date <= last and (before.map(on => on < day.date) else true))
  if days.size > 1 and days.any(day => @hours(day.date) > 0) { days } else { [] }
}

pub fn PlainBook.produced(self, day: PlainDay) -> Int {
  (stretch, opening) = (@stretch(day.date), @last_reading(day.date))
  last = stretch.last() else return day.shipped + (day.level else opening) - opening
  oil = stretch.sum(it => it.shipped) + (last.level else never) - opening
  whole = stretch.sum(it => @hours(it.date))
  exact = Map.of(stretch, it => (it.date, oil.abs() * @hours(it.date)))
  spare = oil.abs() - exact.values().sum(it => it / whole)
  in_line = exact.keys().sorted_by(on => (-(exact[on] % whole), on))
  share = exact[day.date] / whole + (if in_line[..spare].has(day.date) { 1 } else { 0 })
  if oil < 0 { -share } else { share }
}

pub fn PlainBook.opening(self, date: Date) -> Int {
  earlier = @stretch(date).filter(day => day.date < date)
  @last_reading(date) + earlier.sum(day => @produced(day) - day.shipped)
}

pub fn PlainBook.closing(self, day: PlainDay) -> Int {
  day.level else (@opening(day.date) + @produced(day) - day.shipped)
}

pub fn PlainBook.estimated(self, date: Date) -> Int { @wells.sum(well => well.estimate(date)) }

// What each well's share is in proportion to.
pub fn PlainBook.weights(self, date: Date) -> List<Int> {
  @wells.map(well => if @estimated(date) > 0 { well.estimate(date) } else { well.hours(date) })
}

pub fn PlainBook.unallocated(self, day: PlainDay) -> Int {
  if @wells.all(well => well.hours(day.date) == 0) { @produced(day) } else { 0 }
}

pub fn PlainBook.flags(self, day: PlainDay) -> List<Flag> {
  (date, produced, estimated) = (day.date, @produced(day), @estimated(day.date))
  (is_read, is_spread) = (day.level is not none, not @stretch(date).is_empty())
  follows_gap = @days.any(it => it.date.plus_days(1) == date and it.level is none)
  is_too_far = (is_read or is_spread)
    and estimated > 0
    and (produced - estimated).abs() * 100 > estimated * @tolerance
  reasons: List<(Flag, Bool)> = [
    (:not_read, not is_read and not is_spread),
    (:after_gap, is_read and follows_gap and not is_spread),
    (:no_open_well, @unallocated(day) != 0),
    (:negative, produced < 0),
    (:untested, @wells.any(well => well.hours(date) > 0 and well.tested_on(date) is none)),
    (:by_hours, estimated == 0 and produced != @unallocated(day)),
    (:scaled_up, is_too_far and produced > estimated),
    (:scaled_down, is_too_far and produced < estimated),
  ]
  reasons.filter(((_, holds)) => holds).map(((flag, _)) => flag)
}

pub fn PlainBook.add_day(edit self) {
  yesterday = @days[@days.size - 1].date
  today = yesterday.plus_days(1) else panic("the tests are far from the year 9999")
  @days.push(PlainDay { date: today })
  for edit well in @wells {
    if well.hours(yesterday) == 0 and well.cause(yesterday) is some(cause) {
      well.down[today] = (0, cause)
    }
  }
}

// Returns false if it's refused.
pub fn PlainBook.start_on(edit self, first: Date, level: Int) -> Bool {
  was_first = @days[0].date
  if @closed.size > 0 and first < was_first.with_day(1) { return false }
  while @days[0].date > first {
    date = @days[0].date.plus_days(-1) else panic("the tests are far from the year 0")
    reading = if @days[0].date == was_first { some(@opening_level) } else { none }
    @days.insert(0, PlainDay { date, level: reading })
  }

  @opening_level = level
  for edit well in @wells {
    if well.first_day == was_first { well.first_day = first }
  }

  true
}

pub fn PlainBook.remove_day(edit self) {
  if @days.size == 1 or @closed.size == @months().size { return }
  removed = @days.remove(@days.size - 1).date
  for edit well in @wells { well.down.retain((date, _) => date != removed) }
}

pub fn PlainBook.months(self) -> List<[PlainDay]> { @days.chunks_by(day => day.date.month) }

// Each month's barrels that aren't zero, by serial. They're taken from the sheet, since no rule
// says which well gets an odd hundredth.
pub type PlainSheet = List<Map<Int?, Int>>

pub fn PlainBook.booked(self, month: YearMonth, serial: Int?) -> Int {
  @closed.sum(
    rows => rows.filter(it => (it.month, it.serial) == (month, serial)).sum(it => it.barrels)
  )
}

pub fn PlainBook.waiting(self, sheet: PlainSheet, at: Size) -> List<PlainRow> {
  month = @months()[at][0].date.year_month()
  var owners = @wells.map(well => (some(well.serial), Text(well.name)))
  owners.push((none, "(Unallocated)"))
  rows = owners.map(((serial, name)) => PlainRow {
    month,
    serial,
    name,
    barrels: (sheet[at].get(serial) else 0) - @booked(month, serial),
  })

  rows.filter(row => row.barrels != 0)
}

pub fn PlainBook.statement(self, sheet: PlainSheet, at: Size) -> List<PlainRow> {
  if at < @closed.size { return @closed[at] }
  days = @months()[at]
  month = days[0].date.year_month()
  var rows = @wells.filter(well => days.any(day => well.serves(day.date))).map(well => PlainRow {
    month,
    serial: well.serial,
    name: well.name,
    hours: days.sum(day => well.hours(day.date)),
    lost: days.sum(day => well.lost(day.date)),
    barrels: sheet[at].get(well.serial) else 0,
  })

  if sheet[at].get(none) is some(barrels) {
    rows.push(PlainRow { month, serial: none, name: "(Unallocated)", barrels })
  }

  if at == @closed.size {
    for earlier in 0..at { rows.append(@waiting(sheet, earlier)) }
  }

  rows
}

// Returns false if it's refused. The months are closed one at a time.
pub fn PlainBook.close(edit self, sheet: PlainSheet, month: YearMonth) -> Bool {
  if not @days.any(day => day.level is not none and day.date >= month.last_day()) { return false }
  while @months().get(@closed.size) is some(days) and days[0].date <= month.last_day() {
    @closed.push(@statement(sheet, @closed.size))
  }

  true
}
