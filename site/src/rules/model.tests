// Makes the same edits to a field and to the plain model, and compares every month of the two.
import csv
import time { Date, YearMonth }
import ./calendar { add_days_through, add_earlier_days, remove_last_day }
import ./changes { changed_months }
import ./entry { Spot, enter }
import ./field { Day, Field, Percent }
import ./files { month_csv, read_backup, statement_csv, write_backup }
import ./ledger { close_through, drafts_through, reopen, statement_for, waiting_for }
import ./losses { losses_by_cause, outages_in }
import ./month { DayReport, Month, report_month }
import ./plain { PlainBook, PlainDay, PlainRow, PlainSheet, PlainTest, PlainWell }
import ./roster { Details, add_well, change_well, remove_well }
import ./units { Barrels, Hours, Volume }
import ./well { Cause, WellTag }

// Each start is three days before a month begins, so the first five days cross a month's end.
table Start      | first_day: Str {
  short_february | "2027-02-26"
  leap_february  | "2028-02-27"
  new_year       | "2026-12-29"
  before_leap    | "2028-01-29"
}

// With so few names and days, the steps often meet. A day is counted from the first.
type Name = ash | birch | cedar | dogwood
type Offset = Int where -1 <= it <= 6

type MonthOffset = Int where 0 <= it <= 2

type Step =
  | level(Offset, Volume?)
  | read_last(Volume)
  | ship(Offset, Volume)
  | open_for(Name, Offset, Hours, Cause?)
  | shut_all(Offset, Cause)
  | test(Name, Offset, Volume?)
  | review(Name, Offset, Bool)
  | add_well(Name, first: Offset, last: Offset?)
  | change_well(Name, to: Name, first: Offset, last: Offset?)
  | remove_well(Name)
  | add_days(count: DayCount)
  | add_earlier(count: DayCount, Volume)
  | remove_day
  | tolerate(Percent)
  | close(MonthOffset)
  | reopen

table DayCount | days: Int {
  one          | 1
  two          | 2
  month        | 31
}

type Books { field: Field, plain: PlainBook, wells_added: Int = 0 }

fn Books.date(self, offset: Int) -> Date {
  @plain.days[0].date.plus_days(offset) else panic("the tests are far from the year 9999")
}

fn Books.place(self, name: Name) -> Size? {
  @plain.wells.find_where(well => well.name == name.name)
}

// The page finds a well's id from its line, as this does. No well has the id 0.
fn Books.id(self, name: Name) -> Int { @place(name).map(place => @field.wells[place].id) else 0 }

fn Books.tag(self, name: Name) -> WellTag { WellTag { id: @id(name), name: name.name } }

fn Books.day(self, offset: Int) -> Size? {
  if 0 <= offset < @plain.days.size { offset } else { none }
}

// Returns whether the field took the entry.
fn Books.enter(edit self, spot: Spot, text: Str) -> Bool {
  enter(edit @field, spot, text) catch _ { return false }
  true
}

fn Books.open_for(edit self, name: Name, offset: Int, hours: Hours, cause: Cause?) {
  date = @date(offset)
  is_serving = @place(name) is some(place) and @plain.wells[place].serves(date)
  was_kept = @enter(:hours(@tag(name), date), "{hours} {cause?.label else ""}")
  expect was_kept == (is_serving and @day(offset) is not none)
  if not was_kept { return }

  edit well = @plain.wells[@place(name) else never]
  well.down[date] = (hours.units, cause else well.cause(date) else :not_given)
  if hours == 24 { _ = well.down.swap_remove(date) }
}

fn Books.test(edit self, name: Name, date: Date, typed: Volume?) {
  expect @enter(:test(@tag(name), date), typed?.text() else "") == (@place(name) is not none)
  edit well = @plain.wells[@place(name) else return]
  match typed {
    some(rate) if well.tests.get(date)?.rate == rate.units => {}
    some(rate) => well.tests[date] = PlainTest { rate: rate.units, is_accepted: true }
    none => _ = well.tests.swap_remove(date)
  }
}

// Adds a well if there's no `from`, and otherwise changes that one.
fn Books.save_well(edit self, from: Name?, to: Name, first: Int, last: Int?) {
  (first_day, last_day) = (@date(first), last.map(offset => @date(offset)))
  details = Details { name: to.name, first_day, last_day }
  tag = from.map(name => @tag(name))
  var was_kept = true
  {
    if tag is some(known) {
      change_well(edit @field, known, details)
    } else {
      add_well(edit @field, details)
    }
  } catch _ {
    was_kept = false
  }

  is_name_free = from == to or @place(to) is none
  expect was_kept == (tag?.id != 0 and is_name_free and first <= (last else first))
  if not was_kept { return }

  if from is some(name) {
    edit well = @plain.wells[@place(name) else never]
    (well.name, well.first_day, well.last_day) = (to.name, first_day, last_day)
  } else {
    @wells_added += 1
    @plain.wells.push(PlainWell { serial: @wells_added, name: to.name, first_day, last_day })
  }
}

fn Books.sheet(self) -> PlainSheet {
  @plain.months().map(days => {
    var barrels = Map<Int?, Int>()
    for day in report_month(@field, days[0].date.year_month()).days {
      barrels.get_or_insert(none, 0) += day.allocation.unallocated.units
      for place, well in @plain.wells {
        barrels.get_or_insert(well.serial, 0) += day.allocation.volumes[place].units
      }
    }

    barrels.retain((_, total) => total != 0)
    barrels
  })
}

fn Books.close(edit self, offset: Int) {
  name = @date(0).year_month().plus_months(offset) else never
  var was_kept = true
  close_through(edit @field, name, drafts_through(@field, name)) catch _ { was_kept = false }
  expect was_kept == @plain.close(@sheet(), name)
}

fn Books.take_step(edit self, step: Step) {
  match step {
    :level(offset, level) => {
      expect @enter(:level(@date(offset)), level?.text() else "") == (@day(offset) is not none)
      @plain.days[@day(offset) else return].level = level?.units
    }
    :read_last(level) => {
      expect @enter(:level(@date(@plain.days.size - 1)), level.text())
      @plain.days[@plain.days.size - 1].level = level.units
    }
    :ship(offset, barrels) => {
      expect @enter(:shipped(@date(offset)), barrels.text()) == (@day(offset) is not none)
      @plain.days[@day(offset) else return].shipped = barrels.units
    }
    :open_for(name, offset, hours, cause) => @open_for(name, offset, hours, cause)
    :shut_all(offset, cause) => for name in Name.all { @open_for(name, offset, 0, cause) }
    :test(name, offset, rate) => @test(name, @date(offset), rate)
    :review(name, offset, is_accepted) => {
      date = @date(offset)
      @field = @field.reviewed(@id(name), date, is_accepted)
      edit well = @plain.wells[@place(name) else return]
      if edit well.tests.get(date) is some(test) { test.is_accepted = is_accepted }
    }
    :add_well(name, first, last) => @save_well(none, name, first, last)
    :change_well(name, to, first, last) => @save_well(name, to, first, last)
    :remove_well(name) => {
      tag = @tag(name)
      serial = @place(name).map(place => @plain.wells[place].serial)
      is_booked =
        serial is not none and @plain.closed.any(rows => rows.any(it => it.serial == serial))
      remove_well(edit @field, tag) catch _ { expect serial is none or is_booked }
      if not is_booked { @plain.wells.retain(well => well.name != name.name) }
    }
    :add_days(count) => {
      last = @date(@plain.days.size - 1 + count.days)
      add_days_through(edit @field, last)
      for _ in 0..count.days { @plain.add_day() }
    }
    :add_earlier(count, level) => {
      (was_first, first) = (@date(0), @date(-count.days))
      var was_kept = true
      add_earlier_days(edit @field, was_first, first, level) catch _ { was_kept = false }
      expect was_kept == @plain.start_on(first, level.units)
    }
    :remove_day => {
      remove_last_day(edit @field) catch _ { expect @plain.closed.size == @plain.months().size }
      @plain.remove_day()
    }
    :tolerate(percent) => (@field.tolerance, @plain.tolerance) = (percent, percent)
    :close(offset) => @close(offset)
    :reopen => if @plain.closed.pop() is not none {
      reopen(edit @field, copy @field.statements[@plain.closed.size])
    }
  }
}

fn empty_books(start: Start) -> Books {
  first_day = Date.parse(start.first_day) else panic("each start is a date")
  Books {
    field: Field { name: "Model", first_day, opening_level: 500, days: [Day {}], wells: [] },
    plain: PlainBook { opening_level: 50_000, tolerance: 10, days: [PlainDay { date: first_day }] },
  }
}

// Five days and three wells, with nothing typed for them.
const blank: List<Step> = [
  :add_days(:two), :add_days(:two), :add_well(:ash, 0, none), :add_well(:birch, 0, none),
  :add_well(:cedar, 0, none),
]

// The same, with ordinary records: days near their estimates, and an outage over the month's end.
const working: List<Step> = blank + [
  :test(:ash, -1, 100), :test(:birch, 0, 50), :test(:cedar, 1, 33.33), :test(:ash, 3, 120),
  :open_for(:birch, 1, 18, :pump), :open_for(:birch, 2, 0, :pump), :open_for(:birch, 3, 7, :pump),
  :open_for(:cedar, 4, 0, :storm), :level(0, 650), :level(1, 640), :ship(1, 180), :level(2, 600),
  :level(3, 770), :level(4, 930),
]

// The same, with the tank unread on both sides of the month's end.
const unread: List<Step> = working + [:level(1, none), :level(2, none), :level(3, none)]

// The first month is closed, and a correction of it has been booked on the second's statement.
const adjusted: List<Step> =
  unread + [:close(0), :test(:birch, 1, 80), :add_days(:month), :read_last(900), :close(1)]

table Records | steps: List<Step> {
  nothing     | blank
  all_read    | working
  with_gap    | unread
  one_closed  | working + [:close(0)]
  gap_closed  | unread + [:close(0)]
  two_closed  | adjusted
}

fn expect_same_day(plain: PlainBook, day: PlainDay, found: DayReport) {
  (date, produced, weights) = (day.date, plain.produced(day), plain.weights(day.date))
  allocation = found.allocation
  expect allocation.produced.units == produced
  expect allocation.unallocated.units == plain.unallocated(day)
  expect allocation.volumes.sum().units == produced - plain.unallocated(day)
  expect found.is_spread() == not plain.stretch(date).is_empty()
  expect found.measured.closing_level.units == plain.closing(day)
  expect found.flags == plain.flags(day)
  expect allocation.wells.map(it => (it.hours.units, it.cause, it.test?.date))
    == plain.wells.map(well => (well.hours(date), well.cause(date), well.tested_on(date)))
  expect allocation.wells.map(it => (it.estimate.units, it.lost.units))
    == plain.wells.map(well => (well.estimate(date), well.lost(date)))

  // Which well gets an odd hundredth isn't a rule, so each share is checked to within one.
  whole = max(weights.sum(), 1)
  for place, weight in weights {
    expect (allocation.volumes[place].units * whole - produced * weight).abs() < whole
  }
}

fn expect_same_totals(plain: PlainBook, days: [PlainDay], month: Month) {
  expect month.wells.map(place => plain.wells[place].name)
    == plain.wells.filter(well => days.any(day => well.serves(day.date))).map(well => well.name)
  expect month.opening_level().units == plain.opening(days[0].date)
  expect month.closing_level().units == plain.closing(days[days.size - 1])
  expect month.is_opening_worked_out()
    == plain.stretch(days[0].date).any(day => day.date < days[0].date)
  expect month.is_closing_worked_out()
    == plain.stretch(days[days.size - 1].date).any(day => day.date > days[days.size - 1].date)
  expect month.shipped().units == days.sum(day => day.shipped)
  expect month.flagged_days() == days.filter(day => plain.flags(day).size > 0).map(day => day.date)

  produced = days.sum(day => plain.produced(day))
  unallocated = days.sum(day => plain.unallocated(day))
  expect (month.produced().units, month.unallocated().units) == (produced, unallocated)
  expect month.allocated().units == produced - unallocated
  expect month.wells.sum(place => month.allocated_to(place)).units == produced - unallocated

  // The factor is in thousandths, and leaves out the days that had nothing to scale.
  estimated = days.sum(day => plain.estimated(day.date))
  scaled = days.filter(day => plain.estimated(day.date) > 0).sum(day => plain.produced(day))
  expect month.estimated().units == estimated and (month.factor() is none) == (estimated == 0)
  expect ((month.factor()?.units else 0) * estimated - scaled * 1000).abs() * 2 <= estimated
}

fn expect_same_losses(plain: PlainBook, dates: [Date], month: Month) {
  // Each outage is a well's place, a cause, its first and last days, its barrels and its hours.
  var outages = List<(Size, Cause, Date, Date, Int, Int)>()
  for place, well in plain.wells {
    for run in dates.chunks_by(on => well.cause(on)) {
      cause = well.cause(run[0]) else continue
      (barrels, hours) = (run.sum(on => well.lost(on)), run.sum(on => 2400 - well.hours(on)))
      outages.push((place, cause, run[0], run[run.size - 1], barrels, hours))
    }
  }

  expect outages == outages_in(month).map(it => {
    (it.well, it.loss.cause, it.first_day, it.last_day, it.loss.barrels.units, it.loss.hours.units)
  })

  expect month.lost().units == outages.sum(it => it.4)

  losses = losses_by_cause(month.well_days())
  expect losses == losses.sorted_by(loss => (-loss.barrels, -loss.hours))
  for cause in Cause.all {
    own = outages.filter(it => it.1 == cause)
    found = losses.filter(it => it.cause == cause).map(it => (it.barrels.units, it.hours.units))
    expect found == if own.is_empty() { [] } else { [(own.sum(it => it.4), own.sum(it => it.5))] }
  }
}

fn figure(hundredths: Int) -> Text { Barrels.units(hundredths).text() }

// The wells' barrels are the month's own, which have been checked by now.
fn expect_same_report(plain: PlainBook, days: [PlainDay], month: Month, report: Str) {
  var rows = List<List<Text>>()
  for at, day in days {
    date = day.date
    marks: List<Text> = if plain.stretch(date).is_empty() { [] } else { ["Spread"] }
    flags = (marks + plain.flags(day).map(flag => Text(flag.label))).join("; ")
    for place, well in plain.wells {
      if not well.serves(date) { continue }
      tested_on = well.tested_on(date)
      rows.push([
        "{date}",
        well.name,
        figure(well.hours(date)),
        well.cause(date)?.label else "",
        tested_on.map(on => "{on}") else "",
        if tested_on is none { "" } else { figure(well.rate(date)) },
        figure(well.estimate(date)),
        month.days[at].allocation.volumes[place].text(),
        figure(well.lost(date)),
        flags,
      ])
    }

    left = plain.unallocated(day)
    if left != 0 {
      rows.push(["{date}", "(Unallocated)", "", "", "", "", "", figure(left), "", flags])
    }
  }

  expect csv.rows(report, ',')[1..] == rows
}

fn cells(row: PlainRow) -> List<Text> {
  (hours, lost) = (row.hours.map(figure) else "", row.lost.map(figure) else "")
  ["{row.month}", row.name, hours, lost, figure(row.barrels)]
}

fn expect_same_statements(books: Books) {
  (field, plain, sheet) = (books.field, books.plain, books.sheet())
  for at, days in plain.months() {
    name = days[0].date.year_month()
    (statement, rows) = (statement_for(field, name), plain.statement(sheet, at))
    expect field.is_closed(name) == (at < plain.closed.size)
    expect csv.rows(statement_csv(statement), ',')[1..] == rows.map(cells)

    (own, both) =
      (rows.filter(it => it.month == name).sum(it => it.barrels), rows.sum(it => it.barrels))
    expect [statement.own_barrels(), statement.adjusted_barrels(), statement.barrels()].map(
      it => it.units
    ) == [own, both - own, both]
    if at < plain.closed.size {
      expect waiting_for(field, report_month(field, name)).map(it => (it.name, it.barrels.units))
        == plain.waiting(sheet, at).map(it => (it.name, it.barrels))
    }
  }

  // However it got there, all the statements together have just the oil that was produced.
  if plain.closed.size < plain.months().size {
    expect plain.months()
        .sum(days => statement_for(field, days[0].date.year_month()).barrels()).units
      == plain.days.sum(day => plain.produced(day))
  }
}

fn expect_same_books(books: Books) {
  Books { field, plain, .. } = books
  expect_same_statements(books)
  expect field.wells.map(well => well.name) == plain.wells.map(well => well.name)
  expect field.days.size == plain.days.size and read_backup(write_backup(field)) == field
  for days in plain.days.chunks_by(day => day.date.month) {
    name = YearMonth { year: days[0].date.year, month: days[0].date.month }
    month = report_month(field, name)
    dates = days.map(day => day.date)
    expect month.name == name and month.days.map(day => day.date()) == dates
    for at, day in days { expect_same_day(plain, day, month.days[at]) }
    expect_same_totals(plain, days, month)
    expect_same_losses(plain, dates, month)
    expect_same_report(plain, days, month, month_csv(field, name))
  }
}

test "whatever is edited, every month matches a plain model" (
  start: Start,
  records: Records,
  steps: List<Step>,
) {
  set_time_limit(120s)
  var books = empty_books(start)
  for step in records.steps { books.take_step(step) }
  for at, step in steps {
    // A long list adds many months, which are too slow to compare at every step.
    if at >= 10 {
      books.take_step(step)
      continue
    }

    expect_same_books(books)
    (before, sheet_before) = (copy books.field, books.sheet())
    books.take_step(step)
    (months, sheet) = (books.plain.months(), books.sheet())
    changed =
      List.filled_by(books.plain.closed.size, it => it).filter(it => sheet[it] != sheet_before[it])
    expect changed_months(before, books.field) == changed.map(it => months[it][0].date.year_month())
  }

  expect_same_books(books)
}
