import time { Date }
import ./calendar { add_days_through, remove_last_day }
import ./files { statement_csv }
import ./helpers { april, closed, march, month_end_field }
import ./roster { Details, add_well, change_well, remove_well }
import ./well { Test }

// The lines of the file for the month that a date is in, after its headings.
fn lines(field: Field, date: Date) -> List<Text> {
  statement_csv(statement_for(field, date.year_month())).lines()[1..].map(line => Text(line))
}

test "a closed statement stays as its draft was, whatever is changed or renamed" {
  var field = month_end_field()
  field.wells[1].set_hours(march(31), 12, cause: :pump)
  drafted = statement_for(field, march(1).year_month())
  expect lines(field, march(1)) == ["2026-03,A,48.00,0.00,233.33", "2026-03,B,36.00,50.00,166.67"]

  field = closed(field, march(1))
  field.name = "Renamed"
  field.days[0].shipped = 10
  change_well(edit field, field.wells[0].tag(), Details { name: "Ash", first_day: april(1) })
  expect statement_for(field, march(1).year_month()) == drafted
}

test "a month can't be closed until the tank is read on its last day or later" {
  var field = month_end_field(last_day: march(30))
  name = march(1).year_month()
  expect drafts_through(field, name) fails Refusal.not_read
  add_days_through(edit field, april(2))
  expect drafts_through(field, name) fails Refusal.not_read
  field.days[each(1, 2, 3)].level = 500
  expect drafts_through(field, name).map(it => it.month) == [name]
  expect drafts_through(field, april(1).year_month()) fails Refusal.not_read
}

test "earlier months close too, and only the latest can be reopened" {
  open = month_end_field(last_day: april(30))
  var field = closed(open, april(1))
  [first, second] = copy field.statements else panic("two months were closed")
  expect (first.barrels(), second.barrels()) == (400, 6000)
  expect reopen(edit field, first) fails Refusal.not_as_shown
  reopen(edit field, second)
  reopen(edit field, first)
  expect field == open
}

test "closing is refused if the statements aren't those that were shown" {
  var field = month_end_field(last_day: april(30))
  name = april(1).year_month()
  shown = drafts_through(field, name)
  match each("shipment", "well's name", "closed") {
    "shipment" => field.days[0].shipped = 210
    "well's name" => field.wells[0].name = "Ash"
    else => field = closed(field, march(1))
  }

  expect close_through(edit field, name, shown) fails Refusal.not_as_shown
}

test "a closed month keeps its days, and a closed statement its wells" {
  var field = closed(month_end_field(), march(1))
  remove_last_day(edit field)
  expect remove_last_day(edit field) fails Refusal.day_closed
  expect remove_well(edit field, field.wells[1].tag()) fails Refusal.on_statement("B")

  add_well(edit field, Details { name: "C", first_day: march(31) })
  remove_well(edit field, field.wells[2].tag())
  expect field == closed(month_end_field(last_day: march(31)), march(1))
}

fn adjustments(field: Field, date: Date) -> List<Text> {
  lines(field, date).filter(line => not line.starts_with("{date.year_month()}"))
}

fn may(day: Int) -> Date { Date.of(2026, 5, day) else panic("May has 31 days") }

test "a late test is adjusted on the next statement, until it's rejected" {
  var field = closed(month_end_field(), march(1))
  field.wells[1].set_test(march(31), Test { rate: 300 })
  expect lines(field, march(1)) == ["2026-03,A,48.00,0.00,200.00", "2026-03,B,48.00,0.00,200.00"]
  expect lines(field, april(1)) == [
    "2026-04,A,24.00,0.00,50.00",
    "2026-04,B,24.00,0.00,150.00",
    "2026-03,A,,,-50.00",
    "2026-03,B,,,50.00",
  ]
  expect lines(field.reviewed(2, march(31), false), april(1))
    == ["2026-04,A,24.00,0.00,100.00", "2026-04,B,24.00,0.00,100.00"]
}

test "an adjustment is booked once, and is itself adjusted if the test is then rejected" {
  var field = closed(month_end_field(last_day: may(1)), march(1))
  field.wells[1].set_test(march(31), Test { rate: 300 })
  expect adjustments(field, may(1)).is_empty()

  field = closed(field, april(1))
  expect lines(field, april(1)) == [
    "2026-04,A,720.00,0.00,1500.00",
    "2026-04,B,720.00,0.00,4500.00",
    "2026-03,A,,,-50.00",
    "2026-03,B,,,50.00",
  ]
  expect adjustments(field, may(1)).is_empty()

  field = field.reviewed(2, march(31), false)
  expect lines(field, may(1)) == [
    "2026-05,A,24.00,0.00,100.00",
    "2026-05,B,24.00,0.00,100.00",
    "2026-03,A,,,50.00",
    "2026-03,B,,,-50.00",
    "2026-04,A,,,1500.00",
    "2026-04,B,,,-1500.00",
  ]

  reopen(edit field, copy field.statements[1])
  expect lines(field, april(1))
    == ["2026-04,A,720.00,0.00,3000.00", "2026-04,B,720.00,0.00,3000.00"]
  expect adjustments(field, may(1)).is_empty()
}

test "when several months close at once, only the first books what's waiting" {
  var field = closed(month_end_field(last_day: may(31)), march(1))
  field.days[0].shipped = 210
  expect closed(field, may(1)).statements.map(it => it.adjusted_barrels()) == [0, 10, 0]
}

test "a well that's no longer in service in a closed month gives its barrels back" {
  var field = closed(month_end_field(), march(1))
  field.wells[0].first_day = april(1)
  expect adjustments(field, april(1)) == ["2026-03,A,,,-200.00", "2026-03,B,,,200.00"]
}

test "a well that's only on a closed statement as an adjustment can't be deleted either" {
  var field = closed(month_end_field(last_day: april(30)), march(1))
  add_well(edit field, Details { name: "C", first_day: march(31), last_day: march(31) })
  field.wells[2].set_test(march(31), Test { rate: 200 })
  field = closed(field, april(1))
  expect remove_well(edit field, field.wells[2].tag()) fails Refusal.on_statement("C")
}
