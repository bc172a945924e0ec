import ./helpers { field_of, march, tested_well }

const ash = WellTag { id: 7, name: "Ash" }

fn one_well() -> Field { field_of([tested_well(7, "Ash", [(1, 100)])], [(600, 0)]) }

test "a volume may have commas, but only between thousands" {
  expect read_volume(" 1,234.5 ") == 1234.5 and read_volume("1,000,000") == 1_000_000
  text = each("12,5", "0,125", "1234,567", ",123", "1.2,5", "-1", "1.234", "1000000.01", "oil", "")
  expect read_volume(text) is none
}

test "hours may be followed by the start of a cause" {
  expect read_hours("7.5") == (7.5, none)
  expect read_hours("18p") == (18, :pump) and read_hours("0 Workover") == (0, :workover)
  expect read_hours(each("24.01", "-1", "7,5", "7:30", "pump", "é")) fails Refusal.bad_hours
  expect read_hours("7 x") fails Refusal.bad_cause
}

test "each cause has its own first letter" {
  for cause in Cause.all { expect read_hours("0{cause.label[..1]}") == (0, cause) }
}

test "a spot gives back what was entered, as text that means the same" (
  volume: Volume,
  hours: Hours,
) {
  var field = one_well()
  (spot, number) = each(
    (Spot.level(march(1)), volume.text()),
    (Spot.shipped(march(1)), volume.text()),
    (Spot.test(ash, march(1)), volume.text()),
    (Spot.hours(ash, march(1)), hours.text()),
  )
  enter(edit field, spot, number)
  expect Barrels.read(text_at(field, spot)) == Barrels.read(number)
}

test "opening a cell and keeping what it shows changes nothing" {
  var well = tested_well(7, "Ash", [(1, 100.5), (3, 80)]).reviewed(march(3), false)
  well.set_hours(march(2), 7.25, cause: :pump)
  before = field_of([well], [(600, 10), (none, 0), (0, 1_000_000)])
  date = march(each(1, 2, 3))
  spot = each(Spot.level(date), Spot.shipped(date), Spot.hours(ash, date), Spot.test(ash, date))
  var field = copy before
  enter(edit field, spot, text_at(before, spot))
  expect field == before
}

test "a rejected test stays rejected until it's given another rate" {
  var field = one_well().reviewed(7, march(1), false)
  enter(edit field, :test(ash, march(1)), "100")
  expect field.wells[0].latest_test() is none
  enter(edit field, :test(ash, march(1)), "90")
  expect field.wells[0].latest_test()?.rate == 90
}

test "a day or a well that has gone takes no entry" {
  var field = one_well()
  expect enter(edit field, :level(march(2)), "5") fails Refusal.cell_gone
  expect enter(edit field, :hours(ash, march(2)), "5") fails Refusal.cell_gone
  other = each(WellTag { ..ash, id: 8 }, WellTag { ..ash, name: "Birch" })
  expect enter(edit field, :hours(other, march(1)), "5") fails Refusal.cell_gone
}
