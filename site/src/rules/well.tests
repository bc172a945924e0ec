import ./helpers { march, tested_well }

test "the test in force is the latest accepted one, in whatever order they were entered" {
  var well = tested_well(1, "Ash", [(20, 80), (5, 100), (10, 300)])
  expect well.test_in_force(march(4)) is none
  expect well.test_in_force(march(5))?.rate == 100
  expect well.test_in_force(march(19))?.rate == 300
  expect well.test_in_force(march(20))?.rate == 80

  well = well.reviewed(march(10), false)
  expect well.test_in_force(march(19)) == DatedRate { date: march(5), rate: 100 }
}

test "a well is closed outside its service, and that isn't downtime" {
  var well = Well { id: 1, name: "Ash", first_day: march(5), last_day: march(6) }
  well.set_hours(march(7), 12, cause: :pump)
  expect [4, 5, 6, 7].map(day => well.hours_open(march(day))) == [0, 24, 24, 0]
  expect well.cause_on(march(7)) is none
}

test "new hours keep the day's cause, until the well is open all day" {
  var well = tested_well(1, "Ash", [])
  well.set_hours(march(2), 12, cause: :pump)
  well.set_hours(march(2), 6)
  expect well.cause_on(march(2)) == :pump

  well.set_hours(march(2), 24)
  expect well.cause_on(march(2)) is none
  well.set_hours(march(2), 6)
  expect well.cause_on(march(2)) == :not_given
}
