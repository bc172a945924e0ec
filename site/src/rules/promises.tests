import ./helpers { field_of, march, tested_well }

test "rejecting a test changes the days up to the next test, and no others" {
  wells = [
    tested_well(1, "Ash", [(1, 100), (2, 300), (4, 100)]),
    tested_well(2, "Birch", [(1, 100)]),
  ]
  before = field_of(wells, [(500, 200), (500, 200), (500, 200), (500, 200)])
  after = before.reviewed(1, march(2), false)
  expect before.days_relying_on(before.wells[0], march(2)) == [march(2), march(3)]
  expect [0, 1, 2, 3].map(day => allocate(before, day).volumes[0]) == [100, 150, 150, 100]
  expect [0, 1, 2, 3].map(day => allocate(after, day).volumes[0]) == [100, 100, 100, 100]
  expect after.reviewed(1, march(2), true) == before
}
