import ./helpers { field_of, march, tested_well }

fn ash_and_birch() -> List<Well> {
  [tested_well(1, "Ash", [(1, 100)]), tested_well(2, "Birch", [(1, 200)])]
}

test "production is shipments plus the tank's gain, and is shared by rate and hours" {
  var field = field_of(ash_and_birch(), [(480, 200)])
  field.wells[1].set_hours(march(1), 12)
  day = allocate(field, 0)
  expect day.produced == 180 and day.volumes == [90, 90] and day.factor() == 0.9
  expect day.wells.map(well => well.lost) == [0, 100]
}

test "the last hundredth isn't lost to rounding" {
  wells = [1, 2, 3].map(id => tested_well(id, "Well {id}", [(1, 30)]))
  expect allocate(field_of(wells, [(600, 0)]), 0).volumes == [33.34, 33.33, 33.33]
}

test "oil with no open well stays unallocated" {
  var field = field_of(ash_and_birch(), [(512, 0)])
  for edit well in field.wells { well.set_hours(march(1), 0) }
  day = allocate(field, 0)
  expect day.volumes == [0, 0] and day.unallocated == 12 and day.factor() is none
  expect allocate(field_of([], [(512, 0)]), 0).unallocated == 12
}

test "an untested well gets nothing, unless no open well has an estimate" {
  var field =
    field_of([tested_well(1, "Ash", [(2, 100)]), tested_well(2, "Birch", [])], [(590, 0), (680, 0)])
  field.wells[1].set_hours(march(1), 12)
  expect allocate(field, 0).volumes == [60, 30]
  expect allocate(field, 1).volumes == [90, 0]
}

test "a tank that fell by more than was shipped gives negative volumes, which still add up" {
  expect allocate(field_of(ash_and_birch(), [(460, 10)]), 0).volumes == [-10, -20]
}

test "a day that wasn't read shares its oil with the next reading's" {
  field = field_of(ash_and_birch(), [(600, 0), (none, 180), (700, 50)])
  expect [0, 1, 2].map(day => allocate(field, day).produced) == [100, 165, 165]
}

test "the largest volumes don't overflow" {
  wells = List.filled_by(200, id => tested_well(id, "Well {id}", [(1, 1_000_000)]))
  day = allocate(field_of(wells, [(0, 0), (1_000_000, 1_000_000)]), 1)
  expect day.volumes.all(volume => volume == 10_000) and day.factor() == 0.01
}

test "oil from an unread day goes to the well that was open on it" {
  wells = [tested_well(1, "Ash", [(1, 100)]), tested_well(2, "Birch", [(1, 100)])]
  var field = field_of(wells, [(none, 0), (700, 0)])
  field.wells[1].set_hours(march(1), 0)
  field.wells[0].set_hours(march(2), 0)
  expect [0, 1].map(day => allocate(field, day).volumes) == [[100, 0], [0, 100]]
}
