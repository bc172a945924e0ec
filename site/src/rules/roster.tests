import ./entry { enter }
import ./helpers { field_of, march, tested_well }

test "a well that's added after another was deleted takes its own entries" {
  var field = field_of([tested_well(1, "Ash", []), tested_well(2, "Birch", [])], [(600, 0)])
  remove_well(edit field, WellTag { id: 1, name: "Ash" })
  add_well(edit field, Details { name: "Cedar", first_day: march(1) })
  enter(edit field, :hours(field.wells[1].tag(), march(1)), "6")
  expect field.wells.map(well => (well.name, well.hours_open(march(1))))
    == [("Birch", 24), ("Cedar", 6)]
}

test "listed wells and their tests date from the field's first day" {
  var field = field_of([], [(600, 0), (700, 0)])
  add_listed_wells(edit field, "Ash, 1,170\n\nBirch")
  expect field.wells == [tested_well(1, "Ash", [(1, 1170)]), tested_well(2, "Birch", [])]
}

test "a well can be added to a field whose backup had the largest id" {
  var field = field_of([tested_well(Int.max_value(), "Ash", [])], [(600, 0)])
  add_well(edit field, Details { name: "Birch", first_day: march(1) })
  expect field.wells.map(well => well.name) == ["Ash", "Birch"]
}
