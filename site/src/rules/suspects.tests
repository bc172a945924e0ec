import ./helpers { field_of, march, tested_well }
import ./month { report_day }

const ash = WellTag { id: 1, name: "Ash" }

fn suspects_in(field: Field) -> List<Suspect?> {
  List.filled_by(field.days.size, day => suspect_for(field, report_day(field, day)))
}

test "a misread level is blamed on both of its days" {
  field = field_of([tested_well(1, "Ash", [(1, 100)])], [(600, 0), (750, 0), (800, 0), (900, 0)])
  expect suspects_in(field) == [none, :tank_level(march(2)), :tank_level(march(2)), none]
}

test "a test that jumped is blamed only if the one before it fits better" {
  field = field_of(
    [tested_well(1, "Ash", [(1, 100), (2, 200)])],
    [(600, 0), (700, 0), (900, 0), (1200, 0)],
  )
  expect suspects_in(field) == [none, :test(ash, march(2)), none, none]
}

test "a test that moved only a little isn't blamed" {
  field = field_of([tested_well(1, "Ash", [(1, 100), (2, 125)])], [(600, 0), (700, 0)])
  expect report_day(field, 1).flags == [:scaled_down] and suspects_in(field) == [none, none]
}

test "a test is judged by the hours of the flagged day" {
  var field =
    field_of([tested_well(1, "Ash", [(1, 100), (2, 200)])], [(600, 0), (800, 0), (825, 0)])
  field.wells[0].set_hours(march(3), 6)
  expect suspects_in(field) == [none, none, :test(ash, march(2))]
}

test "nothing is blamed for a day that has a missed reading's oil" {
  field = field_of([tested_well(1, "Ash", [(1, 200), (2, 100)])], [(none, 0), (900, 0)])
  expect report_day(field, 1).flags.has(:scaled_up) and suspects_in(field) == [none, none]
}

test "a good level isn't blamed because the next day has no reading yet" {
  field = field_of([tested_well(1, "Ash", [(1, 100)])], [(600, 0), (700, 100), (none, 0)])
  expect report_day(field, 1).flags == [:scaled_up] and suspects_in(field) == [none, none, none]
}

test "a good level isn't blamed because its day has a missed reading's oil" {
  field = field_of([tested_well(1, "Ash", [(1, 100)])], [(none, 0), (700, 0), (700, 0)])
  expect report_day(field, 2).flags == [:scaled_down] and suspects_in(field) == [none, none, none]
}
