import ./helpers { field_of, march, tested_well }
import ./month { report_day }

fn all_flags(field: Field) -> List<List<Flag>> {
  List.filled_by(field.days.size, day => report_day(field, day).flags)
}

test "a day is flagged only once it's past the tolerance" {
  var field = field_of(
    [tested_well(1, "Ash", [(1, 100)])],
    [(500, 110), (500, 110.01), (500, 90), (500, 89.99)],
  )
  expect all_flags(field) == [[], [:scaled_up], [], [:scaled_down]]
  field.tolerance = 11
  expect all_flags(field) == [[], [], [], []]
}

test "days that are spread are flagged by their shares, and not for the missed reading" {
  var field = field_of([tested_well(1, "Ash", [(1, 100)])], [(none, 0), (700, 0), (800, 0)])
  expect all_flags(field) == [[], [], []]
  field.days[0].shipped = 30
  expect all_flags(field) == [[:scaled_up], [:scaled_up], []]
}

test "a shut field is flagged only if it made or lost oil" {
  var field = field_of([tested_well(1, "Ash", [])], [(500, 0), (510, 0), (505, 0)])
  for day in 1..=3 { field.wells[0].set_hours(march(day), 0) }
  expect all_flags(field) == [[], [:no_open_well], [:no_open_well, :negative]]
}

test "an open well is flagged until it has a test" {
  field = field_of([tested_well(1, "Ash", [(2, 100)])], [(600, 0), (700, 0)])
  expect all_flags(field) == [[:untested, :by_hours], []]
}
