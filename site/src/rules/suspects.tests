import ./helpers { field_of, march, tested_well }
import ./month { report_day }

fn suspects_in(field: Field) -> List<Suspect?> {
  List.filled_by(field.days.size, day => suspect_for(field, report_day(field, day)))
}

test "a misread level is blamed on both of its days" {
  field = field_of([tested_well(1, "Ash", [(1, 100)])], [(600, 0), (750, 0), (800, 0), (900, 0)])
  expect suspects_in(field) == [none, :tank_level(march(2)), :tank_level(march(2)), none]
}

test "a test that jumped is blamed only if the one before it fits better" {
  field = field_of(
    [tested_well(1, "Ash", [(1, 100), (2, 200)])],
    [(600, 0), (700, 0), (900, 0), (1200, 0)],
  )
  expect suspects_in(field) == [none, :test(1, "Ash", march(2)), none, none]
}
