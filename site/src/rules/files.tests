import ./helpers { field_of, tested_well }
import ./sample { sample_field }

expect read_backup(write_backup(sample_field())) == sample_field()

test "a backup that breaks a rule is refused" {
  good = write_backup(
    field_of([tested_well(1, "Ash", [(1, 100)]), tested_well(2, "Birch", [])], [(600, 0)])
  )
  (part, damaged) = each(
    (`"id":2`, `"id":1`),
    (`"rate":100`, `"rate":-100`),
    (`{"level":600.00,"shipped":0.00}`, ""),
  )
  expect good.contains(part) and read_backup(good) is not none
  expect read_backup(good.replace(part, damaged)) is none
}
