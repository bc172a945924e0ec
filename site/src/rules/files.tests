import ./helpers { field_of, march, tested_well }
import ./sample { sample_field }

expect read_backup(write_backup(sample_field())) == sample_field()

test "a backup that breaks a rule is refused" {
  good = write_backup(
    field_of([tested_well(1, "Ash", [(1, 100)]), tested_well(2, "Birch", [])], [(600, 0)])
  )
  (part, damaged) = each(
    (`"id":2`, `"id":1`),
    (`"rate":100`, `"rate":-100`),
    (`{"level":600.00,"shipped":0.00}`, ""),
  )
  expect good.contains(part) and read_backup(good) is not none
  expect read_backup(good.replace(part, damaged)) is none
}

test "a backup in the first format keeps every record" {
  backup = """
    \{"name":"Test field","first_day":"2026-03-01","opening_level":500.00,
     "days":[\{"level":600.00,"shipped":7.50}],"tolerance":25,"is_sample":true,
     "wells":[\{"id":9,"name":"Ash","first_day":"2026-03-01","last_day":"2026-03-20",
       "tests":\{"2026-03-01":\{"rate":100.00,"is_accepted":false,"note":""}},
       "downtime":\{"2026-03-01":\{"hours_open":6.00,"cause":"pump"}}}]}
    """
  var well = tested_well(1, "Ash", [(1, 100)]).reviewed(march(1), false)
  well.last_day = march(20)
  well.set_hours(march(1), 6, cause: :pump)
  expect read_backup(backup)
    == Field { ..field_of([well], [(600, 7.5)]), tolerance: 25, is_sample: true }
}
