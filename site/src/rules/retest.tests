import ./helpers { field_of, march, tested_well }
import ./units { Volume }
import ./well { Cause }

// The field's last day is March 21.
fn advice_for(take wells: List<Well>) -> List<(Text, Reason)> {
  field = field_of(wells, List.filled(21, (some(Volume(500)), Volume(0))))
  suggestions(field).map(it => (it.well.name, it.reason))
}

test "doubts come before age, and age is weighed by the oil at stake" {
  var worked_on = tested_well(4, "Worked on", [(1, 10)])
  worked_on.set_hours(march(9), 0, cause: :workover)
  advice = advice_for([
    tested_well(1, "Old and small", [(1, 40)]),
    tested_well(2, "Newer and large", [(11, 100)]),
    tested_well(3, "Spoiled", [(1, 10), (20, 11)]).reviewed(march(20), false),
    worked_on,
    tested_well(5, "Jumpy", [(1, 10), (21, 6)]),
    tested_well(6, "New", []),
  ])
  expect advice == [
    ("New", :untested),
    (
      "Jumpy",
      :jumped(DatedRate { date: march(1), rate: 10 }, DatedRate { date: march(21), rate: 6 }),
    ),
    ("Spoiled", :rejected(march(20))),
    ("Worked on", :worked_over(march(9))),
    ("Newer and large", :aging(10)),
    ("Old and small", :aging(20)),
  ]
}

test "a workover before the latest test is no reason to test again" {
  var well = tested_well(1, "Ash", [(20, 100)])
  well.set_hours(march(19), 0, cause: :workover)
  expect advice_for([well]).is_empty()
}

test "a well that's shut, retired or freshly tested isn't suggested" {
  var shut = tested_well(1, "Shut", [])
  shut.set_hours(march(21), 0)
  retired = Well { ..tested_well(2, "Retired", []), last_day: march(20) }
  fresh = tested_well(3, "Fresh", [(1, 100), (15, 130)])
  tested_since = tested_well(4, "Tested after the last day", [(1, 100), (25, 100)])
  expect advice_for([shut, retired, fresh, tested_since]).is_empty()
}

test "a test is old at a week, and has jumped once it moves by over 30% either way" {
  expect advice_for([tested_well(1, "Ash", [(14, 100)])]) == [("Ash", :aging(7))]
  advice = advice_for([
    tested_well(1, "Up by 30%", [(1, 100), (21, 130)]),
    tested_well(2, "Up by more", [(1, 100), (21, 130.01)]),
    tested_well(3, "Down by 30%", [(1, 100), (21, 70)]),
    tested_well(4, "Down by more", [(1, 100), (21, 69.99)]),
  ])
  expect advice.map(it => it.0) == ["Up by more", "Down by more"]
}

test "only a workover between the latest test and the last day calls for another" {
  (day, cause) = each((18, Cause.workover), (22, Cause.workover), (19, Cause.pump))
  var well = tested_well(1, "Ash", [(18, 100)])
  well.set_hours(march(day), 6, cause: cause)
  expect advice_for([well]).is_empty()
}

test "no oil rests yet on a test from after the last day" {
  field = field_of([tested_well(1, "Ash", [(1, 100), (9, 200)])], [(600, 0)])
  expect suggestions(field).map(it => it.at_stake) == [0]
}
