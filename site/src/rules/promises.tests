import ./entry { enter }
import ./helpers { field_of, march, tested_well }
import ./units { Hours, Volume }

test "rejecting a test changes the days up to the next test, and no others" {
  wells = [
    tested_well(1, "Ash", [(1, 100), (2, 300), (4, 100)]),
    tested_well(2, "Birch", [(1, 100)]),
  ]
  before = field_of(wells, [(500, 200), (500, 200), (500, 200), (500, 200)])
  after = before.reviewed(1, march(2), false)
  expect before.days_relying_on(before.wells[0], march(2)) == [march(2), march(3)]
  expect [0, 1, 2, 3].map(day => allocate(before, day).volumes[0]) == [100, 150, 150, 100]
  expect [0, 1, 2, 3].map(day => allocate(after, day).volumes[0]) == [100, 100, 100, 100]
  expect after.reviewed(1, march(2), true) == before
}

type DayOfMarch = Int where 1 <= it <= 4
type WellId = Int where 1 <= it <= 3

type Step =
  | level(DayOfMarch, Volume?)
  | ship(DayOfMarch, Volume)
  | open_for(WellId, DayOfMarch, Hours)
  | test(WellId, DayOfMarch, Volume)
  | review(WellId, DayOfMarch, Bool)

fn take_step(edit field: Field, step: Step) {
  match step {
    :level(day, level) => enter(edit field, :level(march(day)), level?.text() else "")
    :ship(day, barrels) => enter(edit field, :shipped(march(day)), barrels.text())
    :open_for(id, day, hours) => enter(edit field, :hours(id, march(day)), hours.text())
    :test(id, day, rate) => enter(edit field, :test(id, march(day)), rate.text())
    :review(id, day, is_accepted) => field = field.reviewed(id, march(day), is_accepted)
  }
}

// A plain model, which goes back to the steps for every figure and shares no code with the rules.
fn model_hours(steps: [Step], id: Int, day: Int) -> Int {
  var hundredths = 2400
  for step in steps {
    if step is :open_for(well, on, hours) and well == id and on == day { hundredths = hours.units }
  }

  hundredths
}

fn model_rate(steps: [Step], id: Int, day: Int) -> Int {
  if day == 0 { return 0 }
  var rate: Int? = none, is_accepted = true
  for step in steps {
    if step is :test(well, on, typed) and well == id and on == day and rate != typed.units {
      (rate, is_accepted) = (typed.units, true)
    }

    if step is :review(well, on, verdict) and well == id and on == day { is_accepted = verdict }
  }

  if is_accepted and rate is some(found) { found } else { model_rate(steps, id, day - 1) }
}

fn model_level(steps: [Step], day: Int) -> Int {
  if day == 0 { return 50_000 }
  var level: Int? = none
  for step in steps {
    if step is :level(on, typed) and on == day { level = typed?.units }
  }

  level else model_level(steps, day - 1)
}

fn model_produced(steps: [Step], day: Int) -> Int {
  var shipped = 0
  for step in steps {
    if step is :ship(on, barrels) and on == day { shipped = barrels.units }
  }

  shipped + model_level(steps, day) - model_level(steps, day - 1)
}

test "whatever is typed, each well's barrels match a plain model" (steps: List<Step>) {
  ids = [1, 2, 3]
  var field = field_of(ids.map(id => tested_well(id, "Well {id}", [])), [
    (none, 0), (none, 0), (none, 0), (none, 0),
  ])
  for step in steps { take_step(edit field, step) }

  for day in 1..=4 {
    found = allocate(field, day - 1)
    produced = model_produced(steps, day)
    estimates =
      ids.map(id => (model_rate(steps, id, day) * model_hours(steps, id, day) + 1200) / 2400)
    weights = if estimates.sum() > 0 {
      estimates
    } else {
      ids.map(id => model_hours(steps, id, day))
    }

    expect found.unallocated.units == if weights.sum() == 0 { produced } else { 0 }
    for place, weight in weights {
      exact = F64(produced) * F64(weight) / F64(max(weights.sum(), 1))
      expect (F64(found.volumes[place].units) - exact).abs() < 1.0
    }
  }
}
