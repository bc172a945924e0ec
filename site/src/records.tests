// Each control changes the record that it's about, and nothing else. These tests compare the whole
// saved field, so they'd see damage to a record that isn't on screen.
import random
import test_tabs { BrowserTab, css, role }
import ./fixtures { used_field }
import ./layout { Layer }
import ./rules/field { Day, Field }
import ./rules/helpers { march }
import ./rules/well { Downtime, Test, Well }
import ./steps {
  add_well, begin_recording, cell, column_texts, delete_well, enter_at, open_field,
  remove_from_sheet, rename_field, saved,
}

with test_tabs

// Places among the used field's wells. On March's sheet, Ash is on line 5 and Birch on line 6.
const ash = 1
const birch = 2

fn open_part(name: Str) -> BrowserTab {
  tab = open_field(used_field())
  tab.click(role(:tab, name))
  tab
}

test "the sheet has the month's wells, and typing on it goes to the well of that line" {
  tab = open_part("Daily sheet")
  expect tab.texts(css(".well .name")) == ["Ash", "Birch"]
  enter_at(tab, 0, 1, "545")
  enter_at(tab, 1, 3, "610")
  enter_at(tab, 5, 0, "6 w")
  tab.click("Test rates")
  enter_at(tab, 6, 2, "210")

  var field = used_field()
  field.days[1].level = 545
  field.days[3].shipped = 610
  field.wells[ash].downtime[march(1)] = Downtime { hours_open: 6, cause: :workover }
  field.wells[birch].tests[march(3)] = Test { rate: 210 }
  expect saved(tab) == field
}

test "the side panel changes one day's hours or cause, and one test's verdict" {
  tab = open_part("Daily sheet")
  tab.click(cell(6, 1))
  tab.type("Hours", "9")
  tab.press("enter")
  tab.click(cell(5, 2))
  tab.type("Cause of downtime", "flowline")
  tab.click("Accept the test of Mar 2")
  expect tab.is_visible(
    "Accepted Ash's test of Mar 2. Only Mar 2 to Mar 3 had to be worked out again."
  )

  var field = used_field()
  field.wells[birch].downtime[march(2)].hours_open = 9
  field.wells[ash].downtime[march(3)].cause = :flowline
  field.wells[ash].tests[march(2)].is_accepted = true
  expect saved(tab) == field
}

test "recording, rejecting or deleting a test leaves the others" {
  tab = open_part("Tests")
  tab.click("Delete Ash's test of Mar 4, 2026")
  tab.click("Reject Birch's test of Mar 1, 2026")
  begin_recording(tab, "Birch", "150")
  tab.click("Save test")

  var field = used_field()
  _ = field.wells[ash].tests.swap_remove(march(4))
  field.wells[birch].tests[march(1)].is_accepted = false
  field.wells[birch].tests[march(4)] = Test { rate: 150 }
  expect saved(tab) == field
}

test "a renamed well keeps its dates, tests and downtime" {
  (name, place) = each(("Ash", ash), ("Birch", birch))
  tab = open_part("Wells")
  tab.click("Change {name}")
  tab.type("Name", "Cedar")
  tab.click("Save well")

  var field = used_field()
  field.wells[place].name = "Cedar"
  expect saved(tab) == field
}

test "deleting a well and adding another leaves the rest" {
  tab = open_part("Wells")
  delete_well(tab, "Retired")
  add_well(tab, "Cedar")

  var field = used_field()
  _ = field.wells.remove(0)
  field.wells.push(Well { id: 8, name: "Cedar", first_day: march(4) })
  expect saved(tab) == field
}

test "renaming the field keeps its other settings and its records" {
  tab = open_part("Daily sheet")
  rename_field(tab, "North lease")
  expect saved(tab) == Field { ..used_field(), name: "North lease" }
}

test "a day that's added and removed again leaves no trace" {
  tab = open_part("Daily sheet")
  tab.click("Add Mar 5")
  expect saved(tab) == Field { ..used_field(), days: used_field().days + [Day {}] }
  enter_at(tab, 5, 4, "0 p")
  remove_from_sheet(tab, "Mar 5")
  expect saved(tab) == used_field()
}

test "the tables put each figure beside its own well" {
  tab = open_part("Losses")
  expect column_texts(tab, 1) == ["Birch", "Ash", "Birch"]
  expect column_texts(tab, 5) == ["200.00", "100.00", "100.00"]
  tab.click(role(:tab, "Wells"))
  expect column_texts(tab, 1) == ["Retired", "Ash", "Birch"]
  expect column_texts(tab, 3) == ["0.00", "475.00", "575.00"]
  tab.click(role(:tab, "Tests"))
  expect column_texts(tab, 1) == ["Ash", "Ash", "Ash", "Birch", "Retired"]
  expect column_texts(tab, 6) == ["Mar 4", "", "Mar 1 to Mar 3", "Mar 1 to Mar 4", ""]
}

test "Undo goes back a hundred changes" {
  set_time_limit(120s)
  tab = open_part("Daily sheet")
  tab.click(cell(1, 0))
  for barrels in 1..=100 { tab.paste(css("#grid"), "{barrels}") }
  for _ in 1..=100 { tab.click("Undo") }
  expect saved(tab) == used_field() and tab.is_disabled("Undo")
}

const selecting_keys: List<Text> = ["shift+left", "shift+right", "shift+up", "shift+down"]
const opening_and_leaving_keys: List<Text> = ["enter", "shift+enter", "f2", "down", "escape"]

// One tab and a seed try far more keys a second than a test's parameters would.
test "no record changes unless something is typed" {
  set_time_limit(300s)
  tab = open_part("Daily sheet")
  var rng = random.new(1)
  for _ in 0..100 {
    tab.click(Layer.all[rng.below(Layer.all.size)].label)
    tab.click(cell(rng.below(8), rng.below(4)))
    for keys in [selecting_keys, opening_and_leaving_keys] {
      for _ in 0..3 { tab.press(keys[rng.below(keys.size)]) }
    }

    tab.click(role(:tab, "Daily sheet"))
    expect saved(tab) == used_field()
  }
}
