// Each control changes the record that it's about, and nothing else. These tests compare the whole
// saved field, so they'd see damage to a record that isn't on screen.
import random
import test_tabs { BrowserTab, css, open_tab, role }
import ./controls { Control, use_control }
import ./fixtures { small_field }
import ./layout { Layer }
import ./rules/field { Day, Field }
import ./rules/helpers { february, march }
import ./rules/refusal { Refusal }
import ./rules/well { Downtime, Test, Well }
import ./steps {
  add_well, begin_recording, cell, choose, column_texts, delete_well, enter_at, fail_to_save,
  load_field, miss_save, open_field, remove_from_sheet, rename_field, replace_with_backup,
  save_elsewhere, saved, store_text, stored_text,
}

with test_tabs

// These are places among the wells. On March's sheet, Ash is on line 5 and Birch on line 6.
const ash = 1
const birch = 2

// The small field after some use: no well's id, place and line agree, and little has its default.
fn used_field() -> Field {
  small = small_field()
  retired = Well {
    id: 2,
    name: "Retired",
    first_day: february(1),
    last_day: february(20),
    tests: Map.of([february(1)], date => (date, Test { rate: 40 })),
  }

  var wells: List<Well> = [
    retired,
    Well { ..small.wells[0], id: 7, first_day: february(10) },
    Well { ..small.wells[1], id: 1, last_day: march(20) },
  ]
  wells[ash].tests[march(2)] = Test { rate: 900, is_accepted: false, note: "Valve stuck" }
  Field { ..small, wells, tolerance: 25 }
}

fn open_part(name: Str) -> BrowserTab {
  tab = open_field(used_field())
  tab.click(role(:tab, name))
  tab
}

test "the sheet has the month's wells, and typing on it goes to the well of that line" {
  tab = open_part("Daily sheet")
  expect tab.texts(css(".well .name")) == ["Ash", "Birch"]
  enter_at(tab, 0, 1, "545")
  enter_at(tab, 1, 3, "610")
  enter_at(tab, 5, 0, "6 w")
  tab.click("Test rates")
  enter_at(tab, 6, 2, "210")

  var field = used_field()
  field.days[1].level = 545
  field.days[3].shipped = 610
  field.wells[ash].downtime[march(1)] = Downtime { hours_open: 6, cause: :workover }
  field.wells[birch].tests[march(3)] = Test { rate: 210 }
  expect saved(tab) == field
}

test "the side panel changes one day's hours or cause, and one test's verdict" {
  tab = open_part("Daily sheet")
  tab.click(cell(6, 1))
  tab.type("Hours", "9")
  tab.press("enter")
  tab.click(cell(5, 2))
  tab.type("Cause of downtime", "flowline")
  tab.click("Accept the test of Mar 2")
  expect tab.is_visible(
    "Accepted Ash's test of Mar 2. Only Mar 2 to Mar 3 had to be worked out again."
  )

  var field = used_field()
  field.wells[birch].downtime[march(2)].hours_open = 9
  field.wells[ash].downtime[march(3)].cause = :flowline
  field.wells[ash].tests[march(2)].is_accepted = true
  expect saved(tab) == field
}

test "recording, rejecting or deleting a test leaves the others" {
  tab = open_part("Tests")
  tab.click("Delete Ash's test of Mar 4, 2026")
  tab.click("Reject Birch's test of Mar 1, 2026")
  begin_recording(tab, "Birch", "150")
  tab.click("Save test")

  var field = used_field()
  _ = field.wells[ash].tests.swap_remove(march(4))
  field.wells[birch].tests[march(1)].is_accepted = false
  field.wells[birch].tests[march(4)] = Test { rate: 150 }
  expect saved(tab) == field
}

test "a renamed well keeps its dates, tests and downtime" {
  (name, place) = each(("Ash", ash), ("Birch", birch))
  tab = open_part("Wells")
  tab.click("Change {name}")
  tab.type("Name", "Cedar")
  tab.click("Save well")

  var field = used_field()
  field.wells[place].name = "Cedar"
  expect saved(tab) == field
}

test "deleting a well and adding another leaves the rest" {
  tab = open_part("Wells")
  delete_well(tab, "Retired")
  add_well(tab, "Cedar")

  var field = used_field()
  _ = field.wells.remove(0)
  field.wells.push(Well { id: 8, name: "Cedar", first_day: march(4) })
  expect saved(tab) == field
}

test "renaming the field keeps its other settings and its records" {
  tab = open_part("Daily sheet")
  rename_field(tab, "North lease")
  expect saved(tab) == Field { ..used_field(), name: "North lease" }
}

test "a day that's added and removed again leaves no trace" {
  tab = open_part("Daily sheet")
  tab.click("Add Mar 5")
  expect saved(tab) == Field { ..used_field(), days: used_field().days + [Day {}] }
  enter_at(tab, 5, 4, "0 p")
  remove_from_sheet(tab, "Mar 5")
  expect saved(tab) == used_field()
}

test "the tables put each figure beside its own well" {
  tab = open_part("Losses")
  expect column_texts(tab, 1) == ["Birch", "Ash", "Birch"]
  expect column_texts(tab, 5) == ["200.00", "100.00", "100.00"]
  tab.click(role(:tab, "Wells"))
  expect column_texts(tab, 1) == ["Retired", "Ash", "Birch"]
  expect column_texts(tab, 3) == ["0.00", "475.00", "575.00"]
  tab.click(role(:tab, "Tests"))
  expect column_texts(tab, 1) == ["Ash", "Ash", "Ash", "Birch", "Retired"]
  expect column_texts(tab, 6) == ["Mar 4", "", "Mar 1 to Mar 3", "Mar 1 to Mar 4", ""]
}

test "Undo goes back a hundred changes" {
  set_time_limit(120s)
  tab = open_part("Daily sheet")
  tab.click(cell(1, 0))
  for barrels in 1..=100 { tab.paste(css("#grid"), "{barrels}") }
  for _ in 1..=100 { tab.click("Undo") }
  expect saved(tab) == used_field() and tab.is_disabled("Undo")
}

const selecting_keys: List<Text> = ["shift+left", "shift+right", "shift+up", "shift+down"]
const opening_and_leaving_keys: List<Text> = ["enter", "shift+enter", "f2", "down", "escape"]

// One tab and a seed try far more keys a second than a test's parameters would.
test "no record changes unless something is typed" {
  set_time_limit(300s)
  tab = open_part("Daily sheet")
  var rng = random.new(1)
  for _ in 0..100 {
    tab.click(Layer.all[rng.below(Layer.all.size)].label)
    tab.click(cell(rng.below(8), rng.below(4)))
    for keys in [selecting_keys, opening_and_leaving_keys] {
      for _ in 0..3 { tab.press(keys[rng.below(keys.size)]) }
    }

    tab.click(role(:tab, "Daily sheet"))
    expect saved(tab) == used_field()
  }
}

// What another tab has made of the used field. Its wells have other places.
fn newer_field() -> Field {
  var field = used_field()
  _ = field.wells.remove(0)
  field.days[0].shipped = 190
  field
}

test "each control does the same to a field whose last save it missed" {
  set_time_limit(120s)
  control = each(Control.all.filter(it => it.is_edit))
  tab = open_field(newer_field())
  use_control(tab, control)
  expected = saved(tab)
  expect expected != newer_field()

  load_field(tab, used_field())
  miss_save(tab, newer_field())
  use_control(tab, control)
  expect saved(tab) == expected
}

test "each control is refused, and says why, if its tab missed the field's being replaced" {
  set_time_limit(300s)
  tab = open_field(used_field())
  replace_with_backup(tab, used_field())
  replaced = stored_text(tab) else panic("a field was saved")
  for control in Control.all.filter(it => it.is_edit) {
    load_field(tab, used_field())
    store_text(tab, replaced, is_heard: false)
    use_control(tab, control)
    expect stored_text(tab) == replaced
    expect tab.has_text(css("body"), "The field has been replaced")
  }
}

test "no control saves over what another tab saved after this one's save had failed" {
  set_time_limit(300s)
  is_heard = each(true, false)
  tab = open_field(used_field())
  for control in Control.all.filter(it => it.is_edit) {
    load_field(tab, used_field())
    fail_to_save(tab)
    save_elsewhere(tab, newer_field(), is_heard: is_heard)
    use_control(tab, control)
    expect (control, saved(tab)) == (control, newer_field())
    expect tab.has_text(css("body"), Refusal.overtaken.message())
  }
}

test "Undo and Redo leave a save that was missed" {
  tab = open_field(used_field())
  for barrels in ["1", "2"] { enter_at(tab, 1, 1, barrels) }
  tab.click("Undo")
  miss_save(tab, newer_field())
  tab.click(each("Undo", "Redo"))
  expect saved(tab) == newer_field() and tab.is_disabled("Undo") and tab.is_disabled("Redo")
}

test "Undo stops at a save that was missed" {
  tab = open_field(used_field())
  enter_at(tab, 1, 1, "1")
  miss_save(tab, newer_field())
  enter_at(tab, 1, 1, "2")
  tab.click("Undo")
  expect saved(tab) == newer_field() and tab.is_disabled("Undo")
}

test "removing a day leaves one whose adding was missed" {
  tab = open_field(used_field())
  longer = Field { ..used_field(), days: used_field().days + [Day { shipped: 90 }] }
  miss_save(tab, longer)
  remove_from_sheet(tab, "Mar 4")
  expect saved(tab) == longer
}

test "a tab that still shows the sample asks before it replaces someone's field" {
  tab = open_tab("/")
  miss_save(tab, used_field())
  choose(tab, "Load the sample")
  expect tab.is_visible("Replace Test field?") and saved(tab) == used_field()
}
