// The field is open in two tabs, and one changes it while the other is asleep, or in the middle of
// something. unsaved.tests has what follows a failed save, and replacing.tests a replaced field.
import test_tabs { css, open_tab }
import ./controls { Control, begin, finish, use_control }
import ./fixtures { newer_field, small_field, used_field }
import ./rules/field { Day, Field }
import ./rules/helpers { march, mid_month_field }
import ./steps {
  add_earlier, add_well, begin_deleting, cell, choose, column_texts, delete_well, enter_at,
  line_texts, load_field, miss_save, open_field, open_well_form, remove_from_sheet,
  replace_with_new_field, saved, type_over,
}

with test_tabs

test "two tabs keep each other's entries, and Undo can't erase the other's" {
  first = open_field(small_field())
  second = open_tab("/")
  enter_at(first, 1, 0, "1")
  first.click(cell(1, 1))
  type_over(first, "2")
  enter_at(second, 1, 2, "3")
  expect first.is_disabled("Undo")
  first.press("enter")
  expect line_texts(second, 1) == ["1.00", "2.00", "3.00", "600.00", "606.00"]
}

test "a cell that was only opened doesn't put back what another tab has changed" {
  first = open_field(small_field())
  second = open_tab("/")
  first.double_click(cell(1, 0))
  enter_at(second, 1, 0, "190")
  first.click(cell(2, 0))
  expect line_texts(first, 1)[0] == "190.00"
}

test "hours aren't kept for a day that another tab removed while they were being typed" {
  first = open_field(small_field())
  second = open_tab("/")
  first.click(cell(5, 3))
  type_over(first, "6")
  remove_from_sheet(second, "Mar 4")
  first.click(cell(1, 0))
  first.click("Add Mar 4")
  expect line_texts(first, 5) == ["24", "24", "0", "0", "48"]
  expect first.has_text(css(".toast"), "That day or well isn't on the sheet any more.")
}

test "hours aren't kept for a well that another tab retired while they were being typed" {
  first = open_field(small_field())
  second = open_tab("/")
  first.click(cell(5, 3))
  type_over(first, "6")
  open_well_form(second, "Ash")
  second.type("Last day, if retired", "2026-03-02")
  second.click("Save well")
  first.click(cell(1, 0))
  expect first.is_disabled("Undo")
  expect first.has_text(css(".toast"), "“6” wasn't kept. That well isn't in service on that day.")
}

test "agreeing to delete a well that has gone doesn't delete the one that was added since" {
  first = open_field(small_field())
  second = open_tab("/")
  begin_deleting(first, "Birch")
  delete_well(second, "Birch")
  add_well(second, "Cedar")
  first.click("Delete")
  expect column_texts(first, 1) == ["Ash", "Cedar"]
}

// Each way that another well can take one's place.
type Replacement = delete_and_add | undo_and_add | another_field

test "an open edit goes to the well that it was begun for, or to none" {
  set_time_limit(300s)
  replacement = each(Replacement.all)
  second = open_field(small_field())
  add_well(second, "Cedar")
  waiting = Control.all.filter(it => it.takes_well).map(control => (control, open_tab("/")))
  for (control, tab) in waiting { begin(tab, control, well: "Cedar") }
  match replacement {
    :delete_and_add => delete_well(second, "Cedar")
    :undo_and_add => second.click("Undo")
    :another_field => replace_with_new_field(second, "2026-03-04", wells: "North\nSouth")
  }

  add_well(second, "Dogwood")
  before = saved(second)
  for (control, tab) in waiting {
    finish(tab, control)
    expect saved(second) == before
  }
}

test "renaming the field keeps the opening level that another tab has just corrected" {
  first = open_field(small_field())
  second = open_tab("/")
  for tab in [first, second] { choose(tab, "Settings…") }
  second.type("Tank level at the start of Mar 1, 2026, bbl", "520")
  second.click("Save settings")
  first.type("Name", "North lease")
  first.click("Save settings")
  expect line_texts(first, 2)[0] == "280.00"
}

test "an opening level that was typed for the old first day is refused, but other settings aren't" {
  (first, second) = (open_field(small_field()), open_tab("/"))
  label = "Tank level at the start of Mar 1, 2026, bbl"
  choose(first, "Settings…")
  first.type(label, "520")
  first.type("Name", "North lease")
  add_earlier(second, "2026-02-27", "380")
  before = saved(second) else panic("a field was saved")
  first.click("Save settings")
  expect saved(second) == before and first.has_text(css("dialog"), "changed the sheet's first day")

  first.type(label, "500")
  first.click("Save settings")
  expect saved(second) == Field { ..before, name: "North lease" }
}

// Each input of the forms that change a record, and something new to type in it.
table Input     | is_for_well: Bool | label: Str                                    | text: Str {
  field_name    | false             | "Name"                                        | "North lease"
  opening_level | false             | "Tank level at the start of Mar 1, 2026, bbl" | "520"
  tolerance     | false             | "Flag a day that's scaled by more than, %"    | "20"
  first_day     | true              | "First day in service"                        | "2026-03-02"
  last_day      | true              | "Last day, if retired"                        | "2026-03-03"
}

test "forms that are open at once each save just what was changed in them" {
  set_time_limit(120s)
  direction = each(1, -1)
  inputs = Input.all.sorted_by(input => direction * Int(input))
  reader = open_field(small_field())
  waiting = inputs.map(input => (input, open_tab("/")))
  for (input, tab) in waiting {
    if input.is_for_well { open_well_form(tab, "Ash") } else { choose(tab, "Settings…") }
    tab.type(input.label, input.text)
  }

  for (input, tab) in waiting {
    tab.click(if input.is_for_well { "Save well" } else { "Save settings" })
  }

  var field = Field { ..small_field(), name: "North lease", opening_level: 520, tolerance: 20 }
  (field.wells[0].first_day, field.wells[0].last_day) = (march(2), march(3))
  expect saved(reader) == field
}

test "an entry keeps what another tab saved while this one was asleep" {
  tab = open_field(small_field())
  var newer = small_field()
  newer.days[0].shipped = 190
  miss_save(tab, newer)
  enter_at(tab, 1, 1, "360")
  expect line_texts(tab, 1)[..2] == ["190.00", "360.00"]
}

test "each control does the same to a field whose last save it missed" {
  set_time_limit(120s)
  control = each(Control.all.filter(it => it.is_edit))
  tab = open_field(newer_field())
  use_control(tab, control)
  expected = saved(tab)
  expect expected != newer_field()

  load_field(tab, used_field())
  miss_save(tab, newer_field())
  use_control(tab, control)
  expect saved(tab) == expected
}

test "Undo and Redo leave a save that was missed" {
  tab = open_field(used_field())
  for barrels in ["1", "2"] { enter_at(tab, 1, 1, barrels) }
  tab.click("Undo")
  miss_save(tab, newer_field())
  tab.click(each("Undo", "Redo"))
  expect saved(tab) == newer_field() and tab.is_disabled("Undo") and tab.is_disabled("Redo")
}

test "Undo stops at a save that was missed" {
  tab = open_field(used_field())
  enter_at(tab, 1, 1, "1")
  miss_save(tab, newer_field())
  enter_at(tab, 1, 1, "2")
  tab.click("Undo")
  expect saved(tab) == newer_field() and tab.is_disabled("Undo")
}

test "removing a day leaves one whose adding was missed" {
  tab = open_field(used_field())
  longer = Field { ..used_field(), days: used_field().days + [Day { shipped: 90 }] }
  miss_save(tab, longer)
  remove_from_sheet(tab, "Mar 4")
  expect saved(tab) == longer
}

test "removing a day says so if another tab has changed the days" {
  tab = open_field(mid_month_field(last: 14))
  longer = mid_month_field(last: 15)
  miss_save(tab, longer)
  remove_from_sheet(tab, "Mar 14")
  expect tab.is_visible("Nothing was removed, since another tab has changed the days.")
  expect saved(tab) == longer and line_texts(tab, 1)[6..] == ["1,200.00"]
}

test "a tab that still shows the sample asks before it replaces someone's field" {
  tab = open_tab("/")
  miss_save(tab, used_field())
  choose(tab, "Load the sample")
  expect tab.is_visible("Replace Test field?") and saved(tab) == used_field()
}
