// The field is open in two tabs, and one changes it while the other is in the middle of something.
import test_tabs { css, open_tab }
import ./controls { Control, begin, finish }
import ./fixtures { small_field }
import ./rules/field { Field }
import ./rules/helpers { march, mid_month_field }
import ./steps {
  add_earlier, add_well, begin_deleting, choose, column_texts, delete_well, enter_at, line_texts,
  miss_save, open_field, open_well_form, remove_from_sheet, replace_with_new_field, saved,
}

with test_tabs

test "agreeing to delete a well that has gone doesn't delete the one that was added since" {
  first = open_field(small_field())
  second = open_tab("/")
  begin_deleting(first, "Birch")
  delete_well(second, "Birch")
  add_well(second, "Cedar")
  first.click("Delete")
  expect column_texts(first, 1) == ["Ash", "Cedar"]
}

// Each way that another well can take one's place.
type Replacement = delete_and_add | undo_and_add | another_field

test "an open edit goes to the well that it was begun for, or to none" {
  set_time_limit(300s)
  replacement = each(Replacement.all)
  second = open_field(small_field())
  add_well(second, "Cedar")
  waiting = Control.all.filter(it => it.takes_well).map(control => (control, open_tab("/")))
  for (control, tab) in waiting { begin(tab, control, well: "Cedar") }
  match replacement {
    :delete_and_add => delete_well(second, "Cedar")
    :undo_and_add => second.click("Undo")
    :another_field => replace_with_new_field(second, "2026-03-04", wells: "North\nSouth")
  }

  add_well(second, "Dogwood")
  before = saved(second)
  for (control, tab) in waiting {
    finish(tab, control)
    expect saved(second) == before
  }
}

test "an entry keeps what another tab saved while this one was asleep" {
  tab = open_field(small_field())
  var newer = small_field()
  newer.days[0].shipped = 190
  miss_save(tab, newer)
  enter_at(tab, 1, 1, "360")
  expect line_texts(tab, 1)[..2] == ["190.00", "360.00"]
}

test "renaming the field keeps the opening level that another tab has just corrected" {
  first = open_field(small_field())
  second = open_tab("/")
  for tab in [first, second] { choose(tab, "Settings…") }
  second.type("Tank level at the start of Mar 1, 2026, bbl", "520")
  second.click("Save settings")
  first.type("Name", "North lease")
  first.click("Save settings")
  expect line_texts(first, 2)[0] == "280.00"
}

test "an opening level that was typed for the old first day is refused, but other settings aren't" {
  (first, second) = (open_field(small_field()), open_tab("/"))
  label = "Tank level at the start of Mar 1, 2026, bbl"
  choose(first, "Settings…")
  first.type(label, "520")
  first.type("Name", "North lease")
  add_earlier(second, "2026-02-27", "380")
  before = saved(second) else panic("a field was saved")
  first.click("Save settings")
  expect saved(second) == before and first.has_text(css("dialog"), "changed the sheet's first day")

  first.type(label, "500")
  first.click("Save settings")
  expect saved(second) == Field { ..before, name: "North lease" }
}

// Each input of the forms that change a record, and something new to type in it.
table Input     | is_for_well: Bool | label: Str                                    | text: Str {
  field_name    | false             | "Name"                                        | "North lease"
  opening_level | false             | "Tank level at the start of Mar 1, 2026, bbl" | "520"
  tolerance     | false             | "Flag a day that's scaled by more than, %"    | "20"
  first_day     | true              | "First day in service"                        | "2026-03-02"
  last_day      | true              | "Last day, if retired"                        | "2026-03-03"
}

test "forms that are open at once each save just what was changed in them" {
  set_time_limit(120s)
  direction = each(1, -1)
  inputs = Input.all.sorted_by(input => direction * Int(input))
  reader = open_field(small_field())
  waiting = inputs.map(input => (input, open_tab("/")))
  for (input, tab) in waiting {
    if input.is_for_well { open_well_form(tab, "Ash") } else { choose(tab, "Settings…") }
    tab.type(input.label, input.text)
  }

  for (input, tab) in waiting {
    tab.click(if input.is_for_well { "Save well" } else { "Save settings" })
  }

  var field = Field { ..small_field(), name: "North lease", opening_level: 520, tolerance: 20 }
  (field.wells[0].first_day, field.wells[0].last_day) = (march(2), march(3))
  expect saved(reader) == field
}

test "removing a day says so if another tab has changed the days" {
  tab = open_field(mid_month_field(last: 14))
  longer = mid_month_field(last: 15)
  miss_save(tab, longer)
  remove_from_sheet(tab, "Mar 14")
  expect tab.is_visible("Nothing was removed, since another tab has changed the days.")
  expect saved(tab) == longer and line_texts(tab, 1)[6..] == ["1,200.00"]
}
