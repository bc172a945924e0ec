// Nothing that was begun before the field was replaced may reach the field that replaced it.
import json
import test_tabs { BrowserTab, css, open_tab, role }
import ./fixtures { falling_field, small_field }
import ./rules/refusal { Refusal }
import ./steps {
  begin_adding_earlier, cell, choose, drop_backup, enter_at, fail_to_save, fill_in_new_field,
  line_texts, open_field, rename_field, replace_with_backup, replace_with_new_field, save_elsewhere,
  saved, set_text_aside, type_over,
}

with test_tabs

const why = "The field has been replaced"

test "a shipment is refused if another tab has started a new field, and kept after a renaming" {
  is_replaced = each(true, false)
  (first, second) = (open_field(small_field()), open_tab("/"))
  first.click(cell(1, 3))
  type_over(first, "777")
  if is_replaced {
    replace_with_new_field(second, "2026-03-04")
  } else {
    rename_field(second, "North lease")
  }

  first.press("enter")
  expect line_texts(second, 1).last() == if is_replaced { "0.00" } else { "1,307.00" }
  expect first.has_text(css("#sheet-status"), why) == is_replaced
}

// Each entry, form and confirmation that can be left open.
type Begun =
  | cell_entry
  | panel_entry
  | test_form
  | settings
  | earlier_days
  | new_well
  | well_form
  | deletion
  | discarding
  | new_field
  | backup
  | sample

fn begin(tab: BrowserTab, kind: Begun) {
  match kind {
    :cell_entry => {
      tab.click(cell(1, 0))
      type_over(tab, "777")
    }
    :panel_entry => tab.type("Shipped, bbl", "777")
    :test_form => {
      tab.click("Record a test of Ash")
      tab.type("Barrels a day", "777")
    }
    :settings => {
      choose(tab, "Settings…")
      tab.type("Name", "North lease")
    }
    :earlier_days => begin_adding_earlier(tab)
    :new_well | :well_form => {
      tab.click(role(:tab, "Wells"))
      tab.click(if kind == :new_well { "Add a well" } else { "Change Ash" })
      tab.type("Name", kind.name)
    }
    :deletion => {
      tab.click(role(:tab, "Wells"))
      tab.click("Change Birch")
      tab.click("Delete well")
    }
    :discarding => tab.click("Discard its text")
    :new_field => {
      choose(tab, "Start a new field…")
      fill_in_new_field(tab, "2026-03-04", "0", "")
    }
    :backup => choose(tab, "Open a backup…")
    :sample => choose(tab, "Load the sample")
  }
}

fn finish(tab: BrowserTab, kind: Begun) {
  match kind {
    :cell_entry | :panel_entry => tab.press("enter")
    :test_form => tab.click("Save test")
    :settings => tab.click("Save settings")
    :earlier_days => tab.click("Add the days")
    :new_well | :well_form => tab.click("Save well")
    :deletion => tab.click("Delete")
    :discarding => tab.click("Discard")
    :new_field => tab.click("Start the field")
    :backup => drop_backup(tab, json.encode(small_field()).bytes)
    :sample => {}
  }

  if tab.is_visible("Replace") { tab.click("Replace") }
}

fn stored(tab: BrowserTab) -> List<Text?> {
  tab.stored_keys(:unsent).map(key => tab.stored(:unsent, key))
}

// The backup has just the same records as the field, so only its identity differs.
test "whatever was begun is refused after a replacement, and says why, but not after an edit" {
  set_time_limit(120s)
  kind = each(Begun.all)
  (tab, other) = (open_field(small_field()), open_tab("/"))
  set_text_aside(other, "[1, 2")
  for is_replaced in [true, false] {
    tab.reload()
    begin(tab, kind)
    if is_replaced {
      replace_with_backup(other, small_field())
    } else {
      enter_at(other, 0, 0, "610")
    }

    before = stored(other)
    finish(tab, kind)
    expect (stored(other) == before) == is_replaced
    expect tab.has_text(css("body"), why) == is_replaced
  }
}

test "whatever was begun after a failed save leaves what another tab then saves" {
  set_time_limit(120s)
  kind = each(Begun.all)
  tab = open_field(small_field())
  set_text_aside(tab, "[1, 2")
  fail_to_save(tab)
  begin(tab, kind)
  save_elsewhere(tab, falling_field())
  before = stored(tab)
  finish(tab, kind)
  expect stored(tab) == before and tab.has_text(css("body"), Refusal.overtaken.message())
}

// What another tab does, and whether that replaces the field. Each follows from the one above.
table Step             | is_replacement: Bool {
  rename               | false
  undo_rename          | false
  redo_rename          | false
  open_backup          | true
  open_the_same_again  | true
  start_new_field      | true
  undo_new_field       | true
  undo_backup          | true
  undo_earlier_rename  | false
  redo_earlier_rename  | false
  redo_backup          | true
  undo_and_redo_backup | true
  load_sample          | true
}

fn take_step(tab: BrowserTab, step: Step) {
  match step {
    :rename => rename_field(tab, "North lease")
    :open_backup | :open_the_same_again => replace_with_backup(tab, small_field())
    :start_new_field => replace_with_new_field(tab, "2026-03-04")
    :undo_rename | :undo_new_field | :undo_backup | :undo_earlier_rename => tab.click("Undo")
    :redo_rename | :redo_earlier_rename | :redo_backup => tab.click("Redo")
    :undo_and_redo_backup => for button in ["Undo", "Redo"] { tab.click(button) }
    :load_sample => {
      choose(tab, "Load the sample")
      tab.click("Replace")
    }
  }
}

// The form is saved as it was shown, since a change would end the other tab's history.
test "a new field, a backup, the sample, and their Undo and Redo are the only replacements" {
  set_time_limit(120s)
  (tab, other) = (open_field(small_field()), open_tab("/"))
  for step in Step.all {
    choose(tab, "Settings…")
    take_step(other, step)
    tab.click("Save settings")
    expect (step, tab.has_text(css("body"), why)) == (step, step.is_replacement)
    if step.is_replacement { tab.click("Cancel") }
  }
}

test "an entry in the side panel isn't dropped silently when its day goes with the field" {
  (tab, other) = (open_field(small_field()), open_tab("/"))
  tab.click(cell(5, 0))
  tab.type("Hours", "6")
  replace_with_new_field(other, "2026-03-04")
  expect tab.has_text(css("body"), why) and saved(tab)?.wells.size == 0
}
