// Nothing that was begun before the field was replaced may reach the field that replaced it.
import test_tabs { BrowserTab, css, open_tab }
import ./controls { Control, begin, finish, use_control }
import ./fixtures { small_field, used_field }
import ./steps {
  all_stored, cell, choose, enter_at, line_texts, load_field, open_field, rename_field,
  replace_with_backup, replace_with_new_field, saved, set_text_aside, store_text, stored_text,
  type_over,
}

with test_tabs

const why = "The field has been replaced"

test "a shipment is refused if another tab has started a new field, and kept after a renaming" {
  is_replaced = each(true, false)
  (first, second) = (open_field(small_field()), open_tab("/"))
  first.click(cell(1, 3))
  type_over(first, "777")
  if is_replaced {
    replace_with_new_field(second, "2026-03-04")
  } else {
    rename_field(second, "North lease")
  }

  first.press("enter")
  expect line_texts(second, 1).last() == if is_replaced { "0.00" } else { "1,307.00" }
  expect first.has_text(css("#sheet-status"), why) == is_replaced
}

// The backup has just the same records as the field, so only its identity differs.
test "whatever was begun is refused after a replacement, and says why, but not after an edit" {
  set_time_limit(120s)
  control = each(Control.all.filter(it => it.can_wait))
  (tab, other) = (open_field(small_field()), open_tab("/"))
  set_text_aside(other, "[1, 2")
  for is_replaced in [true, false] {
    tab.reload()
    begin(tab, control)
    if is_replaced {
      replace_with_backup(other, small_field())
    } else {
      enter_at(other, 0, 0, "610")
    }

    before = all_stored(other)
    finish(tab, control)
    expect (all_stored(other) == before) == is_replaced
    expect tab.has_text(css("body"), why) == is_replaced
  }
}

test "each control is refused, and says why, if its tab missed the field's being replaced" {
  set_time_limit(300s)
  tab = open_field(used_field())
  replace_with_backup(tab, used_field())
  replaced = stored_text(tab) else panic("a field was saved")
  for control in Control.all.filter(it => it.is_edit) {
    load_field(tab, used_field())
    store_text(tab, replaced, is_heard: false)
    use_control(tab, control)
    expect stored_text(tab) == replaced
    expect tab.has_text(css("body"), "The field has been replaced")
  }
}

// What another tab does, and whether that replaces the field. Each follows from the one above.
table Step             | is_replacement: Bool {
  rename               | false
  undo_rename          | false
  redo_rename          | false
  open_backup          | true
  open_the_same_again  | true
  start_new_field      | true
  undo_new_field       | true
  undo_backup          | true
  undo_earlier_rename  | false
  redo_earlier_rename  | false
  redo_backup          | true
  undo_and_redo_backup | true
  load_sample          | true
}

fn take_step(tab: BrowserTab, step: Step) {
  match step {
    :rename => rename_field(tab, "North lease")
    :open_backup | :open_the_same_again => replace_with_backup(tab, small_field())
    :start_new_field => replace_with_new_field(tab, "2026-03-04")
    :undo_rename | :undo_new_field | :undo_backup | :undo_earlier_rename => tab.click("Undo")
    :redo_rename | :redo_earlier_rename | :redo_backup => tab.click("Redo")
    :undo_and_redo_backup => for button in ["Undo", "Redo"] { tab.click(button) }
    :load_sample => {
      choose(tab, "Load the sample")
      tab.click("Replace")
    }
  }
}

// The form is saved as it was shown, since a change would end the other tab's history.
test "a new field, a backup, the sample, and their Undo and Redo are the only replacements" {
  set_time_limit(120s)
  (tab, other) = (open_field(small_field()), open_tab("/"))
  for step in Step.all {
    choose(tab, "Settings…")
    take_step(other, step)
    tab.click("Save settings")
    expect (step, tab.has_text(css("body"), why)) == (step, step.is_replacement)
    if step.is_replacement { tab.click("Cancel") }
  }
}

test "an entry in the side panel isn't dropped silently when its day goes with the field" {
  (tab, other) = (open_field(small_field()), open_tab("/"))
  tab.click(cell(5, 0))
  tab.type("Hours", "6")
  replace_with_new_field(other, "2026-03-04")
  expect tab.has_text(css("body"), why) and saved(tab)?.wells.size == 0
}
