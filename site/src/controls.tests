// The page's entries, forms and buttons, and how a test uses each. The tests of two tabs, failed
// saves and replacements all go through these, so a new form is added only here.
import json
import test_tabs { BrowserTab, css, role }
import ./fixtures { small_field }
import ./steps {
  begin_adding_earlier, begin_adding_well, begin_deleting, begin_recording, cell, choose,
  drop_backup, fill_in_new_field, open_well_form, type_over,
}

// One that `can_wait` may be begun and left open. One that `is_edit` changes the field that's on
// screen, while the others look for a newer field as they open, or change no record. One that
// `takes_well` is for whichever well `begin` is given, and any other that needs a well uses Ash.
pub table Control     | can_wait: Bool | is_edit: Bool | takes_well: Bool {
  shipment            | true           | true          | false
  hours               | true           | true          | true
  hours_left_by_click | true           | true          | true
  rate_left_by_click  | true           | true          | true
  pasting             | false          | true          | false
  side_panel          | true           | true          | false
  cause               | false          | true          | false
  verdict             | false          | true          | false
  new_day             | false          | true          | false
  earlier_days        | true           | false         | false
  settings            | true           | true          | false
  suggested_test      | true           | true          | false
  new_test            | true           | true          | true
  test_deletion       | false          | true          | false
  new_well            | true           | true          | false
  well_name           | true           | true          | true
  well_dates          | true           | true          | true
  well_deletion       | true           | true          | true
  discarding          | true           | false         | false
  new_field           | true           | false         | false
  backup              | true           | false         | false
  sample              | true           | false         | false
}

fn cell_of(tab: BrowserTab, well: Str, column: Int) -> Text {
  cell(tab.texts(css("#grid tbody .name")).find(well) else panic("the well has a line"), column)
}

// Does all but the step that saves. The tab has to show the sheet of a field like the small one.
pub fn begin(tab: BrowserTab, control: Control, well: Str = "Ash") {
  match control {
    :shipment => {
      tab.click(cell(1, 0))
      type_over(tab, "777")
    }
    :hours | :hours_left_by_click | :rate_left_by_click => {
      if control == :hours_left_by_click { tab.click("Hours open") }
      if control == :rate_left_by_click { tab.click("Test rates") }
      tab.click(cell_of(tab, well, 3))
      type_over(tab, "6")
    }
    :pasting => tab.click(cell(1, 1))
    :side_panel => {
      tab.click(cell(1, 1))
      tab.type("Shipped, bbl", "7")
    }
    :cause | :verdict => tab.click(cell_of(tab, "Ash", 2))
    :new_day => {}
    :earlier_days => begin_adding_earlier(tab)
    :settings => {
      choose(tab, "Settings…")
      tab.type("Name", "North lease")
    }
    :suggested_test => {
      tab.click("Record a test of Ash")
      tab.type("Barrels a day", "150")
    }
    :new_test => begin_recording(tab, well, "6")
    :test_deletion => tab.click(role(:tab, "Tests"))
    :new_well => begin_adding_well(tab, "Elm")
    :well_name => {
      open_well_form(tab, well)
      tab.type("Name", "Elm")
    }
    :well_dates => {
      open_well_form(tab, well)
      tab.type("Last day, if retired", "2026-03-20")
    }
    :well_deletion => begin_deleting(tab, well)
    :discarding => tab.click("Discard its text")
    :new_field => {
      choose(tab, "Start a new field…")
      fill_in_new_field(tab, "2026-03-04", "0", "")
    }
    :backup => choose(tab, "Open a backup…")
    :sample => choose(tab, "Load the sample")
  }
}

pub fn finish(tab: BrowserTab, control: Control) {
  match control {
    :shipment | :hours | :side_panel => tab.press("enter")
    :hours_left_by_click | :rate_left_by_click => tab.click(cell(2, 0))
    :pasting => tab.paste(css("#grid"), "7")
    :cause => tab.type("Cause of downtime", "flowline")
    :verdict => tab.click("Accept the test of Mar 2")
    :new_day => tab.click("Add Mar 5")
    :earlier_days => tab.click("Add the days")
    :settings => tab.click("Save settings")
    :suggested_test | :new_test => tab.click("Save test")
    :test_deletion => tab.click("Delete Ash's test of Mar 1, 2026")
    :new_well | :well_name | :well_dates => tab.click("Save well")
    :well_deletion => tab.click("Delete")
    :discarding => tab.click("Discard")
    :new_field => tab.click("Start the field")
    :backup => drop_backup(tab, json.encode(small_field()).bytes)
    :sample => {}
  }

  if tab.is_visible("Replace") { tab.click("Replace") }
}

pub fn use_control(tab: BrowserTab, control: Control) {
  begin(tab, control)
  finish(tab, control)
}
