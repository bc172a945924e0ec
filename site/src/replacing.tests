// Nothing that was begun before the field was replaced may reach the field that replaced it.
import test_tabs { BrowserTab, css, open_tab }
import ./fixtures { cell, choose, line_texts, open_field, small_field, type_over }

with test_tabs

const why = "The field has been replaced"

fn fill_in_new_field(tab: BrowserTab) {
  choose(tab, "Start a new field…")
  tab.type("First day", "2026-03-04")
  tab.type("Opening tank level, bbl", "0")
}

fn start_new_field(tab: BrowserTab) {
  fill_in_new_field(tab)
  tab.click("Start the field")
  tab.click("Replace")
}

fn rename_field(tab: BrowserTab, name: Str) {
  choose(tab, "Settings…")
  tab.type("Name", name)
  tab.click("Save settings")
}

test "a shipment is refused if another tab has started a new field, and kept after a renaming" {
  is_replaced = each(true, false)
  (first, second) = (open_field(small_field()), open_tab("/"))
  first.click(cell(1, 3))
  type_over(first, "777")
  if is_replaced { start_new_field(second) } else { rename_field(second, "North lease") }
  first.press("enter")
  expect line_texts(second, 1).last() == if is_replaced { "0.00" } else { "1,307.00" }
  expect first.has_text(css("#sheet-status"), why) == is_replaced
}
