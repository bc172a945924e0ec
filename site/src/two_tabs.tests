// The field is open in two tabs, and one changes it while the other is in the middle of something.
import test_tabs { BrowserTab, open_tab, role }
import ./fixtures { column_texts, open_field, small_field }

with test_tabs

fn open_well(tab: BrowserTab, name: Str) {
  tab.click(role(:tab, "Wells"))
  tab.click("Change {name}")
}

fn delete_well(tab: BrowserTab, name: Str) {
  open_well(tab, name)
  tab.click("Delete well")
  tab.click("Delete")
}

fn add_well(tab: BrowserTab, name: Str) {
  tab.click(role(:tab, "Wells"))
  tab.click("Add a well")
  tab.type("Name", name)
  tab.click("Save well")
}

test "agreeing to delete a well that has gone doesn't delete the one that was added since" {
  first = open_field(small_field())
  second = open_tab("/")
  open_well(first, "Birch")
  first.click("Delete well")
  delete_well(second, "Birch")
  add_well(second, "Cedar")
  first.click("Delete")
  expect column_texts(first, 1) == ["Ash", "Cedar"]
}
