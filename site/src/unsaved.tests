// A tab has changes that it couldn't save, and another tab may save before it can.
import test_tabs { BrowserTab, css, open_tab, role }
import ./fixtures { choose, close_month, enter_at, open_field, saved }
import ./rules/helpers { april, mid_month_field }

with test_tabs

// Two tabs show March 29 to 31. The first couldn't save a shipment, and now there's room again.
fn after_failed_save() -> (BrowserTab, BrowserTab) {
  (first, second) = (open_field(mid_month_field(last_day: april(1), first: 29)), open_tab("/"))
  for tab in [first, second] { tab.click("Previous month") }
  first.set_storage_full(true)
  enter_at(first, 1, 0, "123456")
  first.set_storage_full(false)
  (first, second)
}

test "a tab that couldn't save doesn't erase another's correction and closed month" {
  (first, second) = after_failed_save()
  enter_at(second, 1, 1, "190")
  second.click(role(:tab, "Statement"))
  close_month(second, "March")
  left = saved(second) else panic("a field was saved")
  expect left.statements.flat_map(it => it.rows.map(row => row.barrels)) == [442.50, 147.50]

  enter_at(first, 1, 2, "180")
  expect saved(second) == left
}

test "a tab that couldn't save doesn't erase another's new field" {
  (first, second) = after_failed_save()
  choose(second, "Start a new field…")
  second.type("Name", "North lease")
  second.type("Opening tank level, bbl", "0")
  second.click("Start the field")
  second.click("Replace")
  left = saved(second)

  if each(true, false) { enter_at(first, 1, 2, "180") } else { first.press("ctrl+z") }
  expect saved(second) == left
}

test "if no other tab has saved, the next save that works keeps the unsaved changes" {
  (first, second) = after_failed_save()
  expect first.has_text(css(".app"), "couldn't save your changes")
  enter_at(first, 1, 2, "180")
  expect saved(second)?.days.map(day => day.shipped) == [123_456, 200, 180, 200]
  expect first.count(css(".app > .alert")) == 0
}
