// A correction leaves a closed month's statement alone, warns, and goes on the next as adjustments.
import test_tabs { BrowserTab, css, role, wait }
import ./rules/helpers { april, closed, march, month_end_field, steady_field }
import ./steps {
  begin_deleting, close_month, delete_well, downloaded_rows, enter_at, line_texts, miss_save,
  open_field, record_test, remove_from_sheet, saved, shown_rows, totals,
}

with test_tabs

fn show(tab: BrowserTab, part: Str, month: Str) {
  tab.click(role(:tab, part))
  if tab.texts(css(".months h2")) != ["{month} 2026"] {
    tab.click(if month == "March" { "Previous month" } else { "Next month" })
  }
}

fn rows(tab: BrowserTab, month: Str) -> List<Text> {
  show(tab, "Statement", month)
  shown_rows(tab)
}

fn waiting(tab: BrowserTab) -> List<Text> {
  show(tab, "Statement", "March")
  tab.texts(css("#waiting dt, #waiting dd")).chunks(2).map(cells => cells.join(" "))
}

fn is_warned(tab: BrowserTab, months: Str) -> Bool {
  tab.count(css(".toast"), showing: "{months} changed.") == 1
}

const as_issued: List<Text> = ["2026-03,A,48.00,0.00,200.00", "2026-03,B,48.00,0.00,200.00"]

test "a late test changes the sheet and the next statement, but not the closed one" {
  set_time_limit(120s)
  tab = open_field(closed(month_end_field(), march(1)))
  record_test(tab, "B", "300")
  expect is_warned(tab, "March 2026 has")
  show(tab, "Daily sheet", "March")
  expect [line_texts(tab, 5)[2], line_texts(tab, 6)[2]] == ["150.00", "250.00"]
  expect rows(tab, "March") == as_issued and waiting(tab) == ["A −50.00", "B +50.00"]
  expect rows(tab, "April")[2..] == ["2026-03,A,,,−50.00", "2026-03,B,,,+50.00"]
  expect downloaded_rows(tab) == [
    "2026-04,A,24.00,0.00,50.00",
    "2026-04,B,24.00,0.00,150.00",
    "2026-03,A,,,-50.00",
    "2026-03,B,,,50.00",
  ]

  tab.click(role(:tab, "Tests"))
  tab.click("Reject B's test of Mar 31, 2026")
  expect rows(tab, "April") == ["2026-04,A,24.00,0.00,100.00", "2026-04,B,24.00,0.00,100.00"]
}

test "a corrected level moves oil between months, and shut wells leave it unallocated" {
  set_time_limit(120s)
  tab = open_field(closed(month_end_field(), march(1)))
  show(tab, "Daily sheet", "March")
  enter_at(tab, 0, 1, "530")
  expect rows(tab, "April") == [
    "2026-04,A,24.00,0.00,85.00",
    "2026-04,B,24.00,0.00,85.00",
    "2026-03,A,,,+15.00",
    "2026-03,B,,,+15.00",
  ]
  expect totals(tab) == ["170.00", "+30.00", "200.00"]

  show(tab, "Daily sheet", "March")
  for line in [5, 6] { enter_at(tab, line, 0, "0") }
  expect rows(tab, "April")[2..]
    == ["2026-03,A,,,−85.00", "2026-03,B,,,−85.00", "2026-03,(Unallocated),,,+200.00"]
  expect rows(tab, "March") == as_issued
}

test "the totals count the adjustments, even when they cancel out" {
  set_time_limit(120s)
  tab = open_field(closed(steady_field(march(10), april(1)), march(1)))
  show(tab, "Statement", "April")
  expect tab.texts(css("#statement-totals dt"))[1] == "0 adjustments"

  record_test(tab, "B", "150", date: "2026-03-10")
  show(tab, "Statement", "April")
  expect tab.texts(css("#statement-totals dt"))[1] == "2 adjustments"
  expect totals(tab) == ["200.00", "0.00", "200.00"]
  expect downloaded_rows(tab) == [
    "2026-04,A,24.00,0.00,100.00",
    "2026-04,B,24.00,0.00,100.00",
    "2026-03,A,,,-1100.00",
    "2026-03,B,,,1100.00",
  ]
}

test "hours in an open month correct a closed one, if a stretch crosses between them" {
  set_time_limit(120s)
  var field = month_end_field()
  field.days[1].level = none
  field.days[2].shipped = 100
  tab = open_field(field)
  show(tab, "Statement", "March")
  close_month(tab, "March")
  expect shown_rows(tab) == ["2026-03,A,48.00,0.00,175.00", "2026-03,B,48.00,0.00,175.00"]

  show(tab, "Daily sheet", "April")
  enter_at(tab, 5, 0, "0")
  expect is_warned(tab, "March 2026 has")
  expect rows(tab, "April") == [
    "2026-04,A,0.00,100.00,0.00",
    "2026-04,B,24.00,0.00,100.00",
    "2026-03,A,,,+25.00",
    "2026-03,B,,,+25.00",
  ]
}

test "wells can be renamed and added after closing, but what was closed can't be removed" {
  set_time_limit(120s)
  tab = open_field(closed(month_end_field(), march(1)))
  begin_deleting(tab, "B")
  expect tab.has_text(css("dialog"), "B is on a closed statement") and tab.is_disabled("Undo")
  tab.click("Cancel")

  tab.click("Change A")
  tab.type("Name", "Ash")
  tab.click("Save well")
  tab.click("Add a well")
  tab.type("Name", "C")
  tab.type("First day in service", "2026-03-31")
  tab.click("Save well")
  record_test(tab, "C", "200")
  expect rows(tab, "March") == as_issued
  expect rows(tab, "April")[3..]
    == ["2026-03,Ash,,,−50.00", "2026-03,B,,,−50.00", "2026-03,C,,,+100.00"]

  remove_from_sheet(tab, "Apr 1")
  expect waiting(tab) == ["Ash −50.00", "B −50.00", "C +100.00"]
  remove_from_sheet(tab, "Mar 31")
  expect tab.has_text(css(".toasts"), "month is closed") and saved(tab)?.days.size == 2
  expect not tab.has_text(css(".toasts"), "Removed Mar 31")

  delete_well(tab, "C")
  expect waiting(tab).is_empty() and tab.has_text(css("#waiting"), "Nothing.")
}

test "deleting a well is refused if another tab has put it on a closed statement meanwhile" {
  tab = open_field(month_end_field())
  begin_deleting(tab, "B")
  miss_save(tab, closed(month_end_field(), march(1)))
  tab.click("Delete")
  expect tab.has_text(css(".toasts"), "B is on a closed statement") and saved(tab)?.wells.size == 2
}

test "an edit, an Undo or a Redo that changes a closed month says so, and no other does" {
  tab = open_field(closed(month_end_field(), march(1)))
  enter_at(tab, 1, 0, "210")
  tab.click("Previous month")
  enter_at(tab, 0, 0, "520")
  expect tab.count(css(".toast")) == 0

  for barrels in ["210", "220"] { enter_at(tab, 1, 0, barrels) }
  expect is_warned(tab, "March 2026 has")
  for button in ["Undo", "Redo"] {
    wait(1m)
    expect tab.count(css(".toast")) == 0
    tab.click(button)
    expect is_warned(tab, "March 2026 has")
  }
}

test "the warning names each month that changed, and leads to what's waiting" {
  (last, months) = each(
    (april(30), "March 2026 and April 2026 have"),
    (april(30).plus_days(61) else never, "March 2026 to June 2026 have"),
  )
  tab = open_field(closed(month_end_field(last_day: last), last))
  record_test(tab, "B", "300")
  expect is_warned(tab, months)
  tab.click("Show")
  expect tab.texts(css("#waiting dd")) == ["−50.00", "+50.00"]
}

test "rejecting a closed month's test says what was rejected, and then that the month has changed" {
  tab = open_field(closed(month_end_field(), march(1)))
  tab.click(role(:tab, "Tests"))
  tab.click("Reject B's test of Mar 30, 2026")

  // The newest is listed first.
  expect tab.texts(css(".toast")).reversed().map(text => Text(text.cut('.').0))
    == ["Rejected B's test of Mar 30", "March 2026 has changed"]
}
