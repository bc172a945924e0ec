// Closing a month fixes its statement, and reopening the latest makes it a draft again.
import test_tabs { BrowserTab, css, open_blank_tab, open_tab, role, wait }
import ./fixtures { henderson_field }
import ./rules/field { Field }
import ./rules/helpers { april, closed, march, month_end_field, steady_field }
import ./steps {
  choose, close_month, download_statement, downloaded_rows, enter_at, last_download, load_field,
  miss_save, open_backup, open_field, open_statement, rename_field, save_elsewhere, saved,
  shown_rows, totals,
}

with test_tabs

fn title(tab: BrowserTab) -> Text { tab.texts(css("#statement-title")).join("") }

fn closed_months(tab: BrowserTab) -> List<Text>? {
  saved(tab).map(field => field.statements.map(statement => "{statement.month}"))
}

test "a closed month has its draft's rows, and the same file after a reload or from a backup" {
  set_time_limit(120s)
  var field = month_end_field()
  field.wells[1].set_hours(march(31), 12, cause: :pump)
  tab = open_statement(field)
  tab.click("Previous month")
  rows: List<Text> = ["2026-03,A,48.00,0.00,233.33", "2026-03,B,36.00,50.00,166.67"]
  expect downloaded_rows(tab) == rows and totals(tab) == ["400.00", "0.00", "400.00"]

  close_month(tab, "March")
  file = download_statement(tab)
  expect title(tab) == "Statement for March 2026 Closed" and shown_rows(tab) == rows
  expect file.name == "Test field statement 2026-03.csv" and file.body == tab.downloads()[0].body

  rename_field(tab, "North lease")
  tab.reload()
  choose(tab, "Download a backup")
  backup = last_download(tab)
  other = open_tab("/", browser: "laptop")
  open_backup(other, backup.body)
  for reader in [tab, other] {
    reader.click(role(:tab, "Statement"))
    reader.click("Previous month")
    expect download_statement(reader) == file
  }
}

test "every view of a closed month says that it's closed" {
  tab = open_field(closed(month_end_field(), march(1)))
  for part in ["Daily sheet", "Losses", "Wells", "Statement"] {
    tab.click(role(:tab, part))
    expect tab.texts(css(".months .badge")).is_empty()
    tab.click("Previous month")
    expect tab.texts(css(".months .badge")) == ["Closed"]
    tab.click("Next month")
  }
}

test "closing is refused, and says why, until the tank is read on the month's last day or later" {
  var field = month_end_field(last_day: each(march(30), march(31)))
  if edit field.days.get(1) is some(day) { day.level = none }
  tab = open_statement(field)
  tab.click("Close March 2026…")
  expect tab.has_text(css(".toasts"), "until the tank has been read on its last day or later")
  expect tab.count(css("dialog")) == 0 and saved(tab) == field
}

test "closing names the earlier months too, and one Undo opens them all" {
  var field = month_end_field(last_day: april(30))
  (field.days[5].shipped, field.days[6].shipped) = (100, 300)
  tab = open_statement(field)
  tab.click("Close April 2026…")
  expect tab.is_visible("Close March 2026 and April 2026?")
  expect tab.has_text(css("dialog"), "March 2026: 400.00 bbl, with 0 days to check.")
  expect tab.has_text(css("dialog"), "April 2026: 6,000.00 bbl, with 2 days to check.")
  tab.click("Cancel")
  expect saved(tab) == field

  tab.click("Close April 2026…")
  tab.click("Close 2 months")
  expect saved(tab) == closed(field, april(1)) and totals(tab)[2] == "6,000.00"
  tab.click("Undo")
  expect saved(tab) == field and tab.is_disabled("Undo")
}

type Meanwhile = shipment | field_name | closing | replacement

fn do_elsewhere(other: BrowserTab, what: Meanwhile) {
  other.click("Previous month")
  match what {
    :shipment => enter_at(other, 1, 0, "210")
    :field_name => rename_field(other, "North lease")
    :closing => {
      other.click(role(:tab, "Statement"))
      close_month(other, "March")
    }
    :replacement => {
      field = saved(other) else panic("a field was saved")
      miss_save(other, Field { ..field, stamp: "new" })
    }
  }
}

test "closing is refused if another tab has changed the statements, but not the field's name" {
  set_time_limit(120s)
  what = each(Meanwhile.all)
  (tab, other) = (open_statement(month_end_field(last_day: april(30))), open_tab("/"))
  tab.click("Close April 2026…")
  do_elsewhere(other, what)
  before = saved(other)
  tab.click("Close 2 months")
  if what == :field_name {
    expect closed_months(tab) == ["2026-03", "2026-04"] and saved(tab)?.name == "North lease"
  } else {
    why = if what == :replacement { "has been replaced" } else { "Another tab has changed" }
    expect saved(tab) == before and tab.has_text(css(".toasts"), why)
  }
}

test "only the latest closed month can be reopened, after a confirmation, as one step of Undo" {
  field = closed(month_end_field(last_day: april(30)), april(1))
  tab = open_statement(field)
  tab.click("Previous month")
  expect tab.is_disabled("Reopen March 2026…")
  expect tab.is_visible("Only the latest closed month, April 2026, can be reopened.")

  tab.click("Next month")
  for (answer, months) in [("Cancel", 2), ("Reopen", 1)] {
    tab.click("Reopen April 2026…")
    tab.click(answer)
    expect closed_months(tab)?.size == months
  }

  expect title(tab) == "Statement for April 2026 Draft"
  tab.click("Undo")
  expect saved(tab) == field
}

test "Undo reopens a month with no notice, and the next entry ends Redo" {
  set_time_limit(120s)
  tab = open_statement(steady_field(march(29), april(1)))
  tab.click("Previous month")
  close_month(tab, "March")
  tab.click("Next month")
  tab.click(role(:tab, "Daily sheet"))
  enter_at(tab, 1, 0, "150")
  wait(1m)
  for _ in 0..2 { tab.press("ctrl+z") }
  expect closed_months(tab)?.size == 0 and tab.count(css(".toast")) == 0 and tab.is_enabled("Redo")
  enter_at(tab, 1, 0, "160")
  expect tab.is_disabled("Redo")
}

test "reopening is refused if another tab has closed a later month" {
  field = closed(month_end_field(last_day: april(30)), march(1))
  tab = open_statement(field)
  tab.click("Previous month")
  tab.click("Reopen March 2026…")
  save_elsewhere(tab, closed(field, april(1)), is_heard: each(true, false))
  tab.click("Reopen")
  expect closed_months(tab)?.size == 2 and tab.has_text(css(".toasts"), "Another tab has changed")
}

test "a month can be closed on a phone, and its statement read" {
  set_time_limit(120s)
  tab = open_blank_tab()
  tab.resize(390, 800)
  load_field(tab, henderson_field(31, 55_317.11))
  tab.click(role(:tab, "Statement"))
  close_month(tab, "March")
  expect totals(tab) == ["55,317.11", "0.00", "55,317.11"] and closed_months(tab) == ["2026-03"]
  expect tab.has_text(css(".listing"), "Henderson 1") and tab.has_text(css(".listing"), "2,304.88")
  expect not tab.overflows_horizontally(css("html"))
  for box in tab.bounding_boxes(css(".listing tbody tr[aria-rowindex] > *")) {
    expect box.x >= 0.0 and box.x + box.width <= 390.0
  }
}
