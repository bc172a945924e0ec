// Days that are added before the sheet's first leave the days that were there as they were.
import test_tabs { BrowserTab, css, open_tab, role }
import ../fixtures { small_field }
import ../rules/helpers { april, closed, march, mid_month_field, steady_field }
import ../rules/well { Well }
import ../steps {
  add_earlier, begin_adding_earlier, choose, downloaded_rows, enter_at, finish_adding_earlier,
  line_texts, miss_save, open_backup, open_field, record_test, saved, shown_rows,
}

with test_tabs

fn offered(tab: BrowserTab) -> List<Text> {
  [tab.value("New first day"), tab.value("Tank level at the start of that day, bbl")]
}

fn says(tab: BrowserTab, why: Str) -> Bool { tab.has_text(css("dialog [role=alert]"), why) }

test "one earlier day is shared by hours, the others stay as they were, and one Undo takes it back" {
  tab = open_field(mid_month_field())
  begin_adding_earlier(tab)
  expect offered(tab) == ["2026-03-01", "500.00"]
  expect tab.has_text(
    css("dialog"),
    "starts on Mar 10, 2026. A well whose service began that day will begin on the new first day.",
  )

  finish_adding_earlier(tab, "2026-03-09", "380")
  expect tab.count(css("dialog")) == 0 and tab.is_focused(css("#grid"))
  expect tab.texts(css(".inspector h3")) == ["Monday, March 9, 2026"]
  expect line_texts(tab, 0)[0] == "500.00"
  expect line_texts(tab, 2) == ["120.00", "200.00", "200.00", "520.00"]
  expect line_texts(tab, 5) == ["60.00", "150.00", "150.00", "360.00"]
  expect line_texts(tab, 6) == ["60.00", "50.00", "50.00", "160.00"]
  expect tab.texts(css("#flags strong")) == ["An open well has no test.", "Shared by hours alone."]
  expect tab.count(css("thead .flagged")) == 1

  tab.click("Undo")
  expect saved(tab) == mid_month_field() and tab.is_disabled("Undo")
}

test "the new days are spread, and take shipments and tests like any others" {
  set_time_limit(120s)
  tab = open_field(mid_month_field())
  add_earlier(tab, "2026-03-07", "380")
  enter_at(tab, 1, 1, "480")
  expect line_texts(tab, 2)[..3] == ["200.00", "200.00", "200.00"]
  expect tab.count(css("thead .note", text: "spread")) == 3

  for (well, rate) in [("A", "150"), ("B", "50")] {
    record_test(tab, well, rate, date: "2026-03-07")
  }

  tab.click(role(:tab, "Daily sheet"))
  expect tab.count(css("thead .flagged")) == 0
  tab.click(role(:tab, "Statement"))
  expect downloaded_rows(tab) == ["2026-03,A,120.00,0.00,750.00", "2026-03,B,120.00,0.00,250.00"]
}

test "wells that began on other days keep their dates, and share the days that they served" {
  var field = mid_month_field()
  field.wells.push(Well { id: 3, name: "C", first_day: march(11) })
  field.wells.push(Well { id: 4, name: "D", first_day: march(8) })
  tab = open_field(field)
  add_earlier(tab, "2026-03-07", "340")
  expect saved(tab)?.wells.map(well => well.first_day) == [7, 7, 11, 8].map(march)
  expect line_texts(tab, 2)[..3] == ["40.00", "60.00", "60.00"]
  expect [5, 6, 7, 8].map(line => line_texts(tab, line)[..3].join(","))
    == ["20.00,20.00,20.00", "20.00,20.00,20.00", ",,", ",20.00,20.00"]
}

test "the sheet can start in an earlier month, and is the same after a reload or from a backup" {
  set_time_limit(120s)
  tab = open_field(mid_month_field())
  add_earlier(tab, "2026-02-27", "280")
  expect tab.texts(css(".months h2")) == ["February 2026"]

  tab.reload()
  choose(tab, "Download a backup")
  other = open_tab("/", browser: "laptop")
  open_backup(other, tab.downloads()[0].body)
  for reader in [tab, other] {
    expect line_texts(reader, 2)[..9].all(produced => produced == "20.00")
    expect [5, 6].map(line => line_texts(reader, line)[11]) == ["390.00", "190.00"]
    reader.click("Previous month")
    expect line_texts(reader, 2) == ["20.00", "20.00", "40.00"]
    expect [5, 6].map(line => line_texts(reader, line)[2]) == ["20.00", "20.00"]
  }
}

test "a sheet that starts on the first is offered the month before, and Undo leaves that month" {
  tab = open_field(small_field())
  begin_adding_earlier(tab)
  expect offered(tab) == ["2026-02-01", "500.00"]
  tab.click("Add the days")
  expect tab.texts(css(".months h2")) == ["February 2026"] and line_texts(tab, 0).size == 29
  tab.click("Undo")
  expect tab.texts(css(".months h2")) == ["March 2026"] and saved(tab) == small_field()
}

test "a bad date or level is refused, and says why, and 366 days are taken" {
  set_time_limit(120s)
  tab = open_field(mid_month_field())
  begin_adding_earlier(tab)
  for date in ["2026-03-10", "2026-03-11", "2025-03-08", ""] {
    finish_adding_earlier(tab, date, "380")
    expect says(tab, "1 to 366 days before") and saved(tab) == mid_month_field()
  }

  for level in ["", "-1"] {
    finish_adding_earlier(tab, "2026-03-09", level)
    expect says(tab, "Barrels are a number") and saved(tab) == mid_month_field()
  }

  finish_adding_earlier(tab, "2025-03-09", "380")
  expect tab.texts(css(".months h2")) == ["March 2025"] and saved(tab)?.days.size == 368
  tab.click("Undo")
  expect saved(tab) == mid_month_field() and tab.is_disabled("Undo")
}

test "the last new day reads the opening level that another tab has just corrected" {
  (tab, other) = (open_field(mid_month_field()), open_tab("/"))
  begin_adding_earlier(tab)
  choose(other, "Settings…")
  other.type("Tank level at the start of Mar 10, 2026, bbl", "450")
  other.click("Save settings")
  finish_adding_earlier(tab, "2026-03-09", "380")
  expect line_texts(tab, 0)[0] == "450.00" and line_texts(tab, 2)[..2] == ["70.00", "250.00"]
}

test "the form is refused if another tab has added days since it opened" {
  (tab, other) = (open_field(mid_month_field()), open_tab("/"))
  begin_adding_earlier(tab)
  add_earlier(other, "2026-03-09", "380")
  before = saved(other)
  finish_adding_earlier(tab, "2026-03-01", "300")
  expect says(tab, "Another tab has changed the sheet's first day") and saved(tab) == before
}

test "a first day that was changed before the form opened doesn't refuse it" {
  tab = open_field(mid_month_field())
  miss_save(tab, small_field())
  begin_adding_earlier(tab)
  tab.click("Add the days")
  expect saved(tab)?.days.size == 32
}

test "days that are added to a closed month become adjustments, and an earlier month is refused" {
  set_time_limit(120s)
  field = closed(steady_field(march(10), april(1)), march(1))
  tab = open_field(field)
  add_earlier(tab, "2026-02-28", "380")
  expect says(tab, "Reopen every closed month first.") and saved(tab) == field

  finish_adding_earlier(tab, "2026-03-09", "380")
  expect tab.has_text(css(".toasts"), "March 2026 has changed.")
  tab.reload()
  expect saved(tab)?.statements == field.statements
  tab.click(role(:tab, "Statement"))
  expect shown_rows(tab)[2..] == ["2026-03,A,,,+60.00", "2026-03,B,,,+60.00"]
}
