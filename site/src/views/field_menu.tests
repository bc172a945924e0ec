import test_tabs { css, open_tab, role }
import ../fixtures { small_field }
import ../steps { choose, enter_at, line_texts, open_field, start_field }

with test_tabs

test "a new field is started from a list of wells, and allocates its first day" {
  tab = open_tab("/")
  tab.click("Start your own field")
  start_field(tab, "2025-02-28", "1,000", "North 1, 30\n\nSouth, deep\t1,170\nEast\n")
  expect tab.texts(css("h1")) == ["My field"] and not tab.is_visible("Start your own field")
  expect tab.texts(css(".well .name")) == ["North 1", "South, deep", "East"]
  enter_at(tab, 0, 0, "1400")
  expect [5, 6, 7].map(line => line_texts(tab, line)[0]) == ["10.00", "390.00", "0.00"]
}

test "what follows a comma is a rate, and a shut well that has none loses nothing" {
  set_time_limit(120s)
  tab = open_tab("/")
  tab.click("Start your own field")
  start_field(tab, "2026-03-10", "500", "Smith, 200\nJones")
  enter_at(tab, 0, 0, "700")
  enter_at(tab, 6, 0, "0 p")
  tab.click("Allocated barrels")
  expect tab.texts(css(".well .name")) == ["Smith", "Jones"] and line_texts(tab, 5)[0] == "200.00"
  expect tab.is_visible("Nothing to check on this day.")
  tab.click(role(:tab, "Losses"))
  expect tab.texts(css(".causes li > :not(.track)")) == ["Pump failure", "24 h", "0.00"]
}

test "a list with a mistake is sent back" {
  tab = open_tab("/")
  tab.click("Start your own field")
  start_field(tab, "2025-02-28", "1,000", "North\nnorth")
  expect tab.is_visible("There's already a well called North.")
  start_field(tab, "2025-02-28", "1,000", "North, lots")
  expect tab.has_text(css("dialog"), "“North, lots” doesn't end in a test rate")
  expect tab.texts(css("h1")) == ["Heron Creek Sample"]
}

test "a field with no wells keeps its oil unallocated" {
  tab = open_tab("/")
  tab.click("Start your own field")
  start_field(tab, "2025-02-28", "1,000", "")
  enter_at(tab, 1, 0, "80")
  expect line_texts(tab, 5) == ["80.00", "80.00"]
}

test "someone's own field is replaced only if they agree, and Undo brings it back" {
  tab = open_field(small_field())
  choose(tab, "Load the sample")
  tab.click("Cancel")
  expect tab.texts(css("h1")) == ["Test field"]
  choose(tab, "Load the sample")
  tab.click("Replace")
  expect tab.is_visible("December 2026")
  tab.click("Undo")
  expect tab.texts(css("#produced")) == ["1,062.00 bbl"]
}

test "the settings change the opening level and what's flagged" {
  tab = open_field(small_field())
  choose(tab, "Settings…")
  tab.type("Tank level at the start of Mar 1, 2026, bbl", "520")
  tab.type("Flag a day that's scaled by more than, %", "20")
  tab.click("Save settings")
  expect line_texts(tab, 2)[0] == "280.00" and tab.texts(css("th.flagged")) == ["Mon 2", "Tue 3"]
}

test "declining to replace the field keeps the new one's form" {
  tab = open_field(small_field())
  choose(tab, "Start a new field…")
  start_field(tab, "2025-02-28", "1,000", "North")
  tab.press("escape")
  expect tab.value(css("#well-list")) == "North" and tab.texts(css("h1")) == ["Test field"]
}
