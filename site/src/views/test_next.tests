import test_tabs { css, open_tab }
import ../fixtures { small_field }
import ../rules/helpers { field_of, tested_well }
import ../rules/units { Volume }
import ../steps { line_texts, open_field }

with test_tabs

test "the sample's three most pressing wells are given with their reasons" {
  tab = open_tab("/")
  expect tab.texts(css("#test-next strong")) == ["Bluff 1", "Dunlap 3", "Alder 4"]
  expect tab.texts(css("#test-next small"))[1..]
    == ["Its test of Dec 26 was rejected.", "No test since its Dec 21 workover."]
}

test "an old test is shown with the oil that rests on it" {
  days = List.filled(11, (some(Volume(500)), Volume(150)))
  tab = open_field(field_of([tested_well(1, "Ash", [(1, 150)])], days))
  expect tab.texts(css("#test-next small")) == ["1,500 bbl rest on a test 10 days old."]
}

test "recording a suggested test takes its well off the list" {
  tab = open_field(small_field())
  expect tab.texts(css("#test-next small")) == ["Its test rose from 100.00 to 200.00."]
  tab.click("Record a test of Ash")
  expect tab.is_visible("This replaces that day's test of 200.00.")
  tab.type("Barrels a day", "120")
  tab.click("Save test")
  expect line_texts(tab, 5)[3] == "180.00" and tab.is_visible("No open well needs a test.")
}

test "a test needs a rate and a date that has come, and Cancel keeps nothing" {
  tab = open_field(small_field())
  tab.click("Record a test of Ash")
  tab.click("Save test")
  expect tab.is_visible("Barrels are a number from 0 to 1,000,000, with at most two decimals.")
  tab.type("Barrels a day", "120")
  tab.type("Date", "2206-03-04")
  tab.click("Save test")
  tab.click("Cancel")
  expect tab.is_disabled("Undo")
  tab.click("Record a test of Ash")
  expect tab.value("Barrels a day") == ""
}
