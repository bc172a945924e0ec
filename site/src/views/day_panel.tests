import test_tabs { BrowserTab, css, wait }
import ../fixtures { small_field }
import ../rules/helpers { march, mid_month_field }
import ../rules/units { Hours }
import ../rules/well { Cause }
import ../steps { cell, line_texts, open_field, save_elsewhere, saved }

with test_tabs

test "a day shows how its production and factor were found" {
  tab = open_field(small_field())
  tab.click(cell(2, 1))
  expect tab.texts(css("#measurement dt"))
    == ["Shipped", "Tank change, from 620.00", "Produced", "Estimated for 2 open wells", "Factor"]
  expect tab.texts(css("#measurement dd")) == ["350.00", "−80.00", "270.00", "200.00", "1.350"]
  expect tab.texts(css("#flags li")) == [
    "Scaled up too far. 70.00 bbl more was measured than the tests explain. The limit is 10% of the estimate.",
  ]
  tab.press("right")
  expect tab.texts(css("#flags li")) == ["Oil with no open well. 12.00 bbl stays unallocated."]
  expect tab.is_visible("Estimated for 0 open wells")
  tab.press("home")
  expect tab.is_visible("Nothing to check on this day.")
}

test "a well shows its working, and takes hours and a cause" {
  tab = open_field(small_field())
  tab.click(cell(6, 1))
  expect tab.texts(css("#working dt"))[0] == "200.00 a day × 12 ÷ 24 h"
  expect tab.texts(css("#working dd")) == ["100.00", "1.350", "135.00", "100.00"]
  tab.type("Hours", "6")
  tab.press("enter")
  tab.type("Cause of downtime", "flowline")
  expect tab.texts(css("#working dd")) == ["50.00", "1.800", "90.00", "150.00"]
  expect tab.count(css("#cell-6-1.cause-flowline")) == 1
}

// Types A's hours for March 12 in the side panel, and goes on to choose a cause by its first
// letter.
fn type_hours_and_cause(hours: Str, letter: Str) -> BrowserTab {
  tab = open_field(mid_month_field(last: 14))
  tab.click(cell(5, 2))
  tab.type("Hours", hours)
  for key in ["tab", letter, "enter"] { tab.press(key) }
  tab
}

test "Tab from the hours goes to the cause, for a well that had been open all day" {
  (letter, cause) = each(("p", Cause.pump), ("t", Cause.tanks_full))
  tab = type_hours_and_cause("12", letter)
  var field = mid_month_field(last: 14)
  field.wells[0].set_hours(march(12), 12, cause: cause)
  expect saved(tab) == field and tab.texts(css("thead .name")) == ["Allocated barrels"]
  expect [line_texts(tab, 5)[5], line_texts(tab, 6)[5]] == ["720.00", "280.00"]
}

test "choosing a cause after hours that were refused changes nothing" {
  tab = type_hours_and_cause("25", "p")
  expect tab.has_text(css(".toast"), "“25” wasn't kept.")
  expect saved(tab) == mid_month_field(last: 14)
}

// What's typed as the hours, and what they then are. None leaves them as they were.
const typed_hours: List<(Text?, Hours?)> = [
  (none, none),
  ("24", 24),
  ("", 24),
  ("0", 0),
  ("7.5 w", 7.5),
  ("25", none),
  ("6 x", none),
]

test "whatever the hours were or become, Tab reaches the cause, and a letter sets nothing else" {
  set_time_limit(120s)
  (day, had) = each((1, Hours(24)), (2, Hours(12)))
  (letter, cause) = each(("p", Cause.pump), ("t", Cause.tanks_full))
  tab = open_field(small_field())
  for (typed, taken) in typed_hours {
    save_elsewhere(tab, small_field())
    tab.click(cell(6, day - 1))
    if typed is some(text) { tab.type("Hours", text) } else { tab.focus("Hours") }
    tab.press("tab")
    expect (typed, tab.is_focused("Cause of downtime")) == (typed, true)

    // A select takes letters that come close together for one word.
    wait(2s)
    tab.press(letter)
    var field = small_field()
    field.wells[1].set_hours(march(day), taken else had, cause: cause)
    expect saved(tab) == field and tab.texts(css("thead .name")) == ["Allocated barrels"]
    expect tab.value("Cause of downtime") == if (taken else had) == 24 { "" } else { cause.name }
  }
}

test "an entry that's left for another day stays with its own, and a bad one is put back" {
  tab = open_field(small_field())
  tab.click(cell(1, 0))
  tab.type("Shipped, bbl", "77")
  tab.click(cell(1, 1))
  tab.type("Shipped, bbl", "lots")
  tab.press("enter")
  expect line_texts(tab, 1)[..2] == ["77.00", "350.00"] and tab.value("Shipped, bbl") == "350"
  expect tab.has_text(css(".toast"), "“lots” wasn't kept.")
}

test "rejecting a test changes just its days, and accepting it brings them back" {
  tab = open_field(small_field())
  tab.click(cell(5, 3))
  expect tab.texts(css("#well-tests small")) == ["Used for Mar 4"]
  tab.click("Reject the test of Mar 4")
  expect tab.is_visible("Rejected Ash's test of Mar 4. Only Mar 4 had to be worked out again.")
  expect line_texts(tab, 5) == ["100.00", "135.00", "0.00", "160.00", "395.00"]
  expect tab.texts(css("#well-tests small")) == ["Rejected", "Used for Mar 1 to Mar 4"]
  expect tab.count(css("td.rejected")) == 1 and tab.count(css("#cell-5-3.rejected")) == 1
  tab.click("Accept the test of Mar 4")
  expect line_texts(tab, 5) == ["100.00", "135.00", "0.00", "240.00", "475.00"]
}

test "a well whose only test is rejected gets nothing, and is named" {
  tab = open_field(small_field().reviewed(2, march(1), false))
  tab.click(cell(6, 0))
  expect tab.texts(css("#working dd")) == ["No accepted test", "0.00"]
  expect tab.has_text(css("#flags"), "Nothing goes to Birch without an accepted test.")
}

test "a flagged day offers to reject the test that it suspects" {
  var field = small_field()
  field.days[3].shipped = 420
  tab = open_field(field)
  tab.click("Reject Ash's test")
  expect line_texts(tab, 4)[3] == "1.000" and tab.is_visible("Nothing to check on this day.")
}

test "the day after a misread tank names the reading" {
  var field = small_field()
  field.days[0].level = 680
  field.days[1].shipped = 280
  tab = open_field(field)
  tab.click(cell(4, 1))
  expect tab.has_text(css("#suspect"), "The likely cause is the tank level of Mar 1.")
}
