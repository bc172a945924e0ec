import test_tabs { BrowserTab, becomes_true, css, role }
import ../fixtures { small_field }
import ../steps { column_texts, open_field }

with test_tabs

fn open_tests() -> BrowserTab {
  tab = open_field(small_field())
  tab.click(role(:tab, "Tests"))
  tab
}

test "the tests are listed newest first, with the days that each is used for" {
  tab = open_tests()
  expect column_texts(tab, 1) == ["Ash", "Ash", "Birch"]
  expect column_texts(tab, 3) == ["200.00", "100.00", "200.00"]
  expect column_texts(tab, 4) == ["+100%", "", ""]
  expect column_texts(tab, 6) == ["Mar 4", "Mar 1 to Mar 3", "Mar 1 to Mar 4"]
}

test "a rejected test stays listed, and a deleted one doesn't" {
  tab = open_tests()
  tab.click("Reject Ash's test of Mar 4, 2026")
  expect column_texts(tab, 5) == ["Rejected", "Accepted", "Accepted"]
  expect column_texts(tab, 6) == ["", "Mar 1 to Mar 4", "Mar 1 to Mar 4"]
  tab.click("Delete Birch's test of Mar 1, 2026")
  expect column_texts(tab, 1) == ["Ash", "Ash"]
}

test "a test is recorded for the well and the day that are chosen" {
  tab = open_tests()
  tab.click("Record a test")
  tab.type(css("dialog select"), "Birch")
  tab.type(css("dialog [type=date]"), "2026-03-02")
  expect tab.is_visible("The test before it was 200.00, on Mar 1.")
  tab.type(css("dialog [inputmode]"), "150")
  tab.type("Note, if any", "New choke")
  tab.click("Save test")
  expect column_texts(tab, 1)[1] == "Birch" and column_texts(tab, 7)[1] == "New choke"
  expect column_texts(tab, 4)[1] == "−25%" and column_texts(tab, 6)[1] == "Mar 2 to Mar 4"
}

test "the tests can be sorted, searched and filtered by their wells' names" {
  tab = open_tests()
  tab.resize(1440, 900)
  for names in ["Ash Ash Birch", "Birch Ash Ash"] {
    tab.click(css("th button", text: "Well"))
    expect column_texts(tab, 1).join(" ") == names
  }

  tab.type("Search tests", "bir")
  expect becomes_true(2s, () => column_texts(tab, 1) == ["Birch"])
  tab.type("Search tests", "")
  tab.click("Filter by Well")
  tab.click(css("label", text: "Ash 2"))
  expect becomes_true(2s, () => column_texts(tab, 1) == ["Ash", "Ash"])
}
