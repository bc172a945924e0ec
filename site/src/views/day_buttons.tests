import test_tabs { css }
import ../fixtures { small_field }
import ../rules/helpers { march }
import ../steps { enter_at, line_texts, open_field, remove_from_sheet, type_over }

with test_tabs

test "a new day is ready for its tank level and shipments" {
  tab = open_field(small_field())
  tab.click("Add Mar 5")
  expect tab.texts(css("#flags strong")) == ["No tank level."]
  for number in ["500", "332"] {
    type_over(tab, number)
    tab.press("enter")
  }

  expect line_texts(tab, 5)[4] == "200.00" and tab.is_visible("Nothing to check on this day.")
}

test "a shut well stays shut on a new day, and one that was partly open is open all day" {
  var field = small_field()
  field.wells[0].set_hours(march(4), 0, cause: :workover)
  field.wells[1].set_hours(march(4), 5, cause: :pump)
  tab = open_field(field)
  tab.click("Add Mar 5")
  tab.click("Hours open")
  expect [line_texts(tab, 5)[4], line_texts(tab, 6)[4]] == ["0", "24"]
  expect tab.count(css("#cell-5-4.cause-workover")) == 1
}

test "a removed day takes its entries with it" {
  tab = open_field(small_field())
  enter_at(tab, 5, 2, "24")
  enter_at(tab, 5, 3, "6")
  remove_from_sheet(tab, "Mar 4")
  expect line_texts(tab, 5) == ["24", "24", "24", "72"]
  tab.click("Add Mar 4")
  expect line_texts(tab, 1)[3] == "0.00" and line_texts(tab, 5)[3] == "24"
}

test "the month can be filled, and the next day starts another" {
  tab = open_field(small_field())
  tab.click("More for days")
  tab.click("Add every day to Mar 31")
  expect line_texts(tab, 0).size == 32
  tab.click("Add Apr 1")
  expect tab.is_visible("April 2026") and line_texts(tab, 0) == ["", "432.00"]
  tab.click("Undo")
  expect tab.is_visible("March 2026")
}
