import test_tabs { css }
import ../fixtures { small_field }
import ../steps { enter_at, line_texts, open_field }

with test_tabs

test "the keys undo, redo and change what the wells show" {
  tab = open_field(small_field())
  enter_at(tab, 5, 0, "6")
  tab.press("ctrl+z")
  expect line_texts(tab, 5)[0] == "24"
  tab.press("ctrl+shift+z")
  tab.press("l")
  expect line_texts(tab, 5)[0] == "75.00"
}

test "the help opens by its button or its key" {
  tab = open_field(small_field())
  tab.click("Help")
  expect tab.is_visible("On the sheet")
  expect tab.has_text(css("dialog"), "To leave the sheet, press Escape with no entry open")
  tab.click("Close")
  expect not tab.is_visible("On the sheet")
  tab.press("?")
  expect tab.is_visible("On the sheet")
}

test "the key to the sheet has the month's causes" {
  tab = open_field(small_field())
  expect tab.texts(css(".legend .swatch")) == ["Storm or freeze", "Pump failure"]
}
