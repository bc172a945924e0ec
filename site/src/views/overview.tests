import test_tabs { css }
import ../fixtures { falling_field, small_field }
import ../steps { line_texts, open_field }

with test_tabs

test "the month's balance runs from the meter to the wells" {
  tab = open_field(small_field())
  expect tab.texts(css("#produced")) == ["1,062.00 bbl"]
  expect tab.texts(css("#balance dd")) == ["1,130.00", "−68.00", "1,050.00", "12.00", "400.00"]
}

test "negative days count in the month's totals" {
  tab = open_field(falling_field())
  expect line_texts(tab, 5) == ["100.00", "−20.00", "0.00", "407.00", "487.00"]
  expect line_texts(tab, 6) == ["200.00", "−20.00", "0.00", "407.00", "587.00"]
  expect line_texts(tab, 7) == ["", "", "−12.00", "", "−12.00"]
  expect tab.texts(css("#produced")) == ["1,062.00 bbl"]
  expect tab.texts(css("#balance dd")) == ["1,130.00", "−68.00", "1,074.00", "−12.00", "400.00"]
}
