import test_tabs { css, open_tab }
import ../fixtures { open_field, small_field }

with test_tabs

test "the month's balance runs from the meter to the wells" {
  tab = open_field(small_field())
  expect tab.texts(css("#produced")) == ["1,062.00 bbl"]
  expect tab.texts(css("#balance dd")) == ["1,130.00", "−68.00", "1,050.00", "12.00", "400.00"]
}
