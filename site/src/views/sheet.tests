import test_tabs { css }
import ../fixtures { cell, line_texts, open_field, small_field }
import ../rules/helpers { march }

with test_tabs

test "the sheet shows each day's measurement and shares" {
  tab = open_field(small_field())
  expect tab.texts(css("tbody .name"))
    == ["Tank level", "Shipped", "Produced", "Estimated", "Factor", "Ash", "Birch", "Unallocated"]
  expect line_texts(tab, 0) == ["620.00", "540.00", "552.00", "432.00", "432.00"]
  expect line_texts(tab, 1) == ["180.00", "350.00", "0.00", "600.00", "1,130.00"]
  expect line_texts(tab, 2) == ["300.00", "270.00", "12.00", "480.00", "1,062.00"]
  expect line_texts(tab, 3) == ["300.00", "200.00", "0.00", "400.00", "900.00"]
  expect line_texts(tab, 4) == ["1.000", "1.350", "", "1.200", "1.167"]
  expect line_texts(tab, 5) == ["100.00", "135.00", "0.00", "240.00", "475.00"]
  expect line_texts(tab, 6) == ["200.00", "135.00", "0.00", "240.00", "575.00"]
  expect line_texts(tab, 7) == ["", "", "12.00", "", "12.00"]
  expect tab.texts(css("th.flagged")) == ["Mon 2", "Tue 3", "Wed 4"]
}

test "the wells can show their hours, tests or losses" {
  tab = open_field(small_field())
  tab.click("Hours open")
  expect line_texts(tab, 6) == ["24", "12", "0", "24", "60"]
  expect tab.count(css("#cell-6-1.cause-pump")) == 1 and tab.count(css("td.shut.cause-storm")) == 2
  tab.click("Test rates")
  expect line_texts(tab, 5) == ["100.00", "100.00", "100.00", "200.00", "200.00"]
  expect tab.count(css("td.tested")) == 3
  tab.click("Lost barrels")
  expect line_texts(tab, 6) == ["", "100.00", "200.00", "", "300.00"]
}

test "the corner names what the wells show" {
  tab = open_field(small_field())
  for name in ["Hours open", "Test rates", "Lost barrels", "Allocated barrels"] {
    tab.click(name)
    expect tab.texts(css("thead .name")) == [name]
  }
}

test "a well's cells are blank before it's in service" {
  var field = small_field()
  field.wells[0].first_day = march(4)
  expect line_texts(open_field(field), 5) == ["", "", "", "240.00", "240.00"]
}

test "the arrows move the cursor within the grid, and select a block with Shift" {
  tab = open_field(small_field())
  tab.click(cell(5, 2))
  for key in ["right", "right", "shift+down", "shift+left"] { tab.press(key) }
  expect tab.attribute(css("#grid"), "aria-activedescendant") == "cell-6-2"
  expect tab.texts(css("td[aria-selected=true]")) == ["0.00", "240.00", "0.00", "240.00"]
}
