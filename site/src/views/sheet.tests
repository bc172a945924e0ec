import test_tabs { BrowserTab, css, open_blank_tab, wait }
import ../fixtures { henderson_field, small_field }
import ../rules/helpers { march }
import ../rules/units { Barrels }
import ../steps { cell, line_texts, load_field, open_field }

with test_tabs

test "the sheet shows each day's measurement and shares" {
  tab = open_field(small_field())
  expect tab.texts(css("tbody .name"))
    == ["Tank level", "Shipped", "Produced", "Estimated", "Factor", "Ash", "Birch", "Unallocated"]
  expect line_texts(tab, 0) == ["620.00", "540.00", "552.00", "432.00", "432.00"]
  expect line_texts(tab, 1) == ["180.00", "350.00", "0.00", "600.00", "1,130.00"]
  expect line_texts(tab, 2) == ["300.00", "270.00", "12.00", "480.00", "1,062.00"]
  expect line_texts(tab, 3) == ["300.00", "200.00", "0.00", "400.00", "900.00"]
  expect line_texts(tab, 4) == ["1.000", "1.350", "", "1.200", "1.167"]
  expect line_texts(tab, 5) == ["100.00", "135.00", "0.00", "240.00", "475.00"]
  expect line_texts(tab, 6) == ["200.00", "135.00", "0.00", "240.00", "575.00"]
  expect line_texts(tab, 7) == ["", "", "12.00", "", "12.00"]
  expect tab.texts(css("th.flagged")) == ["Mon 2", "Tue 3", "Wed 4"]
}

test "the wells can show their hours, tests or losses" {
  tab = open_field(small_field())
  tab.click("Hours open")
  expect line_texts(tab, 6) == ["24", "12", "0", "24", "60"]
  expect tab.count(css("#cell-6-1.cause-pump")) == 1 and tab.count(css("td.shut.cause-storm")) == 2
  tab.click("Test rates")
  expect line_texts(tab, 5) == ["100.00", "100.00", "100.00", "200.00", "200.00"]
  expect tab.count(css("td.tested")) == 3
  tab.click("Lost barrels")
  expect line_texts(tab, 6) == ["", "100.00", "200.00", "", "300.00"]
}

test "the corner names what the wells show" {
  tab = open_field(small_field())
  for name in ["Hours open", "Test rates", "Lost barrels", "Allocated barrels"] {
    tab.click(name)
    expect tab.texts(css("thead .name")) == [name]
  }
}

test "a well's cells are blank before it's in service" {
  var field = small_field()
  field.wells[0].first_day = march(4)
  expect line_texts(open_field(field), 5) == ["", "", "", "240.00", "240.00"]
}

test "the arrows move the cursor within the grid, and select a block with Shift" {
  tab = open_field(small_field())
  tab.click(cell(5, 2))
  for key in ["right", "right", "shift+down", "shift+left"] { tab.press(key) }
  expect tab.attribute(css("#grid"), "aria-activedescendant") == "cell-6-2"
  expect tab.texts(css("td[aria-selected=true]")) == ["0.00", "240.00", "0.00", "240.00"]
}

// No cell may lie across the edge of the names, of the headings or of the grid, or outgrow its box.
fn expect_whole_numbers(tab: BrowserTab) {
  wait(1s)
  (grid, corner) = (tab.bounding_box(css("#grid")), tab.bounding_box(css("thead .name")))
  for box in tab.bounding_boxes(css(".produced td")) {
    for edge in [corner.x + corner.width, grid.x + grid.width] {
      expect not (box.x + 1.0 < edge < box.x + box.width - 1.0)
    }
  }

  for box in tab.bounding_boxes(css("td.total")) {
    expect not (box.y + 1.0 < corner.y + corner.height < box.y + box.height - 1.0)
  }

  for part in [".produced .total", ".produced td:nth-last-child(2)", "tr:nth-child(29) .name"] {
    expect not tab.overflows_horizontally(css(part))
  }
}

test "a phone shows each number whole or not at all, as the sheet opens and wherever it scrolls" {
  set_time_limit(120s)
  (days, barrels) = each((31, Barrels(55_317.11)), (2, Barrels(55_317.11)), (9, Barrels(1_000_000)))
  tab = open_blank_tab()
  tab.resize(390, 800)
  load_field(tab, henderson_field(days, barrels))
  expect_whole_numbers(tab)

  // The day that the cursor is on is in view.
  (corner, current) = (tab.bounding_box(css("thead .name")), tab.bounding_box(css("td.current")))
  expect corner.x + corner.width <= current.x + 1.0 and current.x + current.width <= 390.0

  for pixels in [-100.0, 45.0, 5000.0] {
    tab.scroll_by(css("#grid"), pixels, pixels.abs())
    expect_whole_numbers(tab)
  }
}
