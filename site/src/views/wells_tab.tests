import test_tabs { BrowserTab, css, role }
import ../fixtures { falling_field, small_field }
import ../steps { column_texts, open_field }

with test_tabs

fn open_wells() -> BrowserTab {
  tab = open_field(small_field())
  tab.resize(1440, 900)
  tab.click(role(:tab, "Wells"))
  tab
}

test "each well has its month's barrels, uptime and latest test" {
  tab = open_wells()
  expect column_texts(tab, 3) == ["475.00", "575.00"]
    and column_texts(tab, 4) == ["100.00", "300.00"]
  expect column_texts(tab, 5) == ["75.0%", "62.5%"]
  expect column_texts(tab, 6) == ["200.00", "200.00"]
  expect column_texts(tab, 7) == ["Mar 4, 2026", "Mar 1, 2026"]
  expect tab.attribute(css("tr[aria-rowindex='2'] rect:first-of-type"), "height") == "10"
}

test "a negative day counts in a well's barrels" {
  tab = open_field(falling_field())
  tab.click(role(:tab, "Wells"))
  expect column_texts(tab, 3) == ["487.00", "587.00"]
}

test "a new well needs a name of its own, and changes no other well's oil" {
  tab = open_wells()
  tab.click("Add a well")
  tab.click("Save well")
  expect tab.is_visible("Give the well a name.")
  tab.type("Name", " ASH ")
  tab.click("Save well")
  expect tab.is_visible("There's already a well called Ash.")
  tab.type("Name", "Cedar")
  tab.click("Save well")
  expect column_texts(tab, 3) == ["475.00", "575.00", "0.00"] and column_texts(tab, 6)[2] == "None"
}

test "a retired well keeps the oil that it had until then" {
  tab = open_wells()
  tab.click("Change Ash")
  tab.type("Last day, if retired", "2026-02-01")
  tab.click("Save well")
  expect tab.is_visible("The last day can't be before the first.")
  tab.type("Last day, if retired", "2026-03-02")
  tab.click("Save well")
  expect column_texts(tab, 3) == ["235.00", "815.00"] and column_texts(tab, 4)[0] == "0.00"
  expect column_texts(tab, 5)[0] == "100.0%"
}

test "a well is deleted only after asking" {
  tab = open_wells()
  tab.click("Change Ash")
  tab.click("Delete well")
  tab.press("escape")
  expect column_texts(tab, 1) == ["Ash", "Birch"]
  tab.click("Delete well")
  tab.click("Delete")
  expect column_texts(tab, 1) == ["Birch"] and column_texts(tab, 3) == ["1,050.00"]
}
