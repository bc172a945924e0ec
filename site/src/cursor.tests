import test_tabs { BrowserTab, css, open_tab }
import ./fixtures { small_field }
import ./rules/calendar { add_days_through, remove_last_day }
import ./rules/field { Field }
import ./rules/helpers { march, tested_well }
import ./steps { cell, open_field, save_elsewhere, saved, type_over }

with test_tabs

// Ash, Birch and Cedar are on lines 5 to 7.
fn three_wells() -> Field {
  var field = small_field()
  field.wells.push(tested_well(3, "Cedar", [(1, 50)]))
  field
}

fn without(name: Str) -> Field {
  var field = three_wells()
  field.wells.retain(well => well.name != name)
  field
}

fn into_april() -> Field {
  var field = three_wells()
  add_days_through(edit field, march(31).plus_days(1) else never)
  field
}

test "the cursor stays with its well when an earlier one is deleted" {
  tab = open_field(three_wells())
  tab.click(cell(6, 0))
  save_elsewhere(tab, without("Ash"))
  expect tab.texts(css(".name.current")) == ["Birch"]
}

test "a block of hours doesn't grow over the tank when one of its wells is deleted" {
  tab = open_field(three_wells())
  tab.click("Hours open")
  tab.click(cell(7, 0))
  tab.press("shift+up")
  save_elsewhere(tab, without("Cedar"))
  tab.press("delete")
  expect saved(tab) == without("Cedar")
}

test "an entry that's being typed survives another tab's starting a month" {
  tab = open_field(three_wells())
  if each(true, false) {
    tab.focus(css("#grid"))
    type_over(tab, "77")
  } else {
    tab.type("Tank level, bbl", "77")
  }

  save_elsewhere(tab, into_april())
  tab.press("enter")
  expect saved(tab)?.days[3].level == 77
}

test "an entry whose well has gone isn't dropped silently by the next key" {
  tab = open_field(three_wells())
  tab.click(cell(7, 0))
  type_over(tab, "6")
  save_elsewhere(tab, without("Cedar"))
  tab.press(each("down", "5"))
  expect tab.texts(css(".toast")).any(toast => toast.contains("“6” wasn't kept."))
}

test "Shift selects in one month after a block was left in another" {
  tab = open_tab("/")
  tab.click(cell(1, 1))
  tab.press("shift+right")
  tab.click("Previous month")
  tab.press_in(css("#grid"), "shift+left")
  expect tab.count(css("td[aria-selected=true]")) == 2
}

// The selected cells, each by its line's name and its day's heading.
fn selection(tab: BrowserTab) -> List<(Text, Text)> {
  (names, days) = (tab.texts(css("#grid tbody .name")), tab.texts(css("#grid thead th"))[1..])
  var found = List<(Text, Text)>()
  for line, name in names {
    for column in 0..4 {
      if tab.count(css("#cell-{line}-{column}[aria-selected=true]")) == 1 {
        found.push((name, days[column]))
      }
    }
  }

  found
}

test "whatever else changes, a block keeps to its own cells or shrinks to the cursor" {
  set_time_limit(120s)
  var shorter = three_wells()
  remove_last_day(edit shorter)
  changed = each(without("Ash"), without("Birch"), without("Cedar"), into_april(), shorter)
  tab = open_field(three_wells())
  for from in [1, 5, 6, 7] {
    for to in [1, 5, 6, 7] {
      save_elsewhere(tab, three_wells())
      tab.click(cell(from, 3))
      for _ in 0..(to - from).abs() {
        tab.press(if to > from { "shift+down" } else { "shift+up" })
      }

      tab.press("shift+left")
      before = selection(tab)
      at_cursor = (tab.texts(css(".name.current"))[0], "Tue 3")

      save_elsewhere(tab, changed)
      after = selection(tab)
      if tab.texts(css("#grid tbody .name")).has(at_cursor.0) {
        expect after.has(at_cursor) and after.all(it => before.has(it))
      } else {
        expect after.size == 1
      }
    }
  }
}
