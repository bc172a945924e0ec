// A press on the sheet may shift the page under the pointer. That mustn't change what's selected.
import random
import test_tabs { BrowserTab, css, open_blank_tab, wait }
import ../rules/field { Field }
import ../rules/helpers { march, mid_month_field, month_end_field, tested_well }
import ../rules/sample { sample_field }
import ../rules/well { Well }
import ../steps { cell, line_texts, load_field, miss_save, save_elsewhere, saved, type_over }

with test_tabs

fn open_in_window(field: Field, width: Int, height: Int) -> BrowserTab {
  tab = open_blank_tab()
  tab.resize(width, height)
  load_field(tab, field)
  tab
}

// Presses a point of a cell for a tenth of a second, while the hand slips across and down the
// window.
fn click_slowly(tab: BrowserTab, target: Str, at: (F64, F64), slip: (F64, F64) = (0.0, 0.0)) {
  tab.point_at(target, at.0, at.1)
  before = tab.bounding_box(target)
  tab.pointer_down()
  wait(100ms)
  if slip != (0.0, 0.0) {
    now = tab.bounding_box(target)
    tab.point_at(target, before.x - now.x + at.0 + slip.0, before.y - now.y + at.1 + slip.1)
  }

  tab.pointer_up()
}

const middle = (34.0, 12.0)

fn scroll_to_bottom(tab: BrowserTab) {
  tab.scroll_by(css(".top-bar"), 0.0, 5000.0)
  wait(1s)
}

// A, B, C and D were each tested at 100, and March 31 is unread. Reading it shortens the overview.
fn unread_field() -> Field {
  var field = month_end_field()
  for (id, name) in [(3, "C"), (4, "D")] {
    field.wells.push(Well { ..tested_well(id, name, [(30, 100)]), first_day: march(30) })
  }

  for edit day in field.days { day.shipped = 400 }
  field.days[1].level = none
  field
}

test "a click that ends an entry selects one cell" {
  tab = open_in_window(unread_field(), 1400, 900)
  tab.click("Previous month")
  tab.click("Hours open")
  tab.click(cell(0, 1))
  type_over(tab, "500")
  click_slowly(tab, cell(5, 1), middle)
  type_over(tab, "12 p")
  tab.press("enter")
  tab.click("Allocated barrels")
  expect [5, 6, 7, 8].map(line => line_texts(tab, line)[1])
    == ["57.14", "114.29", "114.29", "114.28"]
  expect tab.texts(css("#balance dd")).last() == "50.00"
}

test "a click in a narrow window selects one cell, even if the hand slips" {
  slip = each(0.0, 2.0)
  tab = open_in_window(sample_field(), 960, 1000)
  scroll_to_bottom(tab)
  click_slowly(tab, cell(8, 19), middle, slip: (0.0, slip))
  type_over(tab, "12")
  tab.press("enter")

  var field = sample_field()
  expect field.wells[3].name == "Alder 4"
  field.wells[3].set_hours(field.last_day().with_day(20), 12)
  expect saved(tab) == field
}

test "a drag that's under way follows the pointer, even a little way and back" {
  tab = open_in_window(unread_field(), 1400, 900)
  tab.point_at(cell(5, 0), 34.0, 23.0)
  tab.pointer_down()
  for (down, count) in [(26.0, 1), (30.0, 2), (60.0, 3), (23.0, 1)] {
    tab.point_at(cell(5, 0), 34.0, down)
    expect tab.count(css("td[aria-selected=true]")) == count
  }

  tab.pointer_up()
  tab.hover(cell(8, 0))
  expect tab.count(css("td[aria-selected=true]")) == 1
}

test "a finger that scrolls the sheet selects nothing" {
  tab = open_in_window(sample_field(), 1400, 900)
  before = tab.attribute(css("#grid"), "aria-activedescendant")
  tab.finger_down(cell(10, 25), middle.0, middle.1)
  tab.finger_move(cell(6, 25), middle.0, middle.1)
  tab.finger_up()
  expect tab.attribute(css("#grid"), "aria-activedescendant") == before
}

test "dragging and a Shift-click select a block" {
  tab = open_in_window(mid_month_field(last: 14), 1400, 900)
  tab.click("Hours open")
  if each(true, false) {
    tab.drag(cell(5, 1), cell(6, 2))
  } else {
    tab.click(cell(5, 1))
    tab.key_down("shift")
    tab.click(cell(6, 2))
    tab.key_up("shift")
  }

  type_over(tab, "0 s")
  tab.press("enter")

  var field = mid_month_field(last: 14)
  for edit well in field.wells {
    for day in [11, 12] { well.set_hours(march(day), 0, cause: :storm) }
  }

  expect saved(tab) == field
}

type PressKind = click | slipping_click | wandering_click | double_click | tap

// Where a tank level is still being typed as the cell is pressed.
type OpenEntry = nowhere | in_cell | in_panel

const slips: List<(F64, F64)> = [(2.0, 0.0), (-2.0, 0.0), (0.0, 2.0), (0.0, -2.0), (2.0, 2.0)]

// The middle, and two corners from which a slip reaches the next cell.
const points: List<(F64, F64)> = [middle, (1.0, 1.0), (66.0, 23.5)]

fn press_cell(tab: BrowserTab, kind: PressKind, target: Str, edit rng: random.Rng) {
  (at, slip) = (points[rng.below(points.size)], slips[rng.below(slips.size)])
  match kind {
    :click => click_slowly(tab, target, at)
    :slipping_click => click_slowly(tab, target, at, slip: slip)
    :wandering_click => click_slowly(tab, target, middle, slip: (slip.0 * 10.0, slip.1 * 4.0))
    :double_click => tab.double_click(target)
    :tap => {
      tab.finger_down(target, middle.0, middle.1)
      tab.finger_up()
    }
  }
}

test "in any window, a press selects just the cell that it began on, and keeps the open entry" {
  set_time_limit(120s)
  kind = each(PressKind.all)
  (width, height) = each((1400, 900), (1366, 650), (960, 1000), (390, 1200))
  var rng = random.new(width + Int(kind))
  tab = open_in_window(unread_field(), width, height)
  tab.click("Previous month")
  tab.click("Hours open")
  for open in OpenEntry.all[..] + OpenEntry.all {
    save_elsewhere(tab, unread_field())
    tab.click(cell(0, 1))
    if open == :in_cell { type_over(tab, "500") }
    if open == :in_panel { tab.type("Tank level, bbl", "500") }
    if rng.below(3) > 0 { scroll_to_bottom(tab) } else { wait(1s) }

    (line, column) = (5 + rng.below(4), rng.below(2))
    press_cell(tab, kind, cell(line, column), edit rng)
    type_over(tab, "12")
    tab.press("enter")

    var field = unread_field()
    if open != :nowhere { field.days[1].level = 500 }
    field.wells[line - 5].set_hours(march(30 + column), 12)
    expect (open, saved(tab)) == (open, field)
  }
}

test "a click keeps to its well when the entry that it ends brings in a save that was missed" {
  tab = open_in_window(unread_field(), 1400, 900)
  tab.click("Hours open")
  tab.click(cell(1, 0))
  if each(true, false) { type_over(tab, "7") } else { tab.type("Shipped, bbl", "7") }
  var newer = unread_field()
  _ = newer.wells.remove(0)
  miss_save(tab, newer)
  tab.click(cell(6, 0))
  expect tab.texts(css(".name.current")) == ["B"] and tab.count(css("td[aria-selected=true]")) == 1
}
