import random
import test_tabs { BrowserTab, css, role }
import extra/data_table/clipboard_text
import ./fixtures { even_field, small_field }
import ./rules/entry { read_volume }
import ./rules/field { Field }
import ./rules/helpers { march, mid_month_field }
import ./rules/units { Hours }
import ./rules/well { Cause, Downtime, Test }
import ./steps { cell, enter_at, line_texts, open_field, save_elsewhere, saved, type_over }

with test_tabs

fn status(tab: BrowserTab) -> Text { tab.texts(css("#sheet-status")).join("") }

test "a new tank level moves oil between its day and the next, and is saved" {
  tab = open_field(small_field())
  enter_at(tab, 0, 0, "650")
  expect tab.attribute(css("#grid"), "aria-activedescendant") == "cell-1-0"
  expect tab.is_focused(css("#grid"))
  tab.reload()
  expect line_texts(tab, 2) == ["330.00", "240.00", "12.00", "480.00", "1,062.00"]
}

test "typing on a well's barrels turns to its hours" {
  tab = open_field(small_field())
  enter_at(tab, 5, 0, "12 e")
  expect line_texts(tab, 5)[0] == "12" and tab.count(css("#cell-5-0.cause-electrical")) == 1
  tab.click("Allocated barrels")
  expect [line_texts(tab, 5)[0], line_texts(tab, 6)[0]] == ["60.00", "240.00"]
}

test "a refused entry stays open with its reason, and Escape drops it" {
  tab = open_field(small_field())
  enter_at(tab, 5, 0, "25")
  expect status(tab) == "Hours open are a number from 0 to 24, with at most two decimals."
  expect tab.value("Ash on Mar 1") == "25"
  tab.press("escape")
  expect line_texts(tab, 5)[0] == "24" and tab.is_disabled("Undo")
}

test "a minus sign that's typed first isn't dropped" {
  tab = open_field(small_field())
  tab.click(cell(1, 0))
  for key in ["-", "5", "0", "enter"] { tab.press(key) }
  expect tab.is_disabled("Undo") and tab.value("Shipped on Mar 1") == "-50"
}

test "a letter of any alphabet is left for the shortcuts" {
  tab = open_field(small_field())
  tab.click(cell(1, 0))
  tab.press(each("x", "é", "р"))
  expect tab.count(css("#cell-editor")) == 0
  tab.press("5")
  expect tab.value(css("#cell-editor")) == "5"
}

// The keys that people write numbers with, in any country or spreadsheet.
const number_keys: List<Text> = ["1", ".", ",", "-", "−", "+", "(", "="]

test "whatever is typed key by key is read as a whole" {
  set_time_limit(120s)
  tab = open_field(small_field())
  var shipped = small_field().days[0].shipped
  for first in number_keys {
    for second in number_keys {
      tab.click(cell(1, 0))
      for key in [first, second, "5", "enter", "escape"] { tab.press(key) }
      shipped = read_volume("{first}{second}5") else shipped
      expect saved(tab)?.days[0].shipped == shipped
    }
  }
}

test "clicking away keeps a good entry in its own cell, and reports a bad one" {
  tab = open_field(small_field())
  tab.click(cell(1, 0))
  type_over(tab, "200")
  tab.click(cell(1, 1))
  type_over(tab, "3,5")
  tab.click("Hours open")
  expect line_texts(tab, 1)[..2] == ["200.00", "350.00"]
  expect tab.has_text(css(".toast"), "“3,5” wasn't kept.")
}

test "an entry fills the selected block, as one step to undo" {
  tab = open_field(small_field())
  tab.drag(cell(5, 0), cell(6, 1))
  type_over(tab, "0 w")
  tab.press("enter")
  expect line_texts(tab, 7) == ["300.00", "270.00", "12.00", "", "582.00"]
  tab.click("Undo")
  expect line_texts(tab, 7) == ["", "", "12.00", "", "12.00"] and tab.is_disabled("Undo")
  tab.click("Redo")
  expect line_texts(tab, 6) == ["0", "0", "0", "24", "24"]
}

test "opening a cell of a block and leaving it doesn't fill the block" {
  tab = open_field(small_field())
  tab.click(cell(1, 0))
  for key in ["shift+right", "shift+right", "enter"] { tab.press(key) }
  tab.click(cell(2, 0))
  expect line_texts(tab, 1)[..3] == ["180.00", "350.00", "0.00"]
}

test "a test can be typed in, and deleted" {
  tab = open_field(small_field())
  tab.click("Test rates")
  enter_at(tab, 6, 1, "50")
  expect line_texts(tab, 6) == ["200.00", "50.00", "50.00", "50.00", "50.00"]
  tab.click(cell(6, 1))
  tab.press("delete")
  expect line_texts(tab, 6) == ["200.00", "200.00", "200.00", "200.00", "200.00"]
}

test "a cell that's worked out, or out of service, says why it can't be typed in" {
  var field = small_field()
  field.wells[0].first_day = march(2)
  tab = open_field(field)
  tab.double_click(cell(2, 0))
  expect status(tab) == "That line is worked out from the others."
  tab.double_click(cell(5, 0))
  expect status(tab) == "That well isn't in service on that day."
}

test "a block is copied and pasted as a spreadsheet has it" {
  tab = open_field(small_field())
  tab.click(cell(0, 1))
  tab.paste(css("#grid"), "600\t1,000.5\r\n10\t\r\n")
  for key in ["shift+right", "shift+down", "shift+down", "ctrl+c"] { tab.press(key) }
  copied = clipboard_text.read(tab.copied() else "")
  expect copied == [["600", "1000.5"], ["10", "0"], ["-10.00", "400.50"]]
}

test "copying works with Caps Lock on" {
  tab = open_field(small_field())
  tab.set_clipboard("last week's figures")
  tab.click(cell(1, 0))

  // A test has no Caps Lock, but Shift sends the same capital.
  tab.press("ctrl+shift+c")
  expect clipboard_text.read(tab.copied() else "") == [["180"]]
}

test "a paste goes in whole, or not at all" {
  tab = open_field(small_field())
  tab.click(cell(0, 2))
  tab.paste(css("#grid"), each("1\t2\t3", "1\toil", "1\n2\n3"))
  expect status(tab).starts_with("Nothing was pasted") and tab.is_disabled("Undo")
}

test "a paste over allocated barrels is refused until the hours are shown" {
  tab = open_field(small_field())
  tab.click(cell(5, 0))
  tab.paste(css("#grid"), "12")
  expect status(tab).contains("Choose Hours open") and tab.is_disabled("Undo")
  tab.click("Hours open")
  expect status(tab).starts_with("Type the hours open.")
  tab.paste(css("#grid"), "12")
  expect line_texts(tab, 5)[0] == "12"
}

fn copy_cells(tab: BrowserTab) -> Text {
  tab.press("ctrl+c")
  tab.copied() else panic("the cells were copied")
}

test "hours that are copied bring their cause, and a spreadsheet gets the number alone" {
  var field = even_field([(700, 0), (900, 0), (1100, 0)])
  field.wells[0].set_hours(march(1), 6, cause: :pump)
  field.wells[0].set_hours(march(3), 12, cause: :storm)
  tab = open_field(field)
  tab.click("Hours open")
  tab.click(cell(5, 0))
  copied = copy_cells(tab)
  expect clipboard_text.read(copied) == [["6"]]
  for key in ["right", "shift+right"] { tab.press(key) }
  tab.paste(css("#grid"), copied)
  tab.click(role(:tab, "Losses"))
  expect tab.texts(css(".causes li > :not(.track)")) == ["Pump failure", "54 h", "225.00"]
  tab.click("Undo")
  expect saved(tab) == field and tab.is_disabled("Undo")
}

const some_hours: List<Hours> = [0, 7.5, 12]

// The small field, with a drawn cause for most of its wells' days.
fn with_drawn_downtime(edit rng: random.Rng) -> Field {
  var field = small_field()
  for edit well in field.wells {
    well.downtime = Map()
    for day in 1..=4 {
      hours_open = some_hours.get(rng.below(some_hours.size + 1)) else continue
      well.downtime[march(day)] = Downtime {
        hours_open,
        cause: Cause.all[rng.below(Cause.all.size)],
      }
    }
  }

  field
}

test "a block of hours is pasted with its causes, unless it comes from a spreadsheet" {
  set_time_limit(120s)
  var rng = random.new(1)
  tab = open_field(small_field())
  tab.click("Hours open")
  for round in 0..24 {
    (source, target) = (with_drawn_downtime(edit rng), with_drawn_downtime(edit rng))
    (height, width) = (1 + rng.below(2), 1 + rng.below(3))
    (from_well, from_day) = (rng.below(3 - height), rng.below(5 - width))
    (to_well, to_day) = (rng.below(3 - height), rng.below(5 - width))
    save_elsewhere(tab, source)
    tab.click(cell(5 + from_well, from_day))
    for _ in 1..height { tab.press("shift+down") }
    for _ in 1..width { tab.press("shift+right") }
    copied = copy_cells(tab)

    // The causes are those that were copied, whatever has become of their cells since.
    save_elsewhere(tab, target)
    tab.click(cell(5 + to_well, to_day))
    is_from_spreadsheet = round % 3 == 2
    tab.paste(css("#grid"), copied, html: if is_from_spreadsheet { "<table></table>" } else { "" })

    var expected = target
    for down in 0..height {
      edit downtime = expected.wells[to_well + down].downtime
      for across in 0..width {
        date = march(1 + to_day + across)
        had = downtime.swap_remove(date)?.cause else :not_given
        brought =
          source.wells[from_well + down].downtime.get(march(1 + from_day + across)) else continue
        downtime[date] = if is_from_spreadsheet {
          Downtime { ..brought, cause: had }
        } else {
          brought
        }
      }
    }

    expect saved(tab) == expected
  }
}

test "a number that's been copied since the hours doesn't bring their cause" {
  tab = open_field(small_field())
  tab.click("Hours open")
  tab.click(cell(6, 1))
  hours = copy_cells(tab)
  pasted = match each("in a field", "on the sheet", "elsewhere") {
    "in a field" => {
      tab.fire_event("Hours", each("copy", "cut"))
      hours
    }
    "on the sheet" => {
      tab.click(cell(2, 2))
      copy_cells(tab)
    }
    else => "12\r\n12\r\n"
  }

  tab.click(cell(5, 2))
  tab.paste(css("#grid"), pasted)
  expect saved(tab)?.wells[0].downtime.get(march(3)) == Downtime { hours_open: 12, cause: :storm }
}

test "copied hours are a plain number on a line that has no causes" {
  tab = open_field(small_field())
  tab.click("Hours open")
  tab.click(cell(6, 1))
  hours = copy_cells(tab)
  tab.click("Test rates")
  for line in [1, 5] {
    tab.click(cell(line, 0))
    tab.paste(css("#grid"), hours)
    expect line_texts(tab, line)[0] == "12.00"
  }
}

test "a gray rate is copied as a blank, and a rejected test is pasted as an accepted one" {
  set_time_limit(120s)
  var field = mid_month_field(last: 14)
  tab = open_field(field)
  tab.click("Test rates")
  enter_at(tab, 6, 2, "90")
  tab.click(cell(5, 1))
  gray = copy_cells(tab)
  tab.click(cell(6, 2))
  tab.paste(css("#grid"), gray)
  expect saved(tab) == field and line_texts(tab, 6).all(rate => rate == "50.00")

  enter_at(tab, 5, 2, "90")
  tab.click(cell(5, 2))
  tab.click("Reject the test of Mar 12")
  tab.click(cell(5, 2))
  rejected = copy_cells(tab)
  tab.click(cell(5, 3))
  tab.paste(css("#grid"), rejected)
  field.wells[0].tests[march(12)] = Test { rate: 90, is_accepted: false }
  field.wells[0].tests[march(13)] = Test { rate: 90 }
  expect saved(tab) == field
}
