// A tab has changes that it couldn't save, and another tab may save before it can.
import random
import test_tabs { BrowserTab, css, open_tab, role }
import ./fixtures {
  choose, close_month, enter_at, fail_to_save, line_texts, open_field, saved, small_field,
}
import ./rules/helpers { april, mid_month_field }
import ./words

with test_tabs

// Two tabs show March 29 to 31. The first couldn't save a shipment, and now there's room again.
fn after_failed_save() -> (BrowserTab, BrowserTab) {
  (first, second) = (open_field(mid_month_field(last_day: april(1), first: 29)), open_tab("/"))
  for tab in [first, second] { tab.click("Previous month") }
  fail_to_save(first)
  (first, second)
}

test "a tab that couldn't save doesn't erase another's correction and closed month" {
  (first, second) = after_failed_save()
  enter_at(second, 1, 1, "190")
  second.click(role(:tab, "Statement"))
  close_month(second, "March")
  left = saved(second) else panic("a field was saved")
  expect left.statements.flat_map(it => it.rows.map(row => row.barrels)) == [442.50, 147.50]

  enter_at(first, 1, 2, "180")
  expect saved(second) == left
}

test "a tab that couldn't save doesn't erase another's new field" {
  (first, second) = after_failed_save()
  choose(second, "Start a new field…")
  second.type("Name", "North lease")
  second.type("Opening tank level, bbl", "0")
  second.click("Start the field")
  second.click("Replace")
  left = saved(second)

  if each(true, false) { enter_at(first, 1, 2, "180") } else { first.press("ctrl+z") }
  expect saved(second) == left
}

test "if no other tab has saved, the next save that works keeps the unsaved changes" {
  (first, second) = after_failed_save()
  expect first.has_text(css(".app"), "couldn't save your changes")
  enter_at(first, 1, 2, "180")
  expect saved(second)?.days.map(day => day.shipped) == [123_456, 200, 180, 200]
  expect first.count(css(".app > .alert")) == 0
}

// An overtaken tab has unsaved changes, and another has saved since.
type Standing = in_step | unsaved | overtaken
type Move = entry | undo | redo | reload

const moves: List<Move> = [:entry, :entry, :entry, :entry, :undo, :undo, :redo, :reload]

fn shown_shipments(tab: BrowserTab) -> List<Text> { line_texts(tab, 1)[..4] }

fn saved_shipments(tab: BrowserTab) -> List<Text> {
  field = saved(tab) else panic("a field was saved")
  field.days.map(day => words.barrels(day.shipped))
}

test "whichever saves fail, a tab saves over nothing but what its own field was made from" {
  set_time_limit(120s)
  var rng = random.new(each(1, 2, 3))
  tabs = [open_field(small_field()), open_tab("/"), open_tab("/")]
  var standings = List.filled(tabs.size, Standing.in_step)
  for count in 1..=60 {
    (at, move, day) = (rng.below(tabs.size), moves[rng.below(moves.size)], rng.below(4))
    (tab, is_full) = (tabs[at], rng.below(3) == 0)
    (was_saved, was_shown) = (saved_shipments(tab), shown_shipments(tab))
    tab.set_storage_full(is_full)
    match move {
      :entry => {
        enter_at(tab, 1, day, "{count}")
        tab.press("escape")
      }
      :undo => tab.press_in(css("#grid"), "ctrl+z")
      :redo => tab.press_in(css("#grid"), "ctrl+shift+z")
      :reload => tab.reload()
    }

    (now_saved, now_shown) = (saved_shipments(tab), shown_shipments(tab))
    if move == :reload {
      expect now_saved == was_saved
      standings[at] = :in_step
    } else if standings[at] == :overtaken {
      expect (now_saved, now_shown) == (was_saved, was_shown)
    } else {
      typed = List.filled_by(4, it => if it == day { "{count}.00" } else { was_shown[it] })
      if move == :entry { expect now_shown == typed }
      if move == :entry and not is_full { expect now_saved == typed }
      standings[at] = if now_shown == now_saved { :in_step } else { :unsaved }
    }

    for other, standing in copy standings {
      if standing == :in_step { expect shown_shipments(tabs[other]) == now_saved }
      if standing == :unsaved and now_saved != was_saved { standings[other] = :overtaken }
    }
  }
}
