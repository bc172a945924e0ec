// A tab has changes that it couldn't save, and another tab may save before it can.
import random
import test_tabs { BrowserTab, css, open_tab, role, wait }
import ./controls { Control, begin, finish, use_control }
import ./fixtures { falling_field, newer_field, small_field, used_field }
import ./rules/files { read_backup }
import ./rules/helpers { april, closed, march, steady_field }
import ./rules/refusal { Refusal }
import ./steps {
  all_stored, cell, close_month, enter_at, fail_to_save, line_texts, load_field, miss_save,
  open_field, remove_from_sheet, replace_with_new_field, save_elsewhere, saved, set_text_aside,
  store_text, stored_text,
}
import ./words

with test_tabs

// Two tabs show March 29 to 31. The first couldn't save a shipment, and now there's room again.
fn after_failed_save(is_march_closed: Bool = false) -> (BrowserTab, BrowserTab) {
  field = steady_field(march(29), april(1))
  first = open_field(if is_march_closed { closed(field, march(1)) } else { field })
  second = open_tab("/")
  for tab in [first, second] { tab.click("Previous month") }
  fail_to_save(first)
  (first, second)
}

fn is_overtaken(tab: BrowserTab) -> Bool { tab.count(css("#overtaken")) == 1 }

fn drop_version(tab: BrowserTab) {
  tab.click("Drop this tab's version")
  tab.click("Drop")
}

test "a full disk is reported, and the entry stays on screen" {
  tab = open_field(small_field())
  tab.set_storage_full(true)
  enter_at(tab, 1, 0, "200")
  expect tab.has_text(css(".app"), "couldn't save your changes")
    and line_texts(tab, 1)[0] == "200.00"
}

test "the browser asks before a tab with entries that couldn't be saved is left" {
  tab = open_field(small_field())
  tab.set_storage_full(true)
  enter_at(tab, 1, 0, "200")
  tab.reload()
  expect tab.browser_messages() == ["Leave site?"]
}

test "entries that couldn't be saved add up, and are all saved once there's room" {
  tab = open_field(small_field())
  tab.set_storage_full(true)
  enter_at(tab, 1, 0, "1")
  enter_at(tab, 1, 1, "2")
  enter_at(tab, 1, 2, "3")
  tab.click("Undo")
  tab.set_storage_full(false)
  enter_at(tab, 1, 3, "4")
  tab.reload()
  expect line_texts(tab, 1) == ["1.00", "2.00", "0.00", "4.00", "7.00"]
}

test "a tab that couldn't save doesn't erase another's correction and closed month" {
  (first, second) = after_failed_save()
  enter_at(second, 1, 1, "190")
  second.click(role(:tab, "Statement"))
  close_month(second, "March")
  left = saved(second) else panic("a field was saved")
  expect left.statements.flat_map(it => it.rows.map(row => row.barrels)) == [442.50, 147.50]

  expect first.has_text(css("#overtaken"), "another tab has saved since")

  enter_at(first, 1, 2, "180")
  expect saved(second) == left
    and first.texts(css("#sheet-status")) == [Refusal.overtaken.message()]
  first.click("Download this tab's version")
  backup = read_backup(first.downloads()[0].text())
  expect backup?.days.map(day => day.shipped) == [123_456, 200, 200, 200]

  drop_version(first)
  expect line_texts(first, 1)[..3] == ["200.00", "190.00", "200.00"] and first.is_visible("Closed")
  expect saved(second) == left and first.count(css(".app > .alert")) == 0

  enter_at(first, 1, 2, "180")
  expect first.count(css(".toast"), showing: "March 2026 has changed.") == 1
  expect saved(second)?.days.map(day => day.shipped) == [200, 190, 180, 200]
  first.click(role(:tab, "Statement"))
  expect first.texts(css("#waiting dt, #waiting dd")) == ["A", "−15.00", "B", "−5.00"]
}

test "a tab that couldn't save doesn't erase another's new field" {
  (first, second) = after_failed_save()
  replace_with_new_field(second, none, name: "North lease")
  left = saved(second)

  if each(true, false) { enter_at(first, 1, 2, "180") } else { first.press("ctrl+z") }
  expect saved(second) == left

  drop_version(first)
  expect first.texts(css("h1")) == ["North lease"] and first.is_disabled("Undo")
  expect saved(second) == left
}

test "no control saves over what another tab saved after this one's save had failed" {
  set_time_limit(300s)
  is_heard = each(true, false)
  tab = open_field(used_field())
  for control in Control.all.filter(it => it.is_edit) {
    load_field(tab, used_field())
    fail_to_save(tab)
    save_elsewhere(tab, newer_field(), is_heard: is_heard)
    use_control(tab, control)
    expect (control, saved(tab)) == (control, newer_field())
    expect tab.has_text(css("body"), Refusal.overtaken.message())
  }
}

test "whatever was begun after a failed save leaves what another tab then saves" {
  set_time_limit(120s)
  control = each(Control.all.filter(it => it.can_wait))
  tab = open_field(small_field())
  set_text_aside(tab, "[1, 2")
  fail_to_save(tab)
  begin(tab, control)
  save_elsewhere(tab, falling_field())
  before = all_stored(tab)
  finish(tab, control)
  expect all_stored(tab) == before and tab.has_text(css("body"), Refusal.overtaken.message())
}

test "an overtaken tab can't remove a day, or close or reopen a month, and says why" {
  set_time_limit(120s)
  is_closed = each(false, true)
  (first, second) = after_failed_save(is_march_closed: is_closed)
  enter_at(second, 1, 1, "190")
  left = saved(second)
  why = "Another tab has saved since this one couldn't"

  remove_from_sheet(first, "Apr 1")
  expect first.count(css(".toast"), showing: why) == 1
  wait(1m)
  expect first.count(css(".toast")) == 0

  first.click(role(:tab, "Statement"))
  first.click(if is_closed { "Reopen March 2026…" } else { "Close March 2026…" })
  if is_closed { first.click("Reopen") }
  expect first.count(css("dialog")) == 0 and first.count(css(".toast"), showing: why) == 1
  expect saved(second) == left
}

test "a tab that has dropped its version can be overtaken again, and then goes on as usual" {
  set_time_limit(120s)
  (first, second) = after_failed_save()
  enter_at(second, 1, 1, "190")
  drop_version(first)
  first.set_storage_full(true)
  enter_at(first, 1, 0, "170")
  first.set_storage_full(false)
  expect line_texts(first, 1)[..3] == ["170.00", "190.00", "200.00"]
  expect first.has_text(css(".app"), "couldn't save your changes") and not is_overtaken(first)

  enter_at(second, 1, 1, "195")
  drop_version(first)
  expect line_texts(first, 1)[..3] == ["200.00", "195.00", "200.00"]
  enter_at(first, 1, 2, "180")
  expect line_texts(second, 1)[..3] == ["200.00", "195.00", "180.00"]
  first.click("Undo")
  for tab in [first, second] {
    expect line_texts(tab, 1)[..3] == ["200.00", "195.00", "200.00"] and tab.is_disabled("Undo")
  }
}

test "if no other tab has saved, the next save that works keeps the unsaved changes" {
  (first, second) = after_failed_save()
  expect first.has_text(css(".app"), "couldn't save your changes")
  enter_at(first, 1, 2, "180")
  expect saved(second)?.days.map(day => day.shipped) == [123_456, 200, 180, 200]
  expect first.count(css(".app > .alert")) == 0
}

test "a tab keeps its version until that's confirmed, and asks before it's left only until then" {
  is_sure = each(true, false)
  (first, second) = after_failed_save()
  enter_at(second, 1, 1, "190")
  first.click("Drop this tab's version")
  first.click(if is_sure { "Drop" } else { "Cancel" })
  expect line_texts(first, 1)[0] == if is_sure { "200.00" } else { "123,456.00" }
  first.reload()
  expect first.browser_messages() == if is_sure { [] } else { ["Leave site?"] }
}

test "the sheet stops asking for its version to be dropped once it has been" {
  (first, second) = after_failed_save()
  enter_at(second, 1, 1, "190")
  first.click(cell(1, 2))
  first.paste(css("#grid"), "7")
  expect first.has_text(css("#sheet-status"), Refusal.overtaken.message())
  drop_version(first)
  expect not first.has_text(css("#sheet-status"), Refusal.overtaken.message())
}

test "a tab that has dropped its version catches up with a save that it misses" {
  (first, second) = after_failed_save()
  enter_at(second, 1, 1, "190")
  drop_version(first)
  var newer = saved(second) else panic("a field was saved")
  newer.days[3].shipped = 170
  miss_save(first, newer)
  enter_at(first, 1, 2, "180")
  expect saved(second)?.days.map(day => day.shipped) == [200, 190, 180, 170]
}

test "a save that can't be read isn't erased either, and is offered as a text" {
  (tab, _) = after_failed_save()
  store_text(tab, "[1, 2")
  expect is_overtaken(tab)
  drop_version(tab)
  expect stored_text(tab) == "[1, 2"
  expect tab.has_text(css(".app"), "can't be read, so this is the sample")
  enter_at(tab, 1, 0, "777")
  expect tab.stored(:unsent, "field.unread") == "[1, 2"
}

test "another tab's discarding an unreadable text isn't a save" {
  (first, second) = (open_tab("/"), open_tab("/"))
  store_text(first, "[1, 2")
  for tab in [first, second] { tab.reload() }
  fail_to_save(first)
  second.click("Discard its text")
  second.click("Discard")
  enter_at(first, 1, 1, "180")
  expect line_texts(second, 1)[..2] == ["123,456.00", "180.00"]
}

// An overtaken tab has unsaved changes, and another has saved since.
type Standing = in_step | unsaved | overtaken
type Move = entry | undo | redo | reload | drop

const moves: List<Move> = [:entry, :entry, :entry, :entry, :undo, :undo, :redo, :reload, :drop]

fn shown_shipments(tab: BrowserTab) -> List<Text> { line_texts(tab, 1)[..4] }

fn saved_shipments(tab: BrowserTab) -> List<Text> {
  field = saved(tab) else panic("a field was saved")
  field.days.map(day => words.barrels(day.shipped))
}

test "whichever saves fail, a tab saves over nothing but what its own field was made from" {
  set_time_limit(120s)
  var rng = random.new(each(1, 2, 3))
  tabs = [open_field(small_field()), open_tab("/"), open_tab("/")]
  var standings = List.filled(tabs.size, Standing.in_step)
  for count in 1..=60 {
    (at, move, day) = (rng.below(tabs.size), moves[rng.below(moves.size)], rng.below(4))
    (tab, is_full) = (tabs[at], rng.below(3) == 0)
    (was_saved, was_shown) = (saved_shipments(tab), shown_shipments(tab))
    tab.set_storage_full(is_full)
    match move {
      :entry => {
        enter_at(tab, 1, day, "{count}")
        tab.press("escape")
      }
      :undo => tab.press_in(css("#grid"), "ctrl+z")
      :redo => tab.press_in(css("#grid"), "ctrl+shift+z")
      :reload => tab.reload()
      :drop => if is_overtaken(tab) { drop_version(tab) }
    }

    (now_saved, now_shown) = (saved_shipments(tab), shown_shipments(tab))
    if move == :reload or (move == :drop and standings[at] == :overtaken) {
      expect now_saved == was_saved
      standings[at] = :in_step
    } else if standings[at] == :overtaken {
      expect (now_saved, now_shown) == (was_saved, was_shown)
    } else {
      typed = List.filled_by(4, it => if it == day { "{count}.00" } else { was_shown[it] })
      if move == :entry { expect now_shown == typed }
      if move == :entry and not is_full { expect now_saved == typed }
      standings[at] = if now_shown == now_saved { :in_step } else { :unsaved }
    }

    for other, standing in copy standings {
      if standing == :in_step { expect shown_shipments(tabs[other]) == now_saved }
      if standing == :unsaved and now_saved != was_saved { standings[other] = :overtaken }
      expect is_overtaken(tabs[other]) == (standings[other] == :overtaken)
    }
  }
}
