// The field that's open, its history, and the month of it that's being looked at.
import storage
import time { YearMonth }
import extra/undo
import ./rules/entry { Refusal }
import ./rules/field { Field }
import ./rules/files { read_backup }
import ./rules/month { report_month }
import ./rules/sample { sample_field }
import ./rules/well { Well, WellTag }

const undo_steps = 100
const field_key = "field"

// Undo would erase another tab's work, so the history ends when one saves.
live saved = storage.slot(
  field_key,
  sample_field(),
  area: :unsent,
  shows_notice: false,
  on.outside_change: @history.clear(),
)

var history = undo.History<Field>.new(max_steps: undo_steps)

// Each saved field that couldn't be read, and that hasn't been discarded.
pub var unreadable_texts = Set<Text>()

live other_tabs = storage.watch(field_key, on.outside_change: catch_up())

task find_at_start { find_unreadable() }

// Until a month is chosen, the page shows the latest.
var chosen_month: YearMonth? = none

pub live field: Field = @saved.value
pub live month = report_month(@field, @chosen_month else @field.last_day().year_month())
pub live has_failed_to_save = @saved.has_failed
pub live can_undo = @history.can_undo()
pub live can_redo = @history.can_redo()

pub fn show_month(name: YearMonth) { @chosen_month = name }

// A tab that was asleep may have missed another's save.
pub fn catch_up() {
  @saved.read_again()
  find_unreadable()
}

// A text that can't be read stays in the slot until the next save, which first copies it to a key
// such as "field.unread" or "field.unread.2". If there's no room for that, the save fails.
fn unreadable_by_key() -> Map<Text, Text> {
  var found = Map<Text, Text>()
  for key in Storage.keys(:unsent) {
    is_in_doubt = key == field_key and (@saved.is_unreadable or @saved.has_failed)
    if not is_in_doubt and not key.starts_with("{field_key}.unread") { continue }
    text = Storage.get(:unsent, key) else continue
    if not is_in_doubt or read_backup(text) is none { found[key] = text }
  }

  found
}

fn find_unreadable() { @unreadable_texts = Set.of(unreadable_by_key().values()) }

pub fn discard_unreadable(text: Str) {
  catch_up()
  unsaved = if @saved.has_failed { some(copy @field) } else { none }
  for key, kept in unreadable_by_key() {
    if kept == text { _ = Storage.set(:unsent, key, none) }
  }

  // Emptying the slot mustn't drop the entries that there was no room to save.
  if unsaved is some(on_screen) { @saved.set(on_screen) }
  find_unreadable()
}

// Makes a change as one step to undo. If it fails partway, none of it is kept. It's made to the
// newest saved field, which may not be the one on screen, so it has to find its own wells and days.
pub fn change<E>(make_change: fn(edit Field) fails E) fails E {
  catch_up()
  var next = copy @field
  make_change(edit next)
  if next == @field { return }
  @history.record(@field)
  @saved.set(next)
}

// Changes one well's tests or downtime.
pub fn change_records(tag: WellTag, make_change: fn(edit Well)) {
  change(field => {
    place = field.place_of(tag) else fail Refusal.gone
    make_change(edit field.wells[place])
  })
}

// What a form saves for one of its inputs. One that's as it was first shown mustn't undo a change
// that another tab has made since.
pub fn merged<T: Equal + Copy>(shown: T, typed: T, current: T) -> T {
  if typed == shown { current } else { typed }
}

pub fn undo_last() {
  catch_up()
  var restored = copy @field
  if @history.undo(edit restored) { @saved.set(restored) }
}

pub fn redo_last() {
  catch_up()
  var restored = copy @field
  if @history.redo(edit restored) { @saved.set(restored) }
}
