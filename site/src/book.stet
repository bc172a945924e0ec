// The field that's open, its history, and the month of it that's being looked at.
import storage
import time { YearMonth }
import extra/undo
import ./rules/entry { Refusal }
import ./rules/field { Field }
import ./rules/month { report_month }
import ./rules/sample { sample_field }
import ./rules/well { Well, WellTag }

const undo_steps = 100

// Undo would erase another tab's work, so the history ends when one saves.
live saved = storage.slot(
  "field",
  sample_field(),
  area: :unsent,
  shows_notice: false,
  on.outside_change: @history.clear(),
)

var history = undo.History<Field>.new(max_steps: undo_steps)

// Until a month is chosen, the page shows the latest.
var chosen_month: YearMonth? = none

pub live field: Field = @saved.value
pub live month = report_month(@field, @chosen_month else @field.last_day().year_month())
pub live has_failed_to_save = @saved.has_failed
pub live is_unreadable = @saved.is_unreadable
pub live can_undo = @history.can_undo()
pub live can_redo = @history.can_redo()

pub fn show_month(name: YearMonth) { @chosen_month = name }

// A tab that was asleep may have missed another's save.
pub fn catch_up() { @saved.read_again() }

// Makes a change as one step to undo. If it fails partway, none of it is kept. It's made to the
// newest saved field, which may not be the one on screen, so it has to find its own wells and days.
pub fn change<E>(make_change: fn(edit Field) fails E) fails E {
  catch_up()
  var next = copy @field
  make_change(edit next)
  if next == @field { return }
  @history.record(@field)
  @saved.set(next)
}

// Changes one well's tests or downtime.
pub fn change_records(tag: WellTag, make_change: fn(edit Well)) {
  change(field => {
    place = field.place_of(tag) else fail Refusal.gone
    make_change(edit field.wells[place])
  })
}

// What a form saves for one of its inputs. One that's as it was first shown mustn't undo a change
// that another tab has made since.
pub fn merged<T: Equal + Copy>(shown: T, typed: T, current: T) -> T {
  if typed == shown { current } else { typed }
}

pub fn undo_last() {
  catch_up()
  var restored = copy @field
  if @history.undo(edit restored) { @saved.set(restored) }
}

pub fn redo_last() {
  catch_up()
  var restored = copy @field
  if @history.redo(edit restored) { @saved.set(restored) }
}
