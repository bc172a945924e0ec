// The field that's open, its history, and the month of it that's being looked at.
import storage
import time { YearMonth }
import extra/undo
import ./rules/field { Field }
import ./rules/month { report_month }
import ./rules/sample { sample_field }

const undo_steps = 100

// Undo would erase another tab's work, so the history ends when one saves.
live saved = storage.slot(
  "field",
  sample_field(),
  area: :unsent,
  shows_notice: false,
  on.outside_change: @history.clear(),
)

var history = undo.History<Field>.new(max_steps: undo_steps)

// Until a month is chosen, the page shows the latest.
var chosen_month: YearMonth? = none

pub live field: Field = @saved.value
pub live month = report_month(@field, @chosen_month else @field.last_day().year_month())
pub live has_failed_to_save = @saved.has_failed
pub live is_unreadable = @saved.is_unreadable
pub live can_undo = @history.can_undo()
pub live can_redo = @history.can_redo()

pub fn show_month(name: YearMonth) { @chosen_month = name }

// Saves a new version of the field, as one step to undo.
pub fn save(next: Field) {
  if next == @field { return }
  @history.record(@field)
  @saved.set(next)
}

// If the change fails partway, none of it is kept.
pub fn change<E>(make_change: fn(edit Field) fails E) fails E {
  var next = copy @field
  make_change(edit next)
  save(next)
}

pub fn undo_last() {
  var restored = copy @field
  if @history.undo(edit restored) { @saved.set(restored) }
}

pub fn redo_last() {
  var restored = copy @field
  if @history.redo(edit restored) { @saved.set(restored) }
}
