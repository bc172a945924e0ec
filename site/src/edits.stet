// The ways to change the field. Each is made to the newest saved field, or is refused, so a caller
// needn't catch up first. `begun_in` is the field's stamp from when the user began the edit.
import page
import ./book
import ./history
import ./notices
import ./rules/changes { changed_months }
import ./rules/field { Field, Stamp }
import ./rules/refusal { Refusal }
import ./rules/well { Well, WellTag }

// Every edit is saved here, so that none can change a closed month unnoticed.
fn save_and_warn(begun_in: Stamp, next_of: fn(Field) -> Field? fails Refusal) fails Refusal {
  book.update(begun_in, newest => {
    next = try next_of(newest)
    is_replacement = next.stamp != newest.stamp
    changed = if is_replacement { [] } else { changed_months(newest, next) }
    if not changed.is_empty() { notices.warn_of_change(changed) }
    next
  })
}

// Makes a change as one step to undo. If it fails partway, none of it is kept. The field that it's
// given may not be the one on screen, so it has to find its own wells and days.
pub fn change(begun_in: Stamp, make_change: fn(edit Field) fails Refusal) fails Refusal {
  save_and_warn(begun_in, newest => {
    var next = copy newest
    make_change(edit next)
    if next == newest { return none }
    history.record(newest)
    next
  })
}

// Changes one well's tests or downtime.
pub fn change_records(begun_in: Stamp, tag: WellTag, make_change: fn(edit Well)) {
  change(begun_in, field => {
    place = field.place_of(tag) else fail Refusal.cell_gone
    make_change(edit field.wells[place])
  })
}

// A field with the same records leaves nothing to undo, but it's a replacement all the same.
pub fn replace(begun_in: Stamp, next: Field) {
  save_and_warn(begun_in, newest => {
    if not next.same_but_stamp(newest) { history.record(newest, is_replacement: true) }
    Field { ..next, stamp: page.uuid() }
  })
}

// These are refused only once another tab has saved, and by then there's no step left to take.
pub fn undo() {
  save_and_warn(book.stamp, newest => history.step_back(newest)) catch _ {}
}

pub fn redo() {
  save_and_warn(book.stamp, newest => history.step_forward(newest)) catch _ {}
}
