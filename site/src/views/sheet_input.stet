// The sheet's keys and pointer, and the field that a cell is typed in.
import browser
import unicode
import extra/data_table/cells { Cell, Move, move_for }
import ../cursor
import ../editing { Draft }

var is_dragging = false

// The button may be let go outside the sheet, or in another window.
task end_drag {
  run while @is_dragging

  await Window.wait_for(["pointerup", "pointercancel", "blur"])
  @is_dragging = false
}

pub fn point_at(cell: Cell, event: PointerEvent) {
  if event.button != 0 or event.touch { return }
  editing.leave()
  cursor.go_to(cell, extend: event.shift)
  @is_dragging = true
}

// A finger moves the cursor only with a whole tap, so that it can scroll the sheet freely.
pub fn tap(cell: Cell) {
  if cell == cursor.cell { return }
  editing.leave()
  cursor.go_to(cell)
}

pub fn drag_over(cell: Cell) {
  if @is_dragging and editing.draft is none { cursor.go_to(cell, extend: true) }
}

// Letters and "?" are left for the shortcuts. Any other sign begins an entry, even one that will be
// refused, or else "-50" would be taken for 50.
fn begins_entry(key: Str) -> Bool {
  key.char_count() == 1
    and key.chars.all(sign => not unicode.is_letter(sign) and sign is not '?' | ' ')
}

pub fn press_on_sheet(event: KeyEvent) {
  if event.in_text_field or event.alt { return }
  is_command = event.ctrl or event.meta
  if move_for(event.key, is_command, false) is some(step) {
    editing.leave()
    cursor.move(step, extend: event.shift)
  } else {
    match event.key {
      "Enter" | "F2" => editing.begin()
      "Delete" | "Backspace" => editing.clear_block()
      "c" | "C" if is_command => editing.copy_block()
      key if not is_command and begins_entry(key) => editing.begin(typed: key)
      else => return
    }
  }

  event.prevent_default()
}

fn step_after(event: KeyEvent, draft: Draft) -> Move? {
  match event.key {
    "Enter" => if event.shift { :up } else { :down }
    "Tab" => if event.shift { :back } else { :forward }
    "ArrowUp" => :up
    "ArrowDown" => :down
    "ArrowLeft" if draft.was_typed_over => :back
    "ArrowRight" if draft.was_typed_over => :forward
    else => none
  }
}

fn press_in_editor(event: KeyEvent) {
  draft = editing.draft else return
  event.stop_propagation()
  if event.key == "Escape" {
    editing.cancel()
  } else {
    step = step_after(event, draft) else return
    event.prevent_default()
    if not editing.keep() { return }
    cursor.move(step)
  }

  Window.focus("grid")
}

// Looking up a number in another window mustn't save the half that's been typed.
fn leave_unless_away() {
  if browser.document.has_focus() { editing.leave() }
}

pub view CellEditor(draft: Draft, label: Str) {
  <input
    id="cell-editor"
    aria-label={label}
    aria-invalid={not editing.problem.is_empty()}
    aria-describedby="sheet-status"
    autofocus
    autocomplete="off"
    value={draft.text}
    on.input={editing.set_text(value)}
    on.keydown={press_in_editor(event)}
    on.pointerdown={event.stop_propagation()}
    on.blur={leave_unless_away()}
  />
}
