// The sheet's keys and pointer, and the field that a cell is typed in.
import browser
import unicode
import extra/data_table/cells { Cell, Move, move_for }
import ../cursor
import ../typing { Draft }

// A hand may slip this far in the middle of a click.
const slip_pixels = 4.0

// A press may shift the page, so the pointer is judged by its place in the window, and not by what
// has come to be under it. `hover` is from just before `press`, by when the page may have shifted.
var hover = PointerEvent {}
var press = PointerEvent {}

// Whether the latest press was where the one before it had been.
var is_same_place = false

type Button = up | down | dragging

var button = Button.up

// The button may be let go outside the sheet, or in another window.
task end_drag {
  run while @button != :up

  await Window.wait_for(["pointerup", "pointercancel", "blur"])
  @button = :up
}

fn is_near_press(event: PointerEvent) -> Bool {
  max((event.client_x - @press.client_x).abs(), (event.client_y - @press.client_y).abs())
    <= slip_pixels
}

fn is_where_cell_was(event: PointerEvent) -> Bool {
  (left, top) = (@hover.client_x - @hover.x, @hover.client_y - @hover.y)
  left <= event.client_x < left + @hover.width and top <= event.client_y < top + @hover.height
}

// A finger drags to scroll the sheet, and not to select.
pub fn hold(event: PointerEvent) {
  @is_same_place = is_near_press(event)
  @press = event
  if event.button == 0 and not event.touch { @button = :down }
}

// The side panel's entry is kept before a mouse's press, but only in the middle of a finger's tap.
pub fn wait_for_end_of_tap() {
  if @press.touch { await Window.wait_for(["mouseup"]) }
}

// This is for a mousedown, which a finger sends only for a whole tap.
pub fn point_at(cell: Cell, event: PointerEvent) {
  if event.button != 0 { return }

  // A double click belongs to the cell that it began on.
  if event.click_count < 2 or not @is_same_place { cursor.go_to(cell, extend: event.shift) }

  // This comes last, since it may bring in another tab's save, which moves the wells' lines.
  typing.leave()
}

pub fn move_over(cell: Cell, event: PointerEvent) {
  match @button {
    :up => @hover = event
    :down if is_near_press(event) or is_where_cell_was(event) => {}
    :down | :dragging => {
      @button = :dragging
      if typing.draft is none and cell != cursor.cell { cursor.go_to(cell, extend: true) }
    }
  }
}

// Letters and "?" are left for the shortcuts. Any other sign begins an entry, even one that will be
// refused, or else "-50" would be taken for 50.
fn begins_entry(key: Str) -> Bool {
  key.char_count() == 1
    and key.chars.all(sign => not unicode.is_letter(sign) and sign is not '?' | ' ')
}

// Tab moves along the days, except straight after Escape, when it's the way out of the sheet.
var is_after_escape = false

pub fn forget_escape() { @is_after_escape = false }

fn tab_step(event: KeyEvent) -> Move {
  if event.shift { :back } else { :forward }
}

pub fn press_on_sheet(event: KeyEvent) {
  // Shift comes before the Tab of Shift+Tab. An Escape that's held may have dropped an entry.
  if event.key == "Shift" or (event.key == "Escape" and event.repeat) { return }
  was_after_escape = copy @is_after_escape
  @is_after_escape = event.key == "Escape"

  if event.in_text_field or event.alt { return }
  is_command = event.ctrl or event.meta
  if event.key == "Tab" {
    if was_after_escape or is_command { return }
    typing.leave()
    cursor.move(tab_step(event))
  } else if move_for(event.key, is_command, false) is some(step) {
    typing.leave()
    cursor.move(step, extend: event.shift)
  } else {
    match event.key {
      "Enter" | "F2" => typing.begin()
      "Delete" | "Backspace" => typing.clear_block()
      "c" | "C" if is_command => typing.copy_block()
      key if not is_command and begins_entry(key) => typing.begin(typed: key)
      else => return
    }
  }

  event.prevent_default()
}

fn step_after(event: KeyEvent, draft: Draft) -> Move? {
  match event.key {
    "Enter" => if event.shift { :up } else { :down }
    "Tab" => tab_step(event)
    "ArrowUp" => :up
    "ArrowDown" => :down
    "ArrowLeft" if draft.was_typed_over => :back
    "ArrowRight" if draft.was_typed_over => :forward
    else => none
  }
}

fn press_in_editor(event: KeyEvent) {
  draft = typing.draft else return
  event.stop_propagation()
  if event.key == "Escape" {
    typing.cancel()
  } else {
    step = step_after(event, draft) else return
    event.prevent_default()
    if not typing.keep() { return }
    cursor.move(step)
  }

  Window.focus("grid")
}

// Looking up a number in another window mustn't save the half that's been typed.
fn leave_unless_away() {
  if browser.document.has_focus() { typing.leave() }
}

pub view CellEditor(draft: Draft, label: Str) {
  <input
    id="cell-editor"
    aria-label={label}
    aria-invalid={not typing.problem.is_empty()}
    aria-describedby="sheet-status"
    autofocus
    autocomplete="off"
    value={draft.text}
    on.input={typing.set_text(value)}
    on.keydown={press_in_editor(event)}
    on.pointerdown={event.stop_propagation()}
    on.mousedown={event.stop_propagation()}
    on.blur={leave_unless_away()}
  />
}
