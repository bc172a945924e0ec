// The input that a cell is typed in, and its keys.
import browser
import extra/data_table/cells { Move }
import ../cursor
import ../typing { Draft }
import ./sheet_keys { tab_step }

fn step_after(event: KeyEvent, draft: Draft) -> Move? {
  match event.key {
    "Enter" => if event.shift { :up } else { :down }
    "Tab" => tab_step(event)
    "ArrowUp" => :up
    "ArrowDown" => :down
    "ArrowLeft" if draft.was_typed_over => :back
    "ArrowRight" if draft.was_typed_over => :forward
    else => none
  }
}

fn on_key_down(event: KeyEvent) {
  draft = typing.draft else return
  event.stop_propagation()
  if event.key == "Escape" {
    typing.cancel()
  } else {
    step = step_after(event, draft) else return
    event.prevent_default()
    if not typing.keep() { return }
    cursor.move(step)
  }

  Window.focus("grid")
}

// Looking up a number in another window mustn't save the half that's been typed.
fn leave_unless_away() {
  if browser.document.has_focus() { typing.leave() }
}

// A press in the input places its caret, so it's kept from the cell around it.
pub view CellEditor(draft: Draft, label: Str) {
  <input
    id="cell-editor"
    aria-label={label}
    aria-invalid={not typing.problem.is_empty()}
    aria-describedby="sheet-status"
    autofocus
    autocomplete="off"
    value={draft.text}
    on.input={typing.set_text(value)}
    on.keydown={on_key_down(event)}
    on.pointerdown={event.stop_propagation()}
    on.mousedown={event.stop_propagation()}
    on.blur={leave_unless_away()}
  />
}
