// What a mouse or a finger does on the sheet's cells. Each `on_` function handles the cell's event
// of that name, and they're in the order that a gesture meets them:
//
//   a click or a drag   mouse move, pointer down, mouse down, any more moves, and `end_press`
//   a tap               pointer down, and then mouse down once the finger has lifted
//   a double click      two of either, and then double click
//
// A press may shift the page, so the pointer is judged by its place in the window, and not by what
// has come to be under it.
import extra/data_table/cells { Cell }
import ../cursor
import ../typing

// A hand may slip this far in the middle of a click.
const slip_pixels = 4.0

type Stage = hovering | pressing | dragging

data Gesture {
  stage: Stage = :hovering,
  // The last move before the press. It has the cell's place from before any shift of the page.
  hover: PointerEvent = PointerEvent {},
  press: PointerEvent = PointerEvent {},
  is_where_last_press_was: Bool = false,
}

var gesture = Gesture {}

fn Gesture.is_near_press(self, event: PointerEvent) -> Bool {
  max((event.client_x - @press.client_x).abs(), (event.client_y - @press.client_y).abs())
    <= slip_pixels
}

fn Gesture.is_where_cell_was(self, event: PointerEvent) -> Bool {
  (left, top) = (@hover.client_x - @hover.x, @hover.client_y - @hover.y)
  left <= event.client_x < left + @hover.width and top <= event.client_y < top + @hover.height
}

// This only notes the press. A finger starts no drag, since it drags to scroll the sheet.
pub fn on_pointer_down(event: PointerEvent) {
  @gesture.is_where_last_press_was = @gesture.is_near_press(event)
  @gesture.press = event
  if event.button == 0 and not event.touch { @gesture.stage = :pressing }
}

// This selects the cell. A finger sends it only for a whole tap, so a scroll selects nothing.
pub fn on_mouse_down(cell: Cell, event: PointerEvent) {
  // The side panel's entry is kept before a mouse's press, but only in the middle of a tap.
  if @gesture.press.touch { await Window.wait_for(["mouseup"]) }
  if event.button != 0 { return }

  // A double click belongs to the cell that it began on.
  is_second_click = event.click_count >= 2 and @gesture.is_where_last_press_was
  if not is_second_click { cursor.go_to(cell, extend: event.shift) }

  // This comes last, since it may bring in another tab's save, which moves the wells' lines.
  typing.leave()
}

// Entering a cell counts as a move too. A press becomes a drag once it has strayed far enough.
pub fn on_mouse_move(cell: Cell, event: PointerEvent) {
  match @gesture.stage {
    :hovering => @gesture.hover = event
    :pressing if @gesture.is_near_press(event) or @gesture.is_where_cell_was(event) => {}
    :pressing | :dragging => {
      @gesture.stage = :dragging
      if typing.draft is none and cell != cursor.cell { cursor.go_to(cell, extend: true) }
    }
  }
}

// The button may be let go outside the sheet, or in another window.
task end_press {
  run while @gesture.stage != :hovering

  await Window.wait_for(["pointerup", "pointercancel", "blur"])
  @gesture.stage = :hovering
}

pub fn on_double_click() {
  if typing.draft is none { typing.begin() }
}
