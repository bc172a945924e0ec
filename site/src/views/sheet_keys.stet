// What the keys do on the sheet. While an entry is open, they go to cell_editor.stet instead.
import unicode
import extra/data_table/cells { Move, move_for }
import ../cursor
import ../typing

// Letters and "?" are left for the shortcuts. Any other sign begins an entry, even one that will be
// refused, or else "-50" would be taken for 50.
fn begins_entry(key: Str) -> Bool {
  key.char_count() == 1
    and key.chars.all(sign => not unicode.is_letter(sign) and sign is not '?' | ' ')
}

// Tab moves along the days, except straight after Escape, when it's the way out of the sheet.
var is_after_escape = false

pub fn forget_escape() { @is_after_escape = false }

pub fn tab_step(event: KeyEvent) -> Move {
  if event.shift { :back } else { :forward }
}

pub fn on_key_down(event: KeyEvent) {
  // Shift comes before the Tab of Shift+Tab. An Escape that's held may have dropped an entry.
  if event.key == "Shift" or (event.key == "Escape" and event.repeat) { return }
  was_after_escape = copy @is_after_escape
  @is_after_escape = event.key == "Escape"

  if event.in_text_field or event.alt { return }
  is_command = event.ctrl or event.meta
  if event.key == "Tab" {
    if was_after_escape or is_command { return }
    typing.leave()
    cursor.move(tab_step(event))
  } else if move_for(event.key, is_command, false) is some(step) {
    typing.leave()
    cursor.move(step, extend: event.shift)
  } else {
    match event.key {
      "Enter" | "F2" => typing.begin()
      "Delete" | "Backspace" => typing.clear_block()
      "c" | "C" if is_command => typing.copy_block()
      key if not is_command and begins_entry(key) => typing.begin(typed: key)
      else => return
    }
  }

  event.prevent_default()
}
