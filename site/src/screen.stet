// Which part of the page is showing.
import time { Date }
import ./cursor
import ./layout { Line }
import ./viewing

pub table Tab | label: Str {
  sheet       | "Daily sheet"
  tests       | "Tests"
  losses      | "Losses"
  wells       | "Wells"
  statement   | "Statement"
}

pub var tab = Tab.sheet

pub fn show_tab(chosen: Tab) { @tab = chosen }

// Goes to a cell of the sheet, from anywhere.
pub action show_cell(line: Line, date: Date) {
  restart if running

  @tab = :sheet
  viewing.show_month(date.year_month())
  cursor.jump_to(line, date)
  await next_draw()
  cursor.reveal_cell()
  Window.focus("grid")
}
