// Where the accountant is on the daily sheet. The cursor is kept as a line and a date, so it stays
// with them as days and wells come and go.
import time { Date }
import extra/data_table/cells { Block, Cell, Move }
import ./book
import ./layout { Layer, Line, lines_of }

const lines_in_page = 10

pub var layer = Layer.allocated

var chosen_line = Line.level
var chosen_date: Date? = none

// The other corner of the selected block, if that has more than one cell.
var anchor: (Line, Date)? = none

pub live lines = lines_of(book.month)
pub live cell = cell_at(@chosen_line, @chosen_date)
pub live line = @lines[@cell.line]
pub live day = book.month.days[@cell.column]

pub live block = Block.between(@cell, match @anchor {
  some((corner_line, date)) if date.year_month() == book.month.name => cell_at(corner_line, date)
  else => @cell
})

// A line that's gone gives way to the first, and a date that's gone to the month's last.
fn cell_at(wanted: Line, date: Date?) -> Cell {
  days = book.month.days
  Cell {
    line: @lines.find(wanted) else 0,
    column: days.find_where(it => it.date() == date) else days.size - 1,
  }
}

pub fn id_of(target: Cell) -> HtmlName { "cell-{target.line}-{target.column}" }

pub fn show_layer(shown: Layer) { @layer = shown }

pub fn go_to(target: Cell, extend: Bool = false) {
  @anchor = if extend { @anchor else (@line, @day.date()) } else { none }
  @chosen_line = @lines[target.line]
  @chosen_date = book.month.days[target.column].date()
}

pub fn jump_to(wanted: Line, date: Date) {
  @anchor = none
  @chosen_line = wanted
  @chosen_date = date
}

pub fn move(step: Move, extend: Bool = false) {
  last = Cell { line: @lines.size - 1, column: book.month.days.size - 1 }
  go_to(@cell.after(step, last, lines_in_page), extend: extend)
  reveal_cell()
}

pub fn reveal_cell() { Window.scroll_into_view(id_of(@cell)) }
