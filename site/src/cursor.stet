// Where the accountant is on the daily sheet. The cursor is kept as a line and a date, so it stays
// with them as days and wells come and go.
import time { Date }
import extra/data_table/cells { Block, Cell, Move }
import ./book
import ./layout { Layer, Line, lines_of }
import ./rules/well { WellTag }
import ./viewing

const lines_in_page = 10

pub var layer = Layer.allocated

// A well's place changes when an earlier one is deleted, so its line is remembered by its tag.
pub type KeptLine = fixed(Line) | well(WellTag)

var chosen_line = KeptLine.fixed(:level)
var chosen_date: Date? = none

// Where the selected block began. The cursor is its other corner.
var anchor: (KeptLine, Date)? = none

pub live lines = lines_of(viewing.month)

// A line that's gone gives way to the first, and a date that's gone to the month's last.
pub live cell = Cell {
  line: find_line(@chosen_line) else 0,
  column: find_column(@chosen_date) else viewing.month.days.size - 1,
}

pub live line = @lines[@cell.line]
pub live day = viewing.month.days[@cell.column]
pub live block = Block.between(@cell, anchor_cell() else @cell)

pub fn kept(shown: Line) -> KeptLine {
  if shown is :well(place) { :well(book.field.wells[place].tag()) } else { :fixed(shown) }
}

fn find_line(wanted: KeptLine) -> Size? {
  match wanted {
    :fixed(fixed) => @lines.find(fixed)
    :well(tag) => @lines.find(:well(try book.field.place_of(tag)))
  }
}

fn find_column(date: Date?) -> Size? { viewing.month.days.find_where(it => it.date() == date) }

// Without both of its corners there's no block, or it would take in cells that nobody chose.
fn anchor_cell() -> Cell? {
  if find_line(@chosen_line) is none or find_column(@chosen_date) is none { return none }
  (corner_line, date) = try @anchor
  Cell { line: try find_line(corner_line), column: try find_column(date) }
}

pub fn id_of(target: Cell) -> HtmlName { "cell-{target.line}-{target.column}" }

pub fn show_layer(shown: Layer) { @layer = shown }

// The target may have gone since it was drawn.
pub fn go_to(target: Cell, extend: Bool = false) {
  target_line = @lines.get(target.line) else return
  target_day = viewing.month.days.get(target.column) else return
  if not extend {
    @anchor = none
  } else if anchor_cell() is none {
    @anchor = (kept(@line), @day.date())
  }

  @chosen_line = kept(target_line)
  @chosen_date = target_day.date()
  viewing.show_month(viewing.month.name)
}

// The cursor follows the latest day until it's used. It mustn't do so in the middle of an entry.
pub fn stay() { go_to(@cell, extend: true) }

pub fn jump_to(wanted: Line, date: Date) {
  @anchor = none
  @chosen_line = kept(wanted)
  @chosen_date = date
}

pub fn move(step: Move, extend: Bool = false) {
  last = Cell { line: @lines.size - 1, column: viewing.month.days.size - 1 }
  go_to(@cell.after(step, last, lines_in_page), extend: extend)
  reveal_cell()
}

pub fn reveal_cell() { Window.scroll_into_view(id_of(@cell)) }
