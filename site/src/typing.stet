// Typing, clearing, copying and pasting on the daily sheet.
import extra/data_table/cells { Cell }
import extra/data_table/clipboard_text
import widgets/toasts
import ./book
import ./cursor
import ./edits
import ./layout { cell_text, spot_at }
import ./rules/entry { Spot, enter, text_at }
import ./rules/field { Stamp }
import ./rules/refusal { Refusal }
import ./viewing

// An entry that hasn't been kept yet. It goes in all the `spots` that were selected when it began.
// If it began by typing over the cell, the left and right arrows leave it, as in a spreadsheet.
// Until something has been typed in it, there's nothing to keep.
pub data Draft {
  begun_in: Stamp,
  spots: List<Spot>,
  shown_at: Spot,
  text: Text,
  was_typed_over: Bool,
  is_typed_in: Bool,
}

pub var draft: Draft? = none

// Why the last entry was refused.
pub var problem = ""

// The clipboard has only numbers, for a spreadsheet's sake, so their causes are kept here. A cell
// that has no cause is blank.
data Copied { text: Text, causes: List<List<Text>> }

var last_copy: Copied? = none

fn spot_of(cell: Cell) -> Spot? {
  spot_at(book.field, cursor.layer, cursor.lines[cell.line], viewing.month.days[cell.column].date())
}

fn selected_spots() -> List<Spot> {
  var spots = List<Spot>()
  for line in cursor.block.top..=cursor.block.bottom {
    for column in cursor.block.left..=cursor.block.right {
      if spot_of(Cell { line, column }) is some(spot) { spots.push(spot) }
    }
  }

  spots
}

fn why_not_editable(cell: Cell) -> Text {
  match cursor.lines[cell.line] {
    :well(_) if cursor.layer == :hours => Refusal.out_of_service.message()
    :well(_) => "Barrels are worked out. Choose Hours open or Test rates to change a well."
    else => "That line is worked out from the others."
  }
}

// A well's barrels can't be typed, so the sheet turns to the hours that they come from.
pub fn begin(typed: Str? = none) {
  leave()
  cursor.stay()
  if cursor.line is :well(_) and cursor.layer is :allocated | :lost { cursor.show_layer(:hours) }
  spot = spot_of(cursor.cell) else {
    @problem = why_not_editable(cursor.cell)
    return
  }

  text = if typed is some(key) { Text(key) } else { text_at(book.field, spot) }
  @draft = Draft {
    begun_in: book.stamp,
    spots: selected_spots(),
    shown_at: spot,
    text,
    was_typed_over: typed is not none,
    is_typed_in: typed is not none,
  }

  @problem = ""
  cursor.reveal_cell()
}

pub fn set_text(text: Str) {
  if edit @draft is some(open) { (open.text, open.is_typed_in) = (text, true) }
  @problem = ""
}

pub fn cancel() {
  @draft = none
  @problem = ""
}

// Makes all of the entries or none, and returns whether it did.
fn enter_all(begun_in: Stamp, entries: [(Spot, Text)]) -> Bool {
  edits.change(
    begun_in,
    field => for (spot, text) in entries { enter(edit field, spot, text) },
  ) catch refusal {
    @problem = refusal.message()
    return false
  }

  @problem = ""
  true
}

// Returns false, and leaves the draft open to be corrected, if it's refused.
pub fn keep() -> Bool {
  open = @draft else return true
  if open.is_typed_in and not enter_all(open.begun_in, open.spots.map(spot => (spot, open.text))) {
    return false
  }

  @draft = none
  true
}

// Going elsewhere keeps a good entry. A bad one is dropped, but not silently.
pub fn leave() {
  if not keep() {
    toasts.show("“{@draft?.text else ""}” wasn't kept. {@problem}", kind: :warning)
  }

  cancel()
}

pub fn clear_block() {
  spots = selected_spots()
  if spots.is_empty() {
    @problem = why_not_editable(cursor.cell)
    return
  }

  _ = enter_all(book.stamp, spots.map(spot => (spot, "")))
}

fn copied_text(cell: Cell) -> Text {
  if spot_of(cell) is some(spot) { return text_at(book.field, spot) }
  shown =
    cell_text(book.field, cursor.layer, cursor.lines[cell.line], viewing.month.days[cell.column])
  shown.replace(",", "").replace("−", "-")
}

fn copied_cause(cell: Cell) -> Text {
  some(:hours(tag, date)) = spot_of(cell) else return ""
  place = book.field.place_of(tag) else return ""
  book.field.wells[place].cause_on(date)?.label else ""
}

fn map_block(text_of: fn(Cell) -> Text) -> List<List<Text>> {
  block = cursor.block
  List.filled_by(block.bottom - block.top + 1, down => {
    List.filled_by(block.right - block.left + 1, across => {
      text_of(Cell { line: block.top + down, column: block.left + across })
    })
  })
}

pub action copy_block() {
  restart if running

  text = clipboard_text.write(map_block(copied_text))
  causes = map_block(copied_cause)
  if await Clipboard.write(text) {
    @last_copy = Copied { text, causes }
  } else {
    @problem = "This browser wouldn't copy it."
  }
}

// Something else has been copied, which may read the same.
pub fn forget_causes() { @last_copy = none }

fn lay_over_sheet(values: [List<Text>]) -> List<cells.Pasted>? {
  block = cursor.block
  cells.paste(
    values,
    List.filled_by(cursor.lines.size - block.top, down => Size(block.top + down)),
    viewing.month.days.size - block.left,
    block.bottom - block.top + 1,
    block.right - block.left + 1,
  )
}

// A browser may change the line endings on the way through the clipboard.
fn causes_copied_with(text: Str) -> List<cells.Pasted>? {
  own = try @last_copy
  if own.text.replace("\r", "") != text.replace("\r", "") { return none }
  lay_over_sheet(own.causes)
}

// `html` is the clipboard's other form, which a spreadsheet gives and this page doesn't.
pub fn paste(text: Str, html: Str) {
  if text.is_empty() { return }
  rows = lay_over_sheet(clipboard_text.read(text)) else {
    @problem = "Nothing was pasted, since it runs past the edge of the sheet."
    return
  }

  causes = if html.is_empty() { causes_copied_with(text) } else { none }
  var entries = List<(Spot, Text)>()
  for down, row in rows {
    for across, typed in row.texts {
      cell = Cell { line: row.row, column: cursor.block.left + across }
      if spot_of(cell) is some(spot) {
        cause = if spot is :hours(_, _) and causes is some(laid) {
          laid[down].texts[across]
        } else {
          ""
        }

        entries.push((spot, "{typed} {cause}"))
      } else if not typed.is_blank() {
        @problem = "Nothing was pasted. {why_not_editable(cell)}"
        return
      }
    }
  }

  if not enter_all(book.stamp, entries) { @problem = "Nothing was pasted. {@problem}" }
}
