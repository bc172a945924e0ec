// Puts another field in place of the one that's open.
import widgets/dialog
import ./book
import ./cursor
import ./rules/field { Field }
import ./rules/sample { sample_field }
import ./screen

// Asks first, unless there's only the untouched sample to lose. Returns whether it went ahead.
pub fn replace_field(next: Field) -> Bool {
  book.catch_up()
  if book.field != sample_field() {
    is_sure = await dialog.confirm(
      "Replace {book.field.name}?",
      detail: "This browser keeps one field. After a reload, or a save in another tab, only a backup can bring it back.",
      accept: "Replace",
      is_destructive: true,
    )
    if not is_sure { return false }
  }

  book.change(field => field = next)
  book.show_month(next.last_day().year_month())
  cursor.jump_to(:level, next.last_day())
  screen.show_tab(:sheet)
  true
}
