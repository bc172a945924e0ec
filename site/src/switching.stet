// Puts another field in place of the one that's open.
import widgets/dialog
import ./book
import ./cursor
import ./edits
import ./notices { warn_of_refusal }
import ./rules/field { Field, Stamp }
import ./rules/sample { sample_field }
import ./screen
import ./viewing

// Asks first, unless there's only the untouched sample to lose. Returns whether it went ahead.
pub fn replace_field(begun_in: Stamp, next: Field) -> Bool {
  {
    book.catch_up()
    book.check_may_save(begun_in)
    if not book.field.same_but_stamp(sample_field()) {
      is_sure = await dialog.confirm(
        "Replace {book.field.name}?",
        detail: "This browser keeps one field. After a reload, or a save in another tab, only a backup can bring it back.",
        accept: "Replace",
        is_destructive: true,
      )
      if not is_sure { return false }
    }

    edits.replace(begun_in, next)
  } catch refusal {
    warn_of_refusal(refusal)
    return false
  }

  viewing.show_month(next.last_day().year_month())
  cursor.jump_to(:level, next.last_day())
  screen.show_tab(:sheet)
  true
}
