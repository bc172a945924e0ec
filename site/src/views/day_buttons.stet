// The buttons that add days to the sheet, and take the last one off.
import icons { Icon }
import time { Date }
import widgets/menus
import widgets/toasts
import ../book
import ../edits
import ../notices { warn_of_refusal }
import ../rules/calendar { add_days_through, next_day, remove_last_day }
import ../rules/refusal { Refusal }
import ../screen
import ../words
import ./earlier_dialog { EarlierDialog }

fn add_through(last: Date) {
  first = next_day(book.field) else return
  edits.change(book.stamp, field => add_days_through(edit field, last)) catch refusal {
    warn_of_refusal(refusal)
    return
  }

  screen.show_cell(:level, first)
}

fn remove_day() {
  named = book.field.last_day()
  edits.change(book.stamp, field => {
    if field.last_day() != named { fail Refusal.last_day_moved }
    remove_last_day(edit field)
  }) catch refusal {
    warn_of_refusal(refusal)
    return
  }

  toasts.show("Removed {words.day(named)}. Undo brings it back.")
}

pub view DayButtons() {
  var is_adding_earlier = false

  // A save that this tab missed mustn't refuse a form that was opened after it.
  fn begin_adding_earlier() {
    book.catch_up()
    @is_adding_earlier = true
  }

  next = next_day(book.field) else return
  month_end = next.year_month().last_day()

  <div class="day-buttons">
    <button class="small primary" on.click={add_through(next)}>
      <Icon name={icons.plus}/>"Add {words.day(next)}"
    </button>
    <menus.Menu class="small ghost icon" aria-label="More for days">
      view label() { <Icon name={icons.ellipsis}/> }
      <menus.MenuItem on.click={add_through(month_end)}>
        "Add every day to {words.day(month_end)}"
      </menus.MenuItem>
      <menus.MenuItem on.click={begin_adding_earlier()}>"Add earlier days…"</menus.MenuItem>
      <menus.MenuItem disabled={book.field.days.size == 1} on.click={remove_day()}>
        "Remove {words.day(book.field.last_day())}"
      </menus.MenuItem>
    </menus.Menu>
  </div>
  if @is_adding_earlier { <EarlierDialog on.close={@is_adding_earlier = false}/> }
}
