// The form that starts the sheet on an earlier day.
import locale
import widgets/dialog
import ../book
import ../edits
import ../rules/calendar { add_earlier_days }
import ../rules/entry { read_volume }
import ../rules/refusal { Refusal }
import ../screen

pub view EarlierDialog(on.close) {
  var begun_in = book.stamp
  var shown_first = book.field.first_day
  var first_day = book.field.first_day.plus_days(-1).map(eve => eve.with_day(1))
  var opening_level = book.field.opening_level.text()
  var problem = ""

  fn add() {
    first = @first_day else fail Refusal.bad_first_day
    level = read_volume(@opening_level) else fail Refusal.bad_volume
    edits.change(@begun_in, field => add_earlier_days(edit field, @shown_first, first, level))
    on.close()
    screen.show_cell(:level, first)
  }

  <dialog.Dialog aria-label="Add earlier days" on.close={on.close()}>
    <form on.submit={add() catch refusal { @problem = refusal.message() }} on.input={@problem = ""}>
      <h2>"Add earlier days"</h2>
      <label>"New first day" <input type="date" autofocus value={edit @first_day}/></label>
      <label>
        "Tank level at the start of that day, bbl"
        <input inputmode="decimal" autocomplete="off" value={edit @opening_level}/>
      </label>
      <p class="muted">
        "The sheet now starts on {locale.date(@shown_first)}. A well whose service began that day will begin on the new first day. Other wells keep their dates, and so do all tests."
      </p>
      if not @problem.is_empty() { <p class="alert danger" role="alert">{@problem}</p> }
      <footer>
        <button type="button" on.click={on.close()}>"Cancel"</button>
        <button class="primary">"Add the days"</button>
      </footer>
    </form>
  </dialog.Dialog>
}
