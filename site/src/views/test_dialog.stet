// The form that records a well test.
import locale
import time { Date }
import widgets/dialog
import widgets/toasts
import ../book
import ../edits
import ../rules/entry { read_volume }
import ../rules/field { Stamp }
import ../rules/refusal { Refusal }
import ../rules/well { Test, WellTag }
import ../words

data Form {
  begun_in: Stamp,
  well: WellTag,
  date: Date?,
  latest_date: Date,
  rate: Text = "",
  note: Text = "",
}

var form: Form? = none

// A test can't be from the future, where it would hide that its well needs another.
pub fn open_test_dialog(well: WellTag) {
  last_day = book.field.last_day()
  today = locale.local_date(Clock.now()) else last_day
  @form = Form { begun_in: book.stamp, well, date: last_day, latest_date: max(today, last_day) }
}

pub view TestDialog() {
  if @form is some(open) { <TestForm form={edit open}/> }
}

fn close() { @form = none }

view TestForm(edit form: Form) {
  var problem = ""
  live chosen = book.field.place_of(@form.well)

  fn choose(place: Size?) { @form.well = book.field.wells[place else return].tag() }

  fn record() {
    date = @form.date else return
    rate = read_volume(@form.rate) else fail Refusal.bad_volume
    test = Test { rate, note: @form.note.trim() }
    edits.change_records(@form.begun_in, @form.well, well => well.set_test(date, test))
    toasts.show("Recorded {@form.well.name}'s test of {words.day(date)}.", kind: :success)
    close()
  }

  <dialog.Dialog aria-label="Record a test" on.close={close()}>
    <form
      on.submit={record() catch refusal { @problem = refusal.message() }}
      on.input={@problem = ""}
    >
      <h2>"Record a test"</h2>
      <div class="field-pair">
        <label>
          "Well"
          <select value={@chosen} on.change={choose(value)}>
            if @chosen is none { <option value="">"Choose a well"</option> }
            for place, option in book.field.wells { <option value={place}>{option.name}</option> }
          </select>
        </label>
        <label>
          "Date" <input type="date" required max={@form.latest_date} value={edit @form.date}/>
        </label>
      </div>
      <label>
        "Barrels a day"
        <input autofocus inputmode="decimal" autocomplete="off" value={edit @form.rate}/>
      </label>
      if @chosen is some(place) and @form.date is some(date) {
        well = book.field.wells[place]
        if well.tests.get(date) is some(test) {
          <p class="alert warning">
            "This replaces that day's test of {words.barrels(test.rate)}."
          </p>
        } else if well.test_before(date) is some(test) {
          <p class="muted">
            "The test before it was {words.barrels(test.rate)}, on {words.day(test.date)}."
          </p>
        }
      }
      <label>"Note, if any" <input autocomplete="off" value={edit @form.note}/></label>
      if not @problem.is_empty() { <p class="alert danger" role="alert">{@problem}</p> }
      <footer>
        <button type="button" on.click={close()}>"Cancel"</button>
        <button class="primary">"Save test"</button>
      </footer>
    </form>
  </dialog.Dialog>
}
