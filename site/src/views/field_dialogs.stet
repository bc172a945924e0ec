// The forms that start a new field, and change the settings of this one.
import locale
import widgets/dialog
import ../book
import ../edits
import ../rules/entry { read_volume }
import ../rules/field { Day, Field, Percent }
import ../rules/merging { merged }
import ../rules/refusal { Refusal }
import ../rules/roster { add_listed_wells }
import ../switching { replace_field }

pub view NewFieldDialog(on.close) {
  var begun_in = book.stamp
  var name = ""
  var first_day = locale.local_date(Clock.now())
  var opening_level = ""
  var wells = ""
  var problem = ""

  fn typed_field() -> Field? {
    level = read_volume(@opening_level) else {
      @problem = "Check the opening tank level. {Refusal.bad_volume.message()}"
      return none
    }

    var field = Field {
      name: name_or_default(@name),
      first_day: try @first_day,
      opening_level: level,
      days: [Day {}],
      wells: [],
    }

    add_listed_wells(edit field, @wells) catch refusal {
      @problem = refusal.message()
      return none
    }

    field
  }

  // A stray click outside mustn't lose a long list of wells.
  <dialog.AlertDialog aria-label="Start a new field" on.close={on.close()}>
    <form
      on.submit={
        if typed_field() is some(field) and await replace_field(@begun_in, field) {
          await on.close()
        }
      }
      on.input={@problem = ""}
    >
      <h2>"Start a new field"</h2>
      <label>
        "Name" <input autofocus autocomplete="off" placeholder="My field" value={edit @name}/>
      </label>
      <div class="field-pair">
        <label>"First day" <input type="date" required value={edit @first_day}/></label>
        <label>
          "Opening tank level, bbl"
          <input inputmode="decimal" autocomplete="off" value={edit @opening_level}/>
        </label>
      </div>
      <label>
        "Wells"
        <textarea
          id="well-list"
          rows="5"
          placeholder={"North 1, 85\nNorth 2, 42.5\nSouth 1"}
          value={edit @wells}
        ></textarea>
        <small>
          "One to a line, with its latest test in barrels a day if you have it. You can paste two columns from a spreadsheet."
        </small>
      </label>
      if not @problem.is_empty() { <p class="alert danger" role="alert">{@problem}</p> }
      <footer>
        <button type="button" on.click={on.close()}>"Cancel"</button>
        <button class="primary">"Start the field"</button>
      </footer>
    </form>
  </dialog.AlertDialog>
}

fn name_or_default(typed: Str) -> Text {
  if typed.is_blank() { "My field" } else { typed.trim() }
}

pub view SettingsDialog(on.close) {
  var shown = book.field
  var name = book.field.name
  var opening_level = book.field.opening_level.text()
  var tolerance: Percent? = book.field.tolerance
  var problem = ""

  fn save() {
    percent = @tolerance else return
    level = read_volume(@opening_level) else fail Refusal.bad_volume
    edits.change(@shown.stamp, field => {
      // The level was typed for the day that the form names, and no other.
      if level != @shown.opening_level and field.first_day != @shown.first_day {
        fail Refusal.first_day_moved
      }

      field.name = merged(@shown.name, name_or_default(@name), field.name)
      field.opening_level = merged(@shown.opening_level, level, field.opening_level)
      field.tolerance = merged(@shown.tolerance, percent, field.tolerance)
    })

    on.close()
  }

  <dialog.Dialog aria-label="Settings" on.close={on.close()}>
    <form
      on.submit={save() catch refusal { @problem = refusal.message() }}
      on.input={@problem = ""}
    >
      <h2>"Settings"</h2>
      <label>"Name" <input autocomplete="off" value={edit @name}/></label>
      <label>
        "Tank level at the start of {locale.date(@shown.first_day)}, bbl"
        <input inputmode="decimal" autocomplete="off" value={edit @opening_level}/>
      </label>
      <label>
        "Flag a day that's scaled by more than, %"
        <input inputmode="numeric" required value={edit @tolerance}/>
      </label>
      if not @problem.is_empty() { <p class="alert danger" role="alert">{@problem}</p> }
      <footer>
        <button type="button" on.click={on.close()}>"Cancel"</button>
        <button class="primary">"Save settings"</button>
      </footer>
    </form>
  </dialog.Dialog>
}
