// The form that adds a well, or changes one.
import time { Date }
import widgets/dialog
import ../book
import ../edits
import ../notices { warn_of_refusal }
import ../rules/field { Field, Stamp }
import ../rules/merging { merged }
import ../rules/refusal { Refusal }
import ../rules/roster { Details, add_well, change_well, remove_well }
import ../rules/well { Well, WellTag }

// `shown` is the well as it was when the form opened, or none for a new one.
data Form { begun_in: Stamp, shown: Well?, name: Text, first_day: Date?, last_day: Date? }

var form: Form? = none

pub fn open_new_well() {
  @form = Form {
    begun_in: book.stamp,
    shown: none,
    name: "",
    first_day: book.field.last_day(),
    last_day: none,
  }
}

pub fn open_well(well: Well) {
  @form = Form {
    begun_in: book.stamp,
    shown: well,
    name: well.name,
    first_day: well.first_day,
    last_day: well.last_day,
  }
}

fn close() { @form = none }

action ask_to_delete(begun_in: Stamp, tag: WellTag) {
  skip if running

  is_sure = await dialog.confirm(
    "Delete this well?",
    detail: "Its oil on every past day goes to the other wells. To keep its history, give it a last day instead.",
    accept: "Delete",
    is_destructive: true,
  )
  if not is_sure { return }
  edits.change(begun_in, field => remove_well(edit field, tag)) catch refusal {
    warn_of_refusal(refusal)
  }

  close()
}

fn apply_changes(edit field: Field, shown: Well, typed: Details) {
  current = field.wells[field.place_of(shown.tag()) else fail Refusal.well_gone]
  details = Details {
    name: typed.name,
    first_day: merged(shown.first_day, typed.first_day, current.first_day),
    last_day: merged(shown.last_day, typed.last_day, current.last_day),
  }

  change_well(edit field, shown.tag(), details)
}

pub view WellDialog() {
  if @form is some(open) { <WellForm form={edit open}/> }
}

view WellForm(edit form: Form) {
  var problem = ""
  live title = if @form.shown is none { "Add a well" } else { "Change a well" }

  fn save() {
    first_day = @form.first_day else return
    details = Details { name: @form.name, first_day, last_day: @form.last_day }
    edits.change(@form.begun_in, field => match @form.shown {
      some(shown) => apply_changes(edit field, shown, details)
      none => add_well(edit field, details)
    })

    close()
  }

  // There's no point in asking about a well that can't go.
  fn delete(tag: WellTag) {
    book.catch_up()
    if book.stamp == @form.begun_in and book.field.is_on_statement(tag.id) {
      @problem = Refusal.on_statement(tag.name).message()
    } else {
      ask_to_delete(@form.begun_in, tag)
    }
  }

  <dialog.Dialog aria-label={@title} on.close={close()}>
    <form
      on.submit={save() catch refusal { @problem = refusal.message() }}
      on.input={@problem = ""}
    >
      <h2>{@title}</h2>
      <label>"Name" <input autofocus autocomplete="off" value={edit @form.name}/></label>
      <div class="field-pair">
        <label>
          "First day in service" <input type="date" required value={edit @form.first_day}/>
        </label>
        <label>"Last day, if retired" <input type="date" value={edit @form.last_day}/></label>
      </div>
      <p class="muted">"Outside these days, the well gets no oil and counts no losses."</p>
      if not @problem.is_empty() { <p class="alert danger" role="alert">{@problem}</p> }
      <footer>
        if @form.shown is some(shown) {
          <button type="button" class="ghost danger apart" on.click={delete(shown.tag())}>
            "Delete well"
          </button>
        }
        <button type="button" on.click={close()}>"Cancel"</button>
        <button class="primary">"Save well"</button>
      </footer>
    </form>
  </dialog.Dialog>
}
