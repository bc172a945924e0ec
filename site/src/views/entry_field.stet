import router
import widgets/toasts
import ../book
import ../cursor
import ../edits
import ../rules/entry { Spot, enter, text_at }
import ../rules/refusal { Refusal }
import ../words

var typed_at: Spot? = none

// The inputs start over when the field is replaced. The notice stays, since this tab may be hidden.
task refuse_if_replaced {
  restart on book.stamp

  if @typed_at is none { return }
  @typed_at = none
  toasts.show(Refusal.replaced.message(), kind: :warning, duration: 0s)
}

// A labeled field for one of the sheet's cells, which is easier to use on a touch screen.
pub view EntryField(label: Str, spot: Spot) {
  task guard_entry {
    run while @typed_at == spot

    await router.ask_before_leaving(words.unsaved_question)
  }

  fn keep(text: Str) {
    @typed_at = none
    edits.change(book.stamp, field => enter(edit field, spot, text)) catch refusal {
      toasts.show("“{text}” wasn't kept. {refusal.message()}", kind: :warning)
    }
  }

  // With on.input, the field would lose its on.change when a press on the sheet replaces it.
  <label>
    {label}
    <input
      key={(book.stamp, spot)}
      inputmode="decimal"
      autocomplete="off"
      value={text_at(book.field, spot)}
      on.focus={cursor.stay()}
      on.beforeinput={@typed_at = spot}
      on.change={keep(value)}
      on.blur={@typed_at = none}
    />
  </label>
}
