import widgets/toasts
import ../book
import ../cursor
import ../rules/entry { Spot, enter, text_at }

// A labeled field for one of the sheet's cells, which is easier to use on a touch screen.
pub view EntryField(label: Str, spot: Spot) {
  fn keep(text: Str) {
    book.change(field => enter(edit field, spot, text)) catch refusal {
      toasts.show("“{text}” wasn't kept. {refusal.message}", kind: :warning)
    }
  }

  <label>
    {label}
    <input
      key={spot}
      inputmode="decimal"
      autocomplete="off"
      value={text_at(book.field, spot)}
      on.focus={cursor.stay()}
      on.change={keep(value)}
    />
  </label>
}
