// The warnings that an edit can give.
import time { YearMonth }
import widgets/toasts
import ./rules/refusal { Refusal }
import ./screen
import ./viewing
import ./words

// For a button or a menu. A form or the sheet has a place of its own for the message.
pub fn warn_of_refusal(refusal: Refusal) { toasts.show(refusal.message(), kind: :warning) }

// Says that closed months have changed. Each warning takes the place of the last, so that a run of
// entries doesn't bury the sheet.
pub action warn_of_change(names: List<YearMonth>) {
  restart if running

  months = words.months(names)
  text = if names.size == 1 {
    "{months} has changed. It's closed, so its statement stays as issued."
  } else {
    "{months} have changed. They're closed, so their statements stay as issued."
  }

  if await toasts.show_with_button(text, "Show", kind: :warning) {
    viewing.show_month(names[0])
    screen.show_tab(:statement)
  }
}
