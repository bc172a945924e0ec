// The warnings that an edit can give.
import widgets/toasts
import ./rules/refusal { Refusal }

// For a button or a menu. A form or the sheet has a place of its own for the message.
pub fn warn_of_refusal(refusal: Refusal) { toasts.show(refusal.message(), kind: :warning) }
