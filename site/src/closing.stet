// Closing and reopening a month, each after a confirmation.
import time { YearMonth }
import widgets/dialog
import widgets/toasts
import ./book
import ./edits
import ./notices { warn_of_refusal }
import ./rules/ledger { close_through, drafts_through, reopen }
import ./rules/month { report_month }
import ./rules/refusal { Refusal }
import ./rules/statement { Statement }
import ./words

fn summary(draft: Statement) -> Text {
  count = draft.adjustments().size
  adjusted = if count == 0 {
    ""
  } else {
    " and {count.with_noun("adjustment", "adjustments")} ({words.change(draft.adjusted_barrels())} bbl)"
  }

  to_check = report_month(book.field, draft.month).flagged_days().size.with_noun("day", "days")
  "{words.month(draft.month)}: {words.barrels(draft.own_barrels())} bbl{adjusted}, with {to_check} to check."
}

fn close_if_sure(last: YearMonth) {
  begun_in = book.stamp
  book.catch_up()
  book.check_may_save(begun_in)
  if book.field.is_closed(last) { fail Refusal.not_as_shown }

  drafts = drafts_through(book.field, last)
  months = words.months(drafts.map(draft => draft.month))
  is_sure = await dialog.confirm(
    "Close {months}?",
    detail: "{drafts.map(summary).join("\n")}\n\nA closed statement stays as it is. Later corrections go on the next one.",
    accept: if drafts.size == 1 { "Close the month" } else { "Close {drafts.size} months" },
  )
  if not is_sure { return }
  edits.change(begun_in, field => close_through(edit field, last, drafts))
  toasts.show("Closed {months}.", kind: :success)
}

pub action ask_to_close(last: YearMonth) {
  skip if running

  await close_if_sure(last) catch refusal { warn_of_refusal(refusal) }
}

pub action ask_to_reopen(shown: Statement) {
  skip if running

  (begun_in, month) = (book.stamp, words.month(shown.month))
  is_sure = await dialog.confirm(
    "Reopen {month}?",
    detail: "Its statement becomes a draft again, and may no longer match the one that you issued.",
    accept: "Reopen",
    is_destructive: true,
  )
  if not is_sure { return }
  edits.change(begun_in, field => reopen(edit field, shown)) catch refusal {
    warn_of_refusal(refusal)
    return
  }

  toasts.show("Reopened {month}.")
}
