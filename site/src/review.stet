// Accepting and rejecting tests, from wherever that's asked for.
import time { Date }
import widgets/toasts
import ./book
import ./notices { warn_of_refusal }
import ./rules/well { WellTag }
import ./words

pub fn review_test(tag: WellTag, tested_on: Date, is_accepted: Bool) {
  book.resume(book.stamp) catch refusal {
    warn_of_refusal(refusal)
    return
  }

  place = book.field.place_of(tag) else return
  well = book.field.wells[place]
  days = book.field.days_relying_on(well.reviewed(tested_on, true), tested_on)
  verdict = if is_accepted { "Accepted" } else { "Rejected" }
  effect = if days.is_empty() {
    "No day is affected."
  } else {
    "Only {words.span(days)} had to be worked out again."
  }

  toasts.show("{verdict} {well.name}'s test of {words.day(tested_on)}. {effect}")
  book.change(book.stamp, field => field = field.reviewed(tag.id, tested_on, is_accepted))
}
