// Accepting and rejecting tests, from wherever that's asked for.
import time { Date }
import widgets/toasts
import ./book
import ./edits
import ./notices { warn_of_refusal }
import ./rules/field { Field }
import ./rules/well { Well, WellTag }
import ./words

fn verdict_text(field: Field, well: Well, tested_on: Date, is_accepted: Bool) -> Text {
  days = field.days_relying_on(well.reviewed(tested_on, true), tested_on)
  verdict = if is_accepted { "Accepted" } else { "Rejected" }
  effect = if days.is_empty() {
    "No day is affected."
  } else {
    "Only {words.span(days)} had to be worked out again."
  }

  "{verdict} {well.name}'s test of {words.day(tested_on)}. {effect}"
}

pub fn review_test(tag: WellTag, tested_on: Date, is_accepted: Bool) {
  edits.change(book.stamp, field => {
    place = field.place_of(tag) else return

    // It's shown here so as to come before any warning that a closed month has changed.
    toasts.show(verdict_text(field, field.wells[place], tested_on, is_accepted))
    field = field.reviewed(tag.id, tested_on, is_accepted)
  }) catch refusal {
    warn_of_refusal(refusal)
  }
}
