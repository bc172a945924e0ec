// Shows how one well's barrels were worked out on one day.
import time { Date }
import ../book
import ../edits
import ../notices { warn_of_refusal }
import ../review { review_test }
import ../rules/month { DayReport }
import ../rules/well { Cause, Well }
import ../words
import ./entry_field { EntryField }

pub view WellPanel(place: Size, day: DayReport) {
  live well = book.field.wells[place]

  <h4>{@well.name}</h4>
  if @well.is_in_service(day.date()) {
    <div class="field-pair">
      <EntryField label="Hours" spot={:hours(@well.tag(), day.date())}/>
      <CausePicker place={place} date={day.date()}/>
    </div>
    <Working place={place} day={day}/>
  } else {
    <p class="muted">"This well isn't in service on this day."</p>
  }
  <Tests well={@well} date={day.date()}/>
}

view CausePicker(place: Size, date: Date) {
  live cause = book.field.wells[place].cause_on(date)

  fn choose(chosen: Cause?) {
    edits.change_records(book.stamp, book.field.wells[place].tag(), well => {
      if well.cause_on(date) is not none {
        well.set_hours(date, well.hours_open(date), cause: chosen)
      }
    }) catch refusal {
      warn_of_refusal(refusal)
    }
  }

  // It's never disabled, since the browser picks where Tab goes before the hours have been kept.
  <label>
    "Cause of downtime"
    <select value={@cause} aria-disabled={@cause is none} on.change={choose(value)}>
      if @cause is none {
        <option value="">"Open all day"</option>
      } else {
        for option in Cause.all { <option value={option.name}>{option.label}</option> }
      }
    </select>
  </label>
}

view Working(place: Size, day: DayReport) {
  live worked = day.allocation.wells[place]

  <dl class="figures" id="working">
    if @worked.test is some(test) {
      <div>
        <dt>"{words.barrels(test.rate)} a day × {words.hours(@worked.hours)} ÷ 24 h"</dt>
        <dd>{words.barrels(@worked.estimate)}</dd>
      </div>
      if day.allocation.factor() is some(factor) {
        <div><dt>"× the day's factor"</dt><dd>{words.factor(factor)}</dd></div>
      }
    } else {
      <div><dt>"Estimate"</dt><dd>"No accepted test"</dd></div>
    }
    <div class="ruled total">
      <dt>"Allocated"</dt><dd>{words.barrels(day.allocation.volumes[place])}</dd>
    </div>
    if @worked.lost > 0 {
      <div><dt>"Lost to downtime"</dt><dd>{words.barrels(@worked.lost)}</dd></div>
    }
  </dl>
}

// The test in force, and any since then that were rejected.
fn tests_behind(well: Well, date: Date) -> List<Date> {
  since = well.test_in_force(date)?.date
  well.tests.keys().filter(it => (since else it) <= it <= date).sorted().reversed()
}

view Tests(well: Well, date: Date) {
  <ul class="tests" id="well-tests">
    for tested_on in tests_behind(well, date) key tested_on {
      test = well.tests.get(tested_on) else continue
      days = book.field.days_relying_on(well, tested_on)
      verb = if test.is_accepted { "Reject" } else { "Accept" }
      <li>
        <div>
          <span class.struck={not test.is_accepted}>
            "Tested at {words.barrels(test.rate)} on {words.day(tested_on)}"
          </span>
          <small>
            if not test.is_accepted {
              "Rejected"
            } else if days.is_empty() {
              "No day relies on it"
            } else {
              "Used for {words.span(days)}"
            }
            if not test.note.is_empty() { " · {test.note}" }
          </small>
        </div>
        <button
          class="small"
          aria-label="{verb} the test of {words.day(tested_on)}"
          on.click={review_test(well.tag(), tested_on, not test.is_accepted)}
        >
          {verb}
        </button>
      </li>
    }
  </ul>
}
