// The wells that most need another test.
import ../book
import ../rules/retest { Suggestion, suggestions }
import ../words
import ./test_dialog { open_test_dialog }

const most_shown = 3

fn why(suggestion: Suggestion) -> Text {
  match suggestion.reason {
    :untested => "It's open, with no accepted test."
    :jumped(from, to) => "Its test {if to.rate > from.rate { "rose" } else { "fell" }} from {words.barrels(from.rate)} to {words.barrels(to.rate)}."
    :rejected(tested_on) => "Its test of {words.day(tested_on)} was rejected."
    :worked_over(on) => "No test since its {words.day(on)} workover."
    :aging(days) => "{words.whole_barrels(suggestion.at_stake)} bbl rest on a test {days} days old."
  }
}

pub view TestNext() {
  live ranked = suggestions(book.field)

  <section class="panel" aria-label="Test next">
    <h3>"Test next " <small>"as of {words.day(book.field.last_day())}"</small></h3>
    if @ranked.is_empty() { <p class="muted">"No open well needs a test."</p> }
    <ol id="test-next">
      for rank, suggestion in @ranked[..min(@ranked.size, most_shown)] key suggestion.well.id {
        <li>
          <span class="rank" aria-hidden="true">{rank + 1}</span>
          <div><strong>{suggestion.well.name}</strong><small>{why(suggestion)}</small></div>
          <button
            class="small"
            aria-label="Record a test of {suggestion.well.name}"
            on.click={open_test_dialog(suggestion.well)}
          >
            "Record"
          </button>
        </li>
      }
    </ol>
  </section>
}
