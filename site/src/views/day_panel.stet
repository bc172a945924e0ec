// Explains the day that the cursor is on: where its production came from, and what's doubtful.
import icons { Icon }
import locale
import ../book
import ../cursor
import ../review { review_test }
import ../rules/flags { Flag }
import ../rules/losses { losses_by_cause }
import ../rules/month { DayReport }
import ../rules/suspects { suspect_for }
import ../rules/tank { Stretch, hours_on }
import ../rules/units { Barrels }
import ../viewing
import ../words
import ./entry_field { EntryField }
import ./well_panel { WellPanel }

pub view DayPanel() {
  live day = cursor.day

  <aside class="panel inspector" aria-label="The selected day">
    <h3>{locale.date(@day.date(), :full)}</h3>
    if cursor.line is :well(place) {
      <WellPanel place={place} day={@day}/>
    } else {
      <Measurement day={@day}/>
    }
    if @day.measured.stretch is some(stretch) {
      <p id="spread" class="muted">
        <strong>"Spread."</strong>
        " The oil of {stretch_span(stretch)} was measured together, and is divided among those days by their hours open."
      </p>
    }
    <Flags day={@day}/>
    <Legend/>
  </aside>
}

fn stretch_span(stretch: Stretch) -> Text {
  words.span([book.field.date_of(stretch.first), book.field.date_of(stretch.last)])
}

view Measurement(day: DayReport) {
  live allocation = day.allocation

  <div class="field-pair">
    <EntryField label="Tank level, bbl" spot={:level(day.date())}/>
    <EntryField label="Shipped, bbl" spot={:shipped(day.date())}/>
  </div>
  <dl class="figures" id="measurement">
    if day.measured.stretch is some(stretch) {
      <div>
        <dt>"Shipped, {stretch_span(stretch)}"</dt><dd>{words.barrels(stretch.shipped)}</dd>
      </div>
      <TankChange from={stretch.opening_level} to={stretch.closing_level}/>
      <div class="ruled"><dt>"Oil to spread"</dt><dd>{words.barrels(stretch.oil())}</dd></div>
      <div>
        <dt>"× this day's part of the hours open"</dt>
        <dd>"{words.hours(hours_on(book.field, day.index))} ÷ {words.hours(stretch.hours)}"</dd>
      </div>
    } else {
      <div><dt>"Shipped"</dt><dd>{words.barrels(day.entered.shipped)}</dd></div>
      <TankChange from={day.measured.opening_level} to={day.measured.closing_level}/>
    }
    <div class="ruled total"><dt>"Produced"</dt><dd>{words.barrels(@allocation.produced)}</dd></div>
    <div>
      <dt>
        "Estimated for {@allocation.wells.count(it => it.hours > 0).with_noun("open well", "open wells")}"
      </dt>
      <dd>{words.barrels(@allocation.estimated())}</dd>
    </div>
    if @allocation.factor() is some(factor) {
      <div class="ruled total"><dt>"Factor"</dt><dd>{words.factor(factor)}</dd></div>
    }
  </dl>
}

view TankChange(from: Barrels, to: Barrels) {
  <div><dt>"Tank change, from {words.barrels(from)}"</dt><dd>{words.change(to - from)}</dd></div>
}

fn untested_names(day: DayReport) -> Text {
  var names = List<Text>()
  for place, worked in day.allocation.wells {
    if worked.hours > 0 and worked.test is none { names.push(book.field.wells[place].name) }
  }

  if names.size > 3 { "{names.size} wells" } else { locale.list(names) }
}

fn explanation(flag: Flag, day: DayReport) -> Text {
  gap = words.barrels((day.allocation.produced - day.allocation.estimated()).abs())
  limit = "The limit is {book.field.tolerance}% of the estimate."
  match flag {
    :not_read => "Until one is typed, the tank counts as unchanged."
    :after_gap => "All that the tank gained since its last reading lands on this day."
    :no_open_well => "{words.barrels(day.allocation.unallocated)} bbl stays unallocated."
    :negative => "The tank fell by more than was shipped. Is a shipment missing?"
    :by_hours => "No open well has a test above zero to go by."
    :untested if day.allocation.estimated() == 0 =>
      "There's no accepted test for {untested_names(day)}."
    :untested => "Nothing goes to {untested_names(day)} without an accepted test."
    :scaled_up => "{gap} bbl more was measured than the tests explain. {limit}"
    :scaled_down => "{gap} bbl less was measured than the tests promise. {limit}"
  }
}

view Flags(day: DayReport) {
  if day.flags.is_empty() {
    <p class="all-clear"><Icon name={icons.circle_check}/>"Nothing to check on this day."</p>
  } else {
    <div class="flags">
      <ul id="flags">
        for flag in day.flags {
          <li><strong>"{flag.label}."</strong> " {explanation(flag, day)}"</li>
        }
      </ul>
      <LikelyCause day={day}/>
    </div>
  }
}

view LikelyCause(day: DayReport) {
  suspect = suspect_for(book.field, day) else return

  match suspect {
    :test(well, tested_on) => {
      <p id="suspect">
        "The likely cause is {well.name}'s test of {words.day(tested_on)}. The one before it fits this day better."
      </p>
      <button class="small" on.click={review_test(well, tested_on, false)}>
        "Reject {well.name}'s test"
      </button>
    }
    :tank_level(read_on) => {
      <p id="suspect">
        "The likely cause is the tank level of {words.day(read_on)}. The days on either side of that reading are off in opposite directions."
      </p>
    }
  }
}

view Legend() {
  <ul class="legend" aria-label="Key to the sheet">
    <li class="corner">"Test"</li>
    <li class="corner rejected">"Rejected test"</li>
    for loss in losses_by_cause(viewing.month.well_days()) {
      <li class="swatch cause-{loss.cause.name}">{loss.cause.label}</li>
    }
  </ul>
}
