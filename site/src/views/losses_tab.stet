// The month's lost production: by cause, by day, and outage by outage.
import ../rules/losses { losses_by_cause }
import ../rules/month { DayReport }
import ../rules/units { Barrels }
import ../viewing
import ../words
import ./outages { Outages }

// A part of a whole, as a percentage with one decimal.
fn share(part: Barrels, whole: Barrels) -> F64 {
  if whole <= 0 { 0.0 } else { (F64(part) * 1000.0 / F64(whole)).round() / 10.0 }
}

pub view LossesTab() {
  <div class="losses">
    <div class="summaries"><ByCause/><ByDay/></div>
    <Outages/>
  </div>
}

view ByCause() {
  live losses = losses_by_cause(viewing.month.well_days())
  live lost = viewing.month.lost()
  live percent = share(@lost, @lost + viewing.month.estimated()).to_fixed(1)

  <section class="panel" aria-label="Losses by cause">
    <h3>"Lost to downtime"</h3>
    <p class="headline" id="lost">{words.barrels(@lost)} <small>" bbl"</small></p>
    <p class="muted" id="lost-share">
      if @losses.is_empty() {
        "No well was down this month."
      } else {
        "That's {@percent}% of what the tests say that the wells could have made."
      }
    </p>
    <ul class="causes">
      for loss in @losses {
        <li class="cause-{loss.cause.name}">
          <span class="label">{loss.cause.label}</span>
          <small>"{words.hours(loss.hours)} h"</small>
          <strong>{words.barrels(loss.barrels)}</strong>
          <span class="track"><span style.width="{share(loss.barrels, @lost)}%"></span></span>
        </li>
      }
    </ul>
  </section>
}

fn lost_on(day: DayReport) -> Barrels { day.allocation.wells.sum(well => well.lost) }

view ByDay() {
  live worst = viewing.month.days.map(day => lost_on(day)).max() else 0

  if @worst == 0 { return }
  <section class="panel by-day" aria-label="Losses by day">
    <h3>"By day " <small>"up to {words.barrels(@worst)} bbl"</small></h3>
    <div class="stacks">
      for day in viewing.month.days {
        summary = "{words.day(day.date())}: {words.barrels(lost_on(day))} bbl lost"
        <div class="day" role="img" tabindex="0" aria-label={summary} data-tip={summary}>
          for loss in losses_by_cause(day.allocation.wells) {
            <span
              class="piece cause-{loss.cause.name}"
              style.height="{share(loss.barrels, @worst)}%"
            ></span>
          }
          <small>{day.date().day}</small>
        </div>
      }
    </div>
  </section>
}
