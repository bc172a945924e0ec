// Each day's production, against the range that its tests allow.
import icons { Icon }
import ../book
import ../cursor
import ../rules/month { DayReport }
import ../screen
import ../viewing
import ../words

// The least round number that's above the tallest mark. Half of it is round too.
fn axis_top(tallest: F64) -> F64 {
  var power = 10.0
  loop {
    for step in [1.0, 1.2, 1.6, 2.0, 3.0, 4.0, 5.0, 6.0, 8.0] {
      if step * power >= tallest { return step * power }
    }

    power *= 10.0
  }
}

expect axis_top(0.0) == 10.0 and axis_top(480.0) == 500.0 and axis_top(1601.0) == 2000.0

fn allowed_range(day: DayReport) -> (F64, F64) {
  estimated = F64(day.allocation.estimated())
  slack = estimated * F64(book.field.tolerance) / 100.0
  (estimated - slack, estimated + slack)
}

fn tallest_mark(days: [DayReport]) -> F64 {
  var tallest = 0.0
  for day in days {
    tallest = max(tallest, max(F64(day.allocation.produced), allowed_range(day).1))
  }

  tallest
}

pub view Chart() {
  live top = axis_top(tallest_mark(viewing.month.days))

  <section class="panel chart" aria-label="Production by day">
    <div class="heading">
      <h3>"Meter against tests"</h3>
      <span class="key produced">"Produced"</span>
      <span class="key range">"Estimate ± {book.field.tolerance}%"</span>
      <FlaggedDays/>
    </div>
    <div class="plot">
      <div class="axis" aria-hidden="true">
        for i, part in [1.0, 0.5, 0.0] key i {
          <span>{(@top * part).round().to_int_clamped(0, Int.max_value()).with_commas()}</span>
        }
      </div>
      <div class="bars">
        for number in 1..=Int(viewing.month.name.last_day().day) {
          if viewing.month.days.first_where(day => day.date().day == number) is some(day) {
            <Bar day={day} top={@top}/>
          } else {
            <div class="day absent" aria-hidden="true"><span class="date">{number}</span></div>
          }
        }
      </div>
    </div>
  </section>
}

// The bars aren't tab stops, since the sheet's arrow keys reach the same days.
view Bar(day: DayReport, top: F64) {
  live (low, high) = allowed_range(day)
  live summary = "{words.day(day.date())}: {words.barrels(day.allocation.produced)} produced, {words.barrels(day.allocation.estimated())} estimated"

  fn percent(barrels: F64) -> F64 { (max(barrels, 0.0) * 1000.0 / top).round() / 10.0 }

  <button
    class="plain day"
    class.flagged={not day.flags.is_empty()}
    tabindex="-1"
    aria-label={@summary}
    aria-current={day.index == cursor.day.index}
    data-tip={@summary}
    on.click={screen.show_cell(:produced, day.date())}
  >
    <span class="bar" style.height="{percent(F64(day.allocation.produced))}%"></span>
    if @high > 0.0 {
      <span
        class="band"
        style.bottom="{percent(@low)}%"
        style.height="{percent(@high - @low)}%"
      ></span>
    }
    <span class="date">{day.date().day}</span>
  </button>
}

view FlaggedDays() {
  live flagged = viewing.month.flagged_days()

  fn show_next() {
    next = @flagged.first_where(date => date > cursor.day.date()) else @flagged.first() else return
    screen.show_cell(:factor, next)
  }

  if @flagged.is_empty() {
    <span class="badge success verdict">"No days to check"</span>
  } else {
    <button class="small verdict to-check" data-tip="Go to the next one" on.click={show_next()}>
      <Icon name={icons.triangle_alert}/>
      "{@flagged.size.with_noun("day", "days")} to check"
    </button>
  }
}
