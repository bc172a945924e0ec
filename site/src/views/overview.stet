// The month at a glance.
import ../rules/units { Barrels }
import ../viewing
import ../words
import ./chart { Chart }
import ./test_next { TestNext }

pub view Overview() {
  <div class="overview">
    <Balance/>
    <Chart/>
    <TestNext/>
  </div>
}

// From the meter down to the wells, in the order that an accountant would check it.
view Balance() {
  live month = viewing.month

  <section class="panel" aria-label="The month's balance">
    <h3>"Produced"</h3>
    <p class="headline" id="produced">{words.barrels(@month.produced())} <small>" bbl"</small></p>
    <dl class="figures" id="balance">
      <div><dt>"Shipped"</dt><dd>{words.barrels(@month.shipped())}</dd></div>
      <div>
        <dt>"Tank change"</dt>
        <dd>{words.change(@month.closing_level() - @month.opening_level())}</dd>
      </div>
      <div class="ruled">
        <dt>"Allocated to wells"</dt><dd>{words.barrels(@month.allocated())}</dd>
      </div>
      <div class.warning={@month.unallocated() != 0}>
        <dt>"Unallocated"</dt><dd>{words.barrels(@month.unallocated())}</dd>
      </div>
      <div class="ruled"><dt>"Lost to downtime"</dt><dd>{words.barrels(@month.lost())}</dd></div>
    </dl>
    if @month.is_opening_worked_out() { <WorkedOut verb="opens" level={@month.opening_level()}/> }
    if @month.is_closing_worked_out() { <WorkedOut verb="ends" level={@month.closing_level()}/> }
  </section>
}

view WorkedOut(verb: Str, level: Barrels) {
  <p class="worked-out muted">
    "The tank {verb} at {words.barrels(level)}, worked out and not read."
  </p>
}
