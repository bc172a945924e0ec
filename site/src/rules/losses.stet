// Totals lost production by its cause. A loss is what a well's test says that it would have made in
// the hours that it was closed, so it's never scaled to the meter.
import ./allocation { WellDay }
import ./units { Barrels, HourCount, whole_day }
import ./well { Cause }

pub data Loss { key cause: Cause, barrels: Barrels = 0, hours: HourCount = 0 }

// The causes that closed a well on any of these days, with the costliest first.
pub fn losses_by_cause(days: [WellDay]) -> List<Loss> {
  // Every lost barrel is counted, and only once.
  claim result.sum(loss => loss.barrels) == days.sum(day => day.lost)

  var by_cause = Map<Cause, Loss>()
  for at, day in days {
    invariant by_cause.values().sum(loss => loss.barrels) == days[..at].sum(done => done.lost)

    cause = day.cause else continue
    edit total = by_cause.get_or_insert(cause, Loss { cause })
    total.barrels += day.lost
    total.hours += whole_day - day.hours
  }

  by_cause.values().sorted_by(loss => (-loss.barrels, -loss.hours))
}
