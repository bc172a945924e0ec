// Totals lost production by its cause. A loss is what a well's test says that it would have made in
// the hours that it was closed, so it's never scaled to the meter.
import time { Date }
import ./allocation { WellDay }
import ./month { Month }
import ./units { Barrels, HourCount, whole_day }
import ./well { Cause }

pub data Loss { key cause: Cause, barrels: Barrels = 0, hours: HourCount = 0 }

fn Loss.add(edit self, day: WellDay) {
  @barrels += day.lost
  @hours += whole_day - day.hours
}

// The causes that closed a well on any of these days, with the costliest first.
pub fn losses_by_cause(days: [WellDay]) -> List<Loss> {
  // Every lost barrel is counted, and only once.
  claim result.sum(loss => loss.barrels) == days.sum(day => day.lost)

  var by_cause = Map<Cause, Loss>()
  for at, day in days {
    invariant by_cause.values().sum(loss => loss.barrels) == days[..at].sum(done => done.lost)

    cause = day.cause else continue
    by_cause.get_or_insert(cause, Loss { cause }).add(day)
  }

  by_cause.values().sorted_by(loss => (-loss.barrels, -loss.hours))
}

// A run of days on which one well was down for one cause. `well` is its place among the field's.
pub data Outage { well: Size, first_day: Date, last_day: Date, loss: Loss }

fn outages_of(month: Month, well: Size) -> List<Outage> {
  var outages = List<Outage>(), cause_yesterday: Cause? = none
  for day in month.days {
    worked = day.allocation.wells[well]
    is_new = worked.cause != cause_yesterday
    cause_yesterday = worked.cause
    cause = worked.cause else continue
    if is_new {
      outages.push(Outage {
        well,
        first_day: day.date(),
        last_day: day.date(),
        loss: Loss { cause },
      })
    }

    edit outage = outages[outages.size - 1]
    outage.last_day = day.date()
    outage.loss.add(worked)
  }

  outages
}

pub fn outages_in(month: Month) -> List<Outage> {
  month.wells.flat_map(well => outages_of(month, well))
}
