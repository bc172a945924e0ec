// Totals lost production by its cause. A loss is what a well's test says that it would have made in
// the hours that it was closed, so it's never scaled to the meter.
import time { Date }
import ./allocation { WellDay }
import ./month { Month }
import ./units { Barrels, HourCount, whole_day }
import ./well { Cause }

pub data Loss { key cause: Cause, barrels: Barrels = 0, hours: HourCount = 0 }

fn Loss.add(edit self, day: WellDay) {
  @barrels += day.lost
  @hours += whole_day - day.hours
}

spec fn barrels_lost_to(cause: Cause, days: [WellDay]) -> Int {
  days.sum(day => if day.cause == cause { day.lost.units } else { 0 })
}

spec fn hours_lost_to(cause: Cause, days: [WellDay]) -> Int {
  days.sum(day => if day.cause == cause { 2400 - day.hours.units } else { 0 })
}

spec fn Loss.is_total_of(self, days: [WellDay]) -> Bool {
  days.any(day => day.cause == @cause)
    and @barrels.units == barrels_lost_to(@cause, days)
    and @hours.units == hours_lost_to(@cause, days)
}

// The causes that closed a well on any of these days, with the costliest first.
pub fn losses_by_cause(days: [WellDay]) -> List<Loss> {
  // Every lost barrel is counted, and only once.
  claim result.sum(loss => loss.barrels) == days.sum(day => day.lost)

  // Each cause that closed a well is listed, with its own barrels and hours.
  claim every day in days {
    day.cause is none or result.any(loss => loss.cause == day.cause)
  }

  claim every loss in result { loss.is_total_of(days) }
  claim every later in 1..result.size { result[later - 1].barrels >= result[later].barrels }

  var by_cause = Map<Cause, Loss>()
  for at, day in days {
    invariant by_cause.values().sum(loss => loss.barrels) == days[..at].sum(done => done.lost)
    invariant every done in days[..at] {
      if done.cause is some(known) { by_cause.has(known) }
    }

    invariant every known, loss in by_cause { loss.cause == known and loss.is_total_of(days[..at]) }

    cause = day.cause else continue
    by_cause.get_or_insert(cause, Loss { cause }).add(day)
  }

  by_cause.values().sorted_by(loss => (-loss.barrels, -loss.hours))
}

// A run of days on which one well was down for one cause. `well` is its place among the field's.
pub data Outage { well: Size, first_day: Date, last_day: Date, loss: Loss }

fn outages_of(month: Month, well: Size) -> List<Outage> {
  claim result.sum(outage => outage.loss.barrels.units)
    == month.days.sum(day => day.allocation.wells[well].lost.units)

  var outages = List<Outage>(), cause_yesterday: Cause? = none
  for at, day in month.days {
    invariant outages.sum(it => it.loss.barrels.units)
      == month.days[..at].sum(done => done.allocation.wells[well].lost.units)

    worked = day.allocation.wells[well]
    is_new = worked.cause != cause_yesterday
    cause_yesterday = worked.cause
    cause = worked.cause else continue
    if is_new {
      outages.push(Outage {
        well,
        first_day: day.date(),
        last_day: day.date(),
        loss: Loss { cause },
      })
    }

    edit outage = outages[outages.size - 1]
    outage.last_day = day.date()
    outage.loss.add(worked)
  }

  outages
}

pub fn outages_in(month: Month) -> List<Outage> {
  month.wells.flat_map(well => outages_of(month, well))
}
