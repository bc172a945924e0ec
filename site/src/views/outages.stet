// A table of the month's outages.
import fields
import time { Date }
import extra/data_table { FilterOption, column }
import ../book
import ../rules/losses { Outage, outages_in }
import ../rules/units { Barrels, HourCount }
import ../rules/well { Cause }
import ../screen
import ../viewing
import ../words

data OutageRow {
  place: Size,
  well: Text,
  cause: Cause,
  first_day: Date,
  last_day: Date,
  hours: HourCount,
  lost: Barrels,
}

OutageRow is fields.Fields

fn row_for(outage: Outage) -> OutageRow {
  OutageRow {
    place: outage.well,
    well: book.field.wells[outage.well].name,
    cause: outage.loss.cause,
    first_day: outage.first_day,
    last_day: outage.last_day,
    hours: outage.loss.hours,
    lost: outage.loss.barrels,
  }
}

pub view Outages() {
  live rows = outages_in(viewing.month).map(outage => row_for(outage))
  live columns = [
    column("well", "Well"),
    column("cause", "Cause", options: Cause.all.map(it => FilterOption {
      value: it.name,
      label: it.label,
    })),
    column("first_day", "When"),
    column("hours", "Hours down"),
    column("lost", "Barrels lost"),
  ]
  live table = data_table.table(
    @rows,
    row => "{row.place} {row.first_day}",
    @columns,
    default_sort: "-lost",
    is_paged: false,
  )

  <section class="panel listing" aria-label="Outages">
    <div class="listing-tools">
      <data_table.Search table={@table} label="Search outages"/>
      <data_table.Filter table={@table} field="cause"/>
    </div>
    <data_table.Table
      table={@table}
      label="Outages"
      empty="Type fewer than 24 hours for a well on the daily sheet, and it shows here."
    >
      view cell(row, field) {
        match field {
          "well" => <button
            class="link"
            on.click={screen.show_cell(:well(row.place), row.first_day)}
          >
            {row.well}
          </button>
          "cause" => <span class="swatch cause-{row.cause.name}">{row.cause.label}</span>
          "first_day" => "{words.span([row.first_day, row.last_day])}"
          "hours" => "{words.hours(row.hours)}"
          else => "{words.barrels(row.lost)}"
        }
      }
    </data_table.Table>
  </section>
}
