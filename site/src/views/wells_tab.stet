// Each well's month, and the way to add or change one.
import fields
import icons { Icon }
import locale
import time { Date }
import extra/data_table { column }
import ../book
import ../rules/units { Barrels, whole_day }
import ../viewing
import ../words
import ./well_dialog { open_new_well, open_well }

// The percentage of its hours in service that a well was open.
type Uptime = Decimal(1)

// `uptime` is none if the well wasn't in service this month.
data WellRow {
  place: Size,
  id: Int,
  name: Text,
  allocated: Barrels,
  lost: Barrels,
  uptime: Uptime?,
  rate: Barrels?,
  tested_on: Date?,
}

WellRow is fields.Fields

fn row_for(place: Size) -> WellRow {
  well = book.field.wells[place]
  days = viewing.month.days_of(place)
  days_in_service = viewing.month.days.count(day => well.is_in_service(day.date()))
  test = well.latest_test()
  WellRow {
    place,
    id: well.id,
    name: well.name,
    allocated: viewing.month.allocated_to(place),
    lost: days.sum(day => day.lost),
    uptime: Uptime.from_ratio(
      days.sum(day => day.hours.units) * 100,
      days_in_service * whole_day.units,
      :down,
    ),
    rate: test?.rate,
    tested_on: test?.date,
  }
}

pub view WellsTab() {
  live rows = List.filled_by(book.field.wells.size, place => row_for(place))
  live columns = [
    column("name", "Well"),
    column("days", "By day", width: 200, cell_class: "wide-only", has_data: false),
    column("allocated", "Allocated"),
    column("lost", "Lost"),
    column("uptime", "Uptime", numeric: true),
    column("rate", "Latest test", numeric: true),
    column("tested_on", "Tested on"),
    data_table.actions_column("Actions"),
  ]
  live table = data_table.table(@rows, row => "{row.id}", @columns, is_paged: false)

  <section class="panel listing" aria-label="Wells">
    <div class="listing-tools">
      <data_table.Search table={@table} label="Search wells"/>
      <button class="primary end" on.click={open_new_well()}>
        <Icon name={icons.plus}/>"Add a well"
      </button>
    </div>
    <data_table.Table
      table={@table}
      label="Wells"
      empty="No wells yet. Until there's one, all oil stays unallocated."
    >
      view cell(row, field) { <WellCell row={row} field={field}/> }
    </data_table.Table>
  </section>
}

view WellCell(row: WellRow, field: Str) {
  match field {
    "name" => <strong>{row.name}</strong>
    "days" => <Sparkline place={row.place}/>
    "allocated" => "{words.barrels(row.allocated)}"
    "lost" => "{words.barrels(row.lost)}"
    "uptime" => if row.uptime is some(percent) { "{percent}%" } else { "Not in service" }
    "rate" => if row.rate is some(rate) {
      "{words.barrels(rate)}"
    } else {
      <span class="badge warning">"None"</span>
    }
    "tested_on" => if row.tested_on is some(date) { "{locale.date(date)}" }
    else => {
      <button
        class="small ghost icon"
        aria-label="Change {row.name}"
        data-tip="Change"
        on.click={open_well(book.field.wells[row.place])}
      >
        <Icon name={icons.pencil}/>
      </button>
    }
  }
}

// A bar for each day, on the well's own scale.
view Sparkline(place: Size) {
  volumes = viewing.month.days.map(day => day.allocation.volumes.get(place) else 0)
  tallest = max(volumes.max() else 0, 0.01)

  <svg class="sparkline" viewBox="0 0 186 24" aria-hidden="true">
    for i, volume in volumes key i {
      height = max(F64(volume), 0.0) * 24.0 / F64(tallest)
      <rect x={i * 6} y={24.0 - height} width="4.5" height={height}/>
    }
  </svg>
}
