// Every test on record, to accept or reject.
import fields
import icons { Icon }
import locale
import time { Date }
import extra/data_table { FilterOption, column }
import widgets/toasts
import ../book
import ../edits
import ../notices { warn_of_refusal }
import ../review { review_test }
import ../rules/units { Barrels }
import ../rules/well { Test, Well, WellTag }
import ../words
import ./test_dialog { open_test_dialog }

type Status = accepted | rejected

// `change` is a percentage of the accepted test before this one.
data TestRow { well: WellTag, date: Date, rate: Barrels, change: Int?, status: Status, note: Text }

TestRow is fields.Fields

fn percent_change(from: Barrels, to: Barrels) -> Int? {
  Barrels.from_ratio((to - from).units, from.units, :half_up)?.units
}

fn row_for(well: Well, date: Date, test: Test) -> TestRow {
  TestRow {
    well: well.tag(),
    date,
    rate: test.rate,
    change: if well.test_before(date) is some(earlier) {
      percent_change(earlier.rate, test.rate)
    } else {
      none
    },
    status: if test.is_accepted { :accepted } else { :rejected },
    note: test.note,
  }
}

fn used_for(row: TestRow) -> Text {
  place = book.field.place_of(row.well) else return ""
  words.span(book.field.days_relying_on(book.field.wells[place], row.date))
}

fn delete_test(row: TestRow) {
  edits.change_records(book.stamp, row.well, well => well.set_test(row.date, none)) catch refusal {
    warn_of_refusal(refusal)
    return
  }

  toasts.show("Deleted {row.well.name}'s test of {words.day(row.date)}. Undo brings it back.")
}

pub view TestsTab() {
  live rows =
    book.field.wells.flat_map(well => well.tests.map((date, test) => row_for(well, date, test)))
  live columns = [
    column("well.name", "Well", filter: true),
    column("date", "Date"),
    column("rate", "Barrels a day"),
    column("change", "Change", numeric: true),
    column("status", "Status", options: [
      FilterOption { value: "accepted", label: "Accepted" },
      FilterOption { value: "rejected", label: "Rejected" },
    ]),
    column("used", "Used for", has_data: false),
    column("note", "Note", cell_class: "wrap"),
    data_table.actions_column("Actions", width: 130),
  ]
  live table = data_table.table(
    @rows,
    row => "{row.well.id} {row.date}",
    @columns,
    default_sort: "-date",
    is_paged: false,
  )

  <section class="panel listing" aria-label="Tests">
    <div class="listing-tools">
      <data_table.Search table={@table} label="Search tests"/>
      <data_table.Filter table={@table} field="well.name"/>
      <data_table.Filter table={@table} field="status"/>
      if book.field.wells.first() is some(well) {
        <button class="primary end" on.click={open_test_dialog(well.tag())}>
          <Icon name={icons.plus}/>"Record a test"
        </button>
      }
    </div>
    <data_table.Table
      table={@table}
      label="Well tests"
      empty="No tests yet. Until a well has one, it has no estimate."
    >
      view cell(row, field) {
        match field {
          "well.name" => <strong>{row.well.name}</strong>
          "date" => "{locale.date(row.date)}"
          "rate" => "{words.barrels(row.rate)}"
          "change" => if row.change is some(percent) { {words.percent_change(percent)} }
          "status" => if row.status == :accepted {
            <span class="badge success">"Accepted"</span>
          } else {
            <span class="badge danger">"Rejected"</span>
          }
          "used" => "{used_for(row)}"
          "note" => "{row.note}"
          else => <Actions row={row}/>
        }
      }
    </data_table.Table>
  </section>
}

view Actions(row: TestRow) {
  verb = if row.status == :accepted { "Reject" } else { "Accept" }
  name = "{row.well.name}'s test of {locale.date(row.date)}"

  <div class="row-buttons">
    <button
      class="small"
      aria-label="{verb} {name}"
      on.click={review_test(row.well, row.date, row.status == :rejected)}
    >
      {verb}
    </button>
    <button
      class="small ghost icon"
      aria-label="Delete {name}"
      data-tip="Delete"
      on.click={delete_test(row)}
    >
      <Icon name={icons.trash_2}/>
    </button>
  </div>
}
