// The month's statement and its totals, and the way to close or reopen it.
import fields
import icons { Icon }
import extra/data_table { Column, column }
import ../book
import ../closing
import ../rules/ledger { statement_for, waiting_for }
import ../rules/statement { Row, Statement }
import ../viewing
import ../words
import ./csv_downloads { download_statement }

// A row as it's shown.
data ShownRow { id: Text, month: Text, well: Text, hours: Text, lost: Text, barrels: Text }

ShownRow is fields.Fields

fn shown(row: Row, is_adjustment: Bool) -> ShownRow {
  ShownRow {
    id: "{row.month} {row.well.map(id => "{id}") else ""}",
    month: "{row.month}",
    well: row.name,
    hours: row.hours?.text() else "",
    lost: row.lost.map(lost => words.barrels(lost)) else "",
    barrels: if is_adjustment { words.change(row.barrels) } else { words.barrels(row.barrels) },
  }
}

// A statement's order is part of it, so no column sorts.
fn figures(field: Str, label: Str) -> Column {
  column(field, label, sortable: false, numeric: true)
}

pub view StatementTab() {
  live statement = statement_for(book.field, viewing.month.name)

  <div class="statement">
    <div class="side">
      <Summary statement={@statement}/>
      if viewing.is_month_closed { <Waiting/> }
    </div>
    <Rows statement={@statement}/>
  </div>
}

view Summary(statement: Statement) {
  live name = words.month(statement.month)
  live later = book.field.statements.last_where(other => other.month > statement.month)?.month

  <section class="panel stack summary" aria-label="The statement's totals">
    <h3 id="statement-title">
      "Statement for {@name} "
      if viewing.is_month_closed {
        <span class="badge">"Closed"</span>
      } else {
        <span class="badge warning">"Draft"</span>
      }
    </h3>
    <dl class="figures" id="statement-totals">
      <div><dt>"This month's barrels"</dt><dd>{words.barrels(statement.own_barrels())}</dd></div>
      <div>
        <dt>{statement.adjustments().size.with_noun("adjustment", "adjustments")}</dt>
        <dd>{words.change(statement.adjusted_barrels())}</dd>
      </div>
      <div class="ruled total"><dt>"Total"</dt><dd>{words.barrels(statement.barrels())}</dd></div>
    </dl>
    <div class="row">
      <button on.click={download_statement(statement)}>
        <Icon name={icons.download}/>"Download the statement"
      </button>
      <button
        class.primary={not viewing.is_month_closed}
        disabled={@later is not none}
        on.click={
          if viewing.is_month_closed {
            closing.ask_to_reopen(statement)
          } else {
            closing.ask_to_close(statement.month)
          }
        }
      >
        if viewing.is_month_closed { "Reopen {@name}…" } else { "Close {@name}…" }
      </button>
    </div>
    if @later is some(latest) {
      <p class="muted">"Only the latest closed month, {words.month(latest)}, can be reopened."</p>
    }
  </section>
}

view Waiting() {
  live rows = waiting_for(book.field, viewing.month)

  <section id="waiting" class="panel stack waiting" aria-label="Waiting to be booked">
    <h3>"Waiting to be booked"</h3>
    if @rows.is_empty() {
      <p class="muted">"Nothing. What's been booked for this month is what the sheet now gives."</p>
    } else {
      <p class="muted">"These go on the first open month's statement, as adjustments."</p>
      <dl class="figures" tabindex="0">
        for row in @rows key row.well {
          <div><dt>{row.name}</dt><dd>{words.change(row.barrels)}</dd></div>
        }
      </dl>
    }
  </section>
}

view Rows(statement: Statement) {
  live rows = statement.rows.map(row => shown(row, row.month != statement.month))
  live columns = [
    column("month", "Month", sortable: false),
    column("well", "Well", sortable: false, cell_class: "card-top"),
    figures("hours", "Hours open"),
    figures("lost", "Lost"),
    figures("barrels", "Barrels"),
  ]
  live table = data_table.table(@rows, row => row.id, @columns, is_paged: false)

  <section class="panel listing" aria-label="The statement's rows">
    <data_table.Table table={@table} label="Statement" empty="No well was in service this month."/>
  </section>
}
