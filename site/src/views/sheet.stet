// The grid of wells and days.
import icons { Icon }
import locale
import extra/data_table/cells { Cell, move_for }
import ../book
import ../cursor
import ../layout { Layer, Line, cell_text, line_label, total_text }
import ../rules/month { DayReport }

// This is the width of a day's column in sheet.css.
const column_pixels = 68

pub view Sheet() {
  <section class="panel sheet" aria-label="Daily sheet">
    <div class="toolbar">
      <div class="segmented" role="group" aria-label="What the wells show">
        for layer in Layer.all {
          <button
            class="small"
            aria-pressed={cursor.layer == layer}
            on.click={cursor.show_layer(layer)}
          >
            {layer.label}
          </button>
        }
      </div>
    </div>
    <Grid/>
  </section>
}

view Grid() {
  // Only the grid scrolls to the cursor here, since a phone would lose the top of the page.
  task start_at_cursor {
    restart on book.month.name
    Window.scroll("grid", max(cursor.cell.column - 2, 0) * column_pixels, 0)
  }

  fn press(event: KeyEvent) {
    step = move_for(event.key, event.ctrl or event.meta, false) else return
    event.prevent_default()
    cursor.move(step, extend: event.shift)
  }

  <div
    id="grid"
    class="scroller"
    role="grid"
    tabindex="0"
    aria-label="Wells by day"
    aria-multiselectable="true"
    aria-activedescendant={cursor.id_of(cursor.cell)}
    on.keydown={press(event)}
  >
    <table role="presentation" class="layer-{cursor.layer.name}">
      <thead>
        <tr role="row">
          <th role="columnheader" class="name">"Barrels"</th>
          for day in book.month.days { <DayHeading day={day}/> }
          <th role="columnheader" class="total">"Month"</th>
        </tr>
      </thead>
      <tbody>
        for index, line in cursor.lines key index { <SheetRow index={index} line={line}/> }
      </tbody>
    </table>
  </div>
}

view DayHeading(day: DayReport) {
  <th
    role="columnheader"
    class.flagged={not day.flags.is_empty()}
    class.current={day.index == cursor.day.index}
  >
    if day.flags.first() is some(flag) {
      <Icon name={icons.triangle_alert} role="img" aria-label={flag.label}/>
    }
    <small>{locale.date(day.date(), :short_weekday)}</small>
    " {day.date().day}"
  </th>
}

table line_class(line: Line) -> Literal {
  :level       => "typed level"
  :shipped     => "typed shipped"
  :produced    => "derived produced"
  :estimated   => "derived estimated"
  :factor      => "derived factor"
  :well(_)     => "well"
  :unallocated => "derived unallocated"
}

view SheetRow(index: Size, line: Line) {
  <tr role="row" class={line_class(line)}>
    <th role="rowheader" class="name" class.current={index == cursor.cell.line}>
      {line_label(book.field, line)}
    </th>
    for column, day in book.month.days {
      <SheetCell cell={Cell { line: index, column }} line={line} day={day}/>
    }
    <td role="gridcell" class="total">{total_text(book.month, cursor.layer, line)}</td>
  </tr>
}

table test_class(is_accepted: Bool?) -> Literal {
  some(true)  => "tested"
  some(false) => "tested rejected"
  none        => "carried"
}

// The classes that say what happened to a well on a day.
fn well_class(place: Size, day: DayReport) -> HtmlName {
  well = book.field.wells[place]
  worked = day.allocation.wells[place]
  test = test_class(well.tests.get(day.date())?.is_accepted)
  if not well.is_in_service(day.date()) { return "idle {test}" }

  cause = worked.cause else return "{test}"
  if worked.hours == 0 {
    "down shut cause-{cause.name} {test}"
  } else {
    "down cause-{cause.name} {test}"
  }
}

view SheetCell(cell: Cell, line: Line, day: DayReport) {
  live is_current = cursor.cell == cell
  live is_selected = cursor.block.has(cell)
  live text = cell_text(book.field, cursor.layer, line, day)

  <td
    role="gridcell"
    id={cursor.id_of(cell)}
    class={if line is :well(place) { well_class(place, day) } else { "" }}
    class.flagged={not day.flags.is_empty()}
    class.current={@is_current}
    aria-selected={@is_selected}
    on.pointerdown={cursor.go_to(cell, extend: event.shift)}
  >
    {@text}
  </td>
}
