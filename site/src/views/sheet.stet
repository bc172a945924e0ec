// The grid of wells and days.
import icons { Icon }
import locale
import extra/data_table/cells { Cell }
import ../book
import ../cursor
import ../typing
import ../layout { Layer, Line, cell_text, line_label, spot_at, total_text }
import ../rules/month { DayReport }
import ../viewing
import ../words
import ./cell_editor { CellEditor }
import ./day_buttons { DayButtons }
import ./sheet_keys
import ./sheet_pointer

// Under this width, sheet.css scrolls the month's totals with the days, and makes them as wide.
const on_phone = "(max-width: 38rem)"

// The room that a number needs, with its padding. Digits are all one width, and the rest are marks.
fn number_pixels(text: Str) -> Int {
  digits = text.bytes.count(byte => byte.is_digit())
  15 + (digits * 15).ceil_div(2) + (text.char_count() - digits) * 4
}

expect number_pixels("1,380.80") == 68 and number_pixels("55,317.11") == 76

fn widest_day(line: Line) -> Int {
  viewing.month.days.map(day => number_pixels(cell_text(book.field, cursor.layer, line, day))).max()
    else panic("a month has a day")
}

fn widest_of_lines(least: Int, pixels_for: fn(Line) -> Int) -> Int {
  var widest = least
  for line in cursor.lines { widest = max(widest, pixels_for(line)) }
  widest
}

pub view Sheet() {
  <section class="panel sheet" aria-label="Daily sheet">
    <div class="toolbar">
      <div class="segmented" role="group" aria-label="What the wells show">
        for layer in Layer.all {
          <button class="small" aria-pressed={cursor.layer == layer} on.click={choose_layer(layer)}>
            {layer.label}
          </button>
        }
      </div>
      <DayButtons/>
    </div>
    <Grid/>
    <p
      id="sheet-status"
      class="status-line"
      class.refused={not typing.problem.is_empty()}
      role="status"
    >
      if typing.problem.is_empty() { {hint(cursor.layer, cursor.line)} } else { {typing.problem} }
    </p>
  </section>
}

// A refusal may have asked for this, so it goes.
fn choose_layer(layer: Layer) {
  typing.leave()
  cursor.show_layer(layer)
}

table hint(layer: Layer, line: Line) -> Str {
  _      | :level       => "Type the barrels that the tank held at the end of the day."
  _      | :shipped     => "Type the barrels that were shipped from the tank during the day."
  _      | :produced    => "What was shipped, plus what the tank gained."
  _      | :estimated   => "The sum of each well's test rate times the part of the day that it was open."
  _      | :factor      => "Produced ÷ estimated. Each well's estimate is multiplied by this."
  _      | :unallocated => "Oil that was measured on a day when no well was open."
  :tests | :well(_)     => "Type a rate in barrels a day to record a test. Gray rates carry on from an earlier test."
  _      | :well(_)     => "Type the hours open. Add a letter for the cause, as in “18 p” for a pump failure."
}

view Grid() {
  // The columns get their widths from here and not from the browser, so that sheet.css can fit a
  // whole number of them beside the names.
  live name_pixels = widest_of_lines(0, line => 20 + line_label(book.field, line).char_count() * 7)
  live day_pixels = widest_of_lines(68, widest_day)
  live total_pixels =
    widest_of_lines(68, line => number_pixels(total_text(viewing.month, cursor.layer, line)))

  // Only the grid scrolls to the cursor here, since a phone would lose the top of the page.
  task start_at_cursor {
    restart on viewing.month.name

    left = if Window.matches_media(on_phone) {
      (cursor.cell.column - 1) * max(@day_pixels, @total_pixels)
    } else {
      (cursor.cell.column - 2) * @day_pixels
    }

    Window.scroll("grid", max(left, 0), 0)
  }

  <div
    id="grid"
    class="scroller"
    role="grid"
    tabindex="0"
    aria-label="Wells by day"
    aria-multiselectable="true"
    aria-activedescendant={cursor.id_of(cursor.cell)}
    style.--widest-name="{@name_pixels}px"
    style.--widest-day="{@day_pixels}px"
    style.--widest-total="{@total_pixels}px"
    style.--days={viewing.month.days.size}
    on.keydown={sheet_keys.on_key_down(event)}
    on.pointerdown={sheet_keys.forget_escape()}
    on.blur={sheet_keys.forget_escape()}
    on.paste={if not event.in_text_field { typing.paste(event.text, event.html) }}
  >
    <table role="presentation" class="layer-{cursor.layer.name}">
      <thead>
        <tr role="row">
          <th role="columnheader" class="name">{cursor.layer.label}</th>
          for day in viewing.month.days { <DayHeading day={day}/> }
          <th role="columnheader" class="total">"Month"</th>
        </tr>
      </thead>
      <tbody>
        // A pressed cell has to stay with its well, if the press brings in a save that deletes
        // another.
        for index, line in cursor.lines key cursor.kept(line) {
          <SheetRow index={index} line={line}/>
        }
      </tbody>
    </table>
  </div>
}

view DayHeading(day: DayReport) {
  <th
    role="columnheader"
    class.flagged={not day.flags.is_empty()}
    class.current={day.index == cursor.day.index}
  >
    if day.flags.first() is some(flag) {
      <Icon name={icons.triangle_alert} role="img" aria-label={flag.label}/>
    }
    <small>{locale.date(day.date(), :short_weekday)}</small>
    " {day.date().day}"
    if day.is_spread() { <small class="note">"spread"</small> }
  </th>
}

table line_class(line: Line) -> Literal {
  :level       => "typed level"
  :shipped     => "typed shipped"
  :produced    => "derived produced"
  :estimated   => "derived estimated"
  :factor      => "derived factor"
  :well(_)     => "well"
  :unallocated => "derived unallocated"
}

view SheetRow(index: Size, line: Line) {
  <tr role="row" class={line_class(line)}>
    <th role="rowheader" class="name" class.current={index == cursor.cell.line}>
      {line_label(book.field, line)}
    </th>
    for column, day in viewing.month.days {
      <SheetCell cell={Cell { line: index, column }} line={line} day={day}/>
    }
    <td role="gridcell" class="total">
      {total_text(viewing.month, cursor.layer, line)}
      if line == :level and viewing.month.is_closing_worked_out() {
        <small class="note">"worked out"</small>
      }
    </td>
  </tr>
}

table test_class(is_accepted: Bool?) -> Literal {
  some(true)  => "tested"
  some(false) => "tested rejected"
  none        => "carried"
}

// The classes that say what happened to a well on a day.
fn well_class(place: Size, day: DayReport) -> HtmlName {
  well = book.field.wells[place]
  worked = day.allocation.wells[place]
  test = test_class(well.tests.get(day.date())?.is_accepted)
  if not well.is_in_service(day.date()) { return "idle {test}" }

  cause = worked.cause else return "{test}"
  if worked.hours == 0 {
    "down shut cause-{cause.name} {test}"
  } else {
    "down cause-{cause.name} {test}"
  }
}

view SheetCell(cell: Cell, line: Line, day: DayReport) {
  live is_current = cursor.cell == cell
  live is_selected = cursor.block.has(cell)
  live text = cell_text(book.field, cursor.layer, line, day)

  <td
    role="gridcell"
    id={cursor.id_of(cell)}
    class={if line is :well(place) { well_class(place, day) } else { "" }}
    class.flagged={not day.flags.is_empty()}
    class.spread={day.is_spread()}
    class.current={@is_current}
    aria-selected={@is_selected}
    on.pointerdown={sheet_pointer.on_pointer_down(event)}
    on.mousedown={await sheet_pointer.on_mouse_down(cell, event)}
    on.mouseenter={sheet_pointer.on_mouse_move(cell, event)}
    on.mousemove={sheet_pointer.on_mouse_move(cell, event)}
    on.dblclick={sheet_pointer.on_double_click()}
  >
    {@text}
    if @is_current
        and typing.draft is some(draft)
        and draft.shown_at == spot_at(book.field, cursor.layer, line, day.date()) {
      <CellEditor draft={draft} label="{line_label(book.field, line)} on {words.day(day.date())}"/>
    }
  </td>
}
