// What goes where on the daily sheet, which has a column for each day of a month.
import time { Date }
import ./rules/entry { Spot }
import ./rules/field { Field }
import ./rules/month { DayReport, Month }
import ./rules/units { Barrels, HourCount }
import ./words

// What the wells' cells show.
pub table Layer | label: Str {
  allocated     | "Allocated barrels"
  hours         | "Hours open"
  tests         | "Test rates"
  lost          | "Lost barrels"
}

// A well's line has its place among the field's wells.
pub type Line = level | shipped | produced | estimated | factor | well(Size) | unallocated

pub fn lines_of(month: Month) -> List<Line> {
  // The sheet has a line for each of the month's wells, so its last column leaves out no oil.
  claim result[5..] == month.wells.map(place => Line.well(place)) + [Line.unallocated]

  var lines: List<Line> = [:level, :shipped, :produced, :estimated, :factor]
  for place in month.wells { lines.push(:well(place)) }
  lines.push(:unallocated)
  lines
}

pub fn line_label(field: Field, line: Line) -> Text {
  match line {
    :level => "Tank level"
    :shipped => "Shipped"
    :produced => "Produced"
    :estimated => "Estimated"
    :factor => "Factor"
    :well(place) => field.wells[place].name
    :unallocated => "Unallocated"
  }
}

fn unless_zero(amount: Barrels) -> Text {
  if amount == 0 { "" } else { words.barrels(amount) }
}

fn well_text(field: Field, layer: Layer, place: Size, day: DayReport) -> Text {
  well = field.wells[place]
  if layer == :tests and well.tests.get(day.date()) is some(test) {
    return words.barrels(test.rate)
  }

  if not well.is_in_service(day.date()) { return "" }

  worked = day.allocation.wells[place]
  match layer {
    :allocated => words.barrels(day.allocation.volumes[place])
    :hours => words.hours(worked.hours)
    :tests => worked.test.map(test => words.barrels(test.rate)) else ""
    :lost => unless_zero(worked.lost)
  }
}

pub fn cell_text(field: Field, layer: Layer, line: Line, day: DayReport) -> Text {
  match line {
    :level => day.entered.level.map(level => words.barrels(level)) else ""
    :shipped => words.barrels(day.entered.shipped)
    :produced => words.barrels(day.allocation.produced)
    :estimated => words.barrels(day.allocation.estimated())
    :factor => words.factor(day.allocation.factor())
    :well(place) => well_text(field, layer, place, day)
    :unallocated => unless_zero(day.allocation.unallocated)
  }
}

fn well_total(month: Month, layer: Layer, place: Size) -> Text {
  days = month.days_of(place)
  match layer {
    :allocated => words.barrels(month.allocated_to(place))
    :hours => words.hours(days.sum(day => HourCount(day.hours)))
    :tests => days.filter_map(day => day.test).last().map(test => words.barrels(test.rate)) else ""
    :lost => unless_zero(days.sum(day => day.lost))
  }
}

// What the last column has for the whole month. For the tank, that's its closing level.
pub fn total_text(month: Month, layer: Layer, line: Line) -> Text {
  match line {
    :level => words.barrels(month.closing_level())
    :shipped => words.barrels(month.shipped())
    :produced => words.barrels(month.produced())
    :estimated => words.barrels(month.estimated())
    :factor => words.factor(month.factor())
    :well(place) => well_total(month, layer, place)
    :unallocated => unless_zero(month.unallocated())
  }
}

// What typing into a cell changes. It's none for a cell that's worked out.
pub fn spot_at(field: Field, layer: Layer, line: Line, date: Date) -> Spot? {
  claim if result is some(:hours(tag, on) | :test(tag, on)) {
    on == date and line is :well(place) and field.place_of(tag) == place
  }

  match line {
    :level => :level(date)
    :shipped => :shipped(date)
    :well(place) if layer == :tests => :test(field.wells[place].tag(), date)
    :well(place) if layer == :hours and field.wells[place].is_in_service(date) =>
      :hours(field.wells[place].tag(), date)
    else => none
  }
}
