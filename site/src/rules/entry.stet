// Reads what's typed into a cell, and puts it in the field.
import time { Date, days_between }
import ./field { Field }
import ./units { Barrels, HourCount, Hours, Volume, whole_day }
import ./well { Cause, Test, Well }

// A place that can be typed into. It's named by a date and a well's id, so it means the same thing
// however the sheet changes meanwhile.
pub type Spot =
  | level(Date)
  | shipped(Date)
  | hours(well_id: Int, date: Date)
  | test(well_id: Int, date: Date)

pub table Refusal | message: Str {
  bad_volume      | "Barrels are a number from 0 to 1,000,000, with at most two decimals."
  bad_hours       | "Hours open are a number from 0 to 24, with at most two decimals."
  bad_cause       | "After the hours, a cause can be pump, electrical, workover, flowline, storm, tanks or maintenance."
  gone            | "That day or well isn't on the sheet any more."
}

// A comma may only separate thousands, so that "12,5" is refused and isn't taken for 125.
fn without_commas(text: Str) -> Text? {
  (whole, fraction) = text.cut('.')
  groups = whole.split(',').list()
  if groups.size > 1 and not (1 <= groups[0].size <= 3) { return none }
  if groups.size > 1 and groups[0].starts_with("0") { return none }
  if groups[1..].any(group => group.size != 3) or (fraction else "").has(',') { return none }
  text.replace(",", "")
}

pub fn read_volume(text: Str) -> Volume? {
  Volume.of(try Barrels.read(try without_commas(text.trim())))
}

// Reads hours such as "18", which may be followed by the start of a cause, as in "18 p".
fn read_hours(text: Str) -> (Hours, Cause?) {
  end = text.bytes.find_where(byte => not byte.is_digit() and byte != '.') else text.size
  count = HourCount.read(text[..end]) else fail Refusal.bad_hours
  hours = Hours.of(count) else fail Refusal.bad_hours

  word = text[end..].trim().lower_ascii()
  if word.is_empty() { return (hours, none) }
  if not (word[0] is 'a'..='z') { fail Refusal.bad_hours }
  cause = Cause.all.first_where(it => it.label.lower_ascii().starts_with(word))
    else fail Refusal.bad_cause
  (hours, cause)
}

// A blank cell has no volume.
fn volume_in(text: Str) -> Volume? {
  if text.is_empty() { return none }
  some(read_volume(text) else fail Refusal.bad_volume)
}

fn day_at(field: Field, date: Date) -> Size {
  day = days_between(field.first_day, date)
  if not (0 <= day < field.days.size) { fail Refusal.gone }
  day
}

fn well_at(field: Field, id: Int) -> Size { field.place_of(id) else fail Refusal.gone }

// A new rate is a new test, so it's accepted even if the one that it replaces wasn't.
fn set_rate(edit well: Well, date: Date, typed: Volume?) {
  rate = typed else {
    _ = well.tests.swap_remove(date)
    return
  }

  if well.tests.get(date)?.rate != rate { well.tests[date] = Test { rate } }
}

// A blank entry clears the spot: no reading, no shipment, no downtime or no test.
pub fn enter(edit field: Field, spot: Spot, typed: Str) {
  claim if fails { identical(field, old field) }

  text = typed.trim()
  match spot {
    :level(date) => {
      (day, level) = (day_at(field, date), volume_in(text))
      field.days[day].level = level
    }
    :shipped(date) => {
      (day, shipped) = (day_at(field, date), volume_in(text))
      field.days[day].shipped = shipped else 0
    }
    :hours(well_id, date) => {
      place = well_at(field, well_id)
      (hours, cause) = if text.is_empty() { (whole_day, none) } else { read_hours(text) }
      field.wells[place].set_hours(date, hours, cause: cause)
    }
    :test(well_id, date) => {
      (place, rate) = (well_at(field, well_id), volume_in(text))
      set_rate(edit field.wells[place], date, rate)
    }
  }
}

fn plain(number: Str) -> Text {
  number.strip_suffix(".00") else number.strip_suffix("0") else number
}

// What a spot holds, as it would be typed.
pub fn text_at(field: Field, spot: Spot) -> Text {
  number = match spot {
    :level(date) => field.days[day_at(field, date)].level?.text()
    :shipped(date) => some(field.days[day_at(field, date)].shipped.text())
    :hours(well_id, date) => some(field.wells[well_at(field, well_id)].hours_open(date).text())
    :test(well_id, date) => field.wells[well_at(field, well_id)].tests.get(date)?.rate.text()
  } catch _ {
    none
  }

  plain(number else "")
}
