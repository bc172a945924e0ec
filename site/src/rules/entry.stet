// Reads what's typed into a cell, and puts it in the field.
import time { Date }
import ./field { Day, Field }
import ./refusal { Refusal }
import ./units { Barrels, HourCount, Hours, Volume, whole_day }
import ./well { Cause, Test, Well, WellTag }

// A place that can be typed into. It's named by a date and a well's tag, so it means the same thing
// however the sheet changes meanwhile.
pub type Spot =
  | level(Date)
  | shipped(Date)
  | hours(well: WellTag, date: Date)
  | test(well: WellTag, date: Date)

// A comma may only separate thousands, so that "12,5" is refused and isn't taken for 125.
fn without_commas(text: Str) -> Text? {
  (whole, fraction) = text.cut('.')
  groups = whole.split(',').list()
  if groups.size > 1 and not (1 <= groups[0].size <= 3) { return none }
  if groups.size > 1 and groups[0].starts_with("0") { return none }
  if groups[1..].any(group => group.size != 3) or (fraction else "").has(',') { return none }
  text.replace(",", "")
}

pub fn read_volume(text: Str) -> Volume? {
  Volume.of(try Barrels.read(try without_commas(text.trim())))
}

// Reads hours such as "18", which may be followed by the start of a cause, as in "18 p".
fn read_hours(text: Str) -> (Hours, Cause?) {
  end = text.bytes.find_where(byte => not byte.is_digit() and byte != '.') else text.size
  count = HourCount.read(text[..end]) else fail Refusal.bad_hours
  hours = Hours.of(count) else fail Refusal.bad_hours

  word = text[end..].trim().lower_ascii()
  if word.is_empty() { return (hours, none) }
  if not (word[0] is 'a'..='z') { fail Refusal.bad_hours }
  cause = Cause.all.first_where(it => it.label.lower_ascii().starts_with(word))
    else fail Refusal.bad_cause
  (hours, cause)
}

// A blank cell has no volume.
fn volume_in(text: Str) -> Volume? {
  if text.is_empty() { return none }
  some(read_volume(text) else fail Refusal.bad_volume)
}

fn day_at(field: Field, date: Date) -> Size { field.day_of(date) else fail Refusal.cell_gone }

fn well_at(field: Field, tag: WellTag) -> Size { field.place_of(tag) else fail Refusal.cell_gone }

// A new rate is a new test, so it's accepted even if the one that it replaces wasn't.
fn set_rate(edit well: Well, date: Date, typed: Volume?) {
  if well.tests.get(date)?.rate != typed { well.set_test(date, typed.map(rate => Test { rate })) }
}

// Whether a spot is there to be typed in, and the text is of the kind that it takes.
spec fn can_enter(field: Field, spot: Spot, text: Str) -> Bool {
  is_volume = text.is_empty() or read_volume(text) is not none
  match spot {
    :level(date) | :shipped(date) => field.day_of(date) is not none and is_volume
    :hours(well, date) => field.place_of(well) is some(place)
      and field.wells[place].is_in_service(date)
      and field.day_of(date) is not none
      and (text.is_empty() or read_hours(text) returns _)
    :test(well, _) => field.place_of(well) is not none and is_volume
  }
}

// Whether a spot now holds what the text says, and all else is as it was.
spec fn is_entered(before: Field, after: Field, spot: Spot, text: Str) -> Bool {
  volume = if text.is_empty() { none } else { read_volume(text) }
  match spot {
    :level(date) => before.day_of(date) is some(day)
      and after.same_but_day(before, day)
      and after.days[day] == Day { ..before.days[day], level: volume }
    :shipped(date) => before.day_of(date) is some(day)
      and after.same_but_day(before, day)
      and after.days[day] == Day { ..before.days[day], shipped: volume else 0 }
    :hours(well, date) => before.place_of(well) is some(place)
      and after.same_but_well(before, place)
      and has_hours(before.wells[place], after.wells[place], date, text)
    :test(well, date) => before.place_of(well) is some(place)
      and after.same_but_well(before, place)
      and has_rate(before.wells[place], after.wells[place], date, volume)
  }
}

spec fn has_hours(before: Well, after: Well, date: Date, text: Str) -> Bool {
  if not after.same_but_downtime(before, date) { return false }
  if text.is_empty() { return after.hours_open(date) == 24 }
  read_hours(text) returns (hours, cause)
    and after.hours_open(date) == hours
    and (hours == 24 or after.cause_on(date) == (cause else before.cause_on(date) else :not_given))
}

// Typing the rate that a test already has keeps its note, and doesn't accept it again.
spec fn has_rate(before: Well, after: Well, date: Date, typed: Volume?) -> Bool {
  was = before.tests.get(date)
  after.same_but_test(before, date)
    and after.tests.get(date)
      == if was?.rate == typed { was } else { typed.map(rate => Test { rate }) }
}

// A blank entry clears the spot: no reading, no shipment, no downtime or no test.
pub fn enter(edit field: Field, spot: Spot, typed: Str) {
  claim succeeds == can_enter(old field, spot, typed.trim())
  claim if fails { identical(field, old field) }
  claim if succeeds { is_entered(old field, field, spot, typed.trim()) }

  text = typed.trim()
  match spot {
    :level(date) => {
      (day, level) = (day_at(field, date), volume_in(text))
      field.days[day].level = level
    }
    :shipped(date) => {
      (day, shipped) = (day_at(field, date), volume_in(text))
      field.days[day].shipped = shipped else 0
    }
    :hours(well, date) => {
      if field.day_of(date) is none { fail Refusal.cell_gone }
      place = well_at(field, well)
      if not field.wells[place].is_in_service(date) { fail Refusal.out_of_service }
      (hours, cause) = if text.is_empty() { (whole_day, none) } else { read_hours(text) }

      // allow(slow-guard): checking dozens of ids costs far less than working out the month again.
      field.wells[place].set_hours(date, hours, cause: cause)
    }
    :test(well, date) => {
      (place, rate) = (well_at(field, well), volume_in(text))

      // allow(slow-guard): as for hours.
      set_rate(edit field.wells[place], date, rate)
    }
  }
}

fn plain(number: Str) -> Text {
  number.strip_suffix(".00") else number.strip_suffix("0") else number
}

// What a spot holds, as it would be typed.
pub fn text_at(field: Field, spot: Spot) -> Text {
  number = match spot {
    :level(date) => field.days[day_at(field, date)].level?.text()
    :shipped(date) => some(field.days[day_at(field, date)].shipped.text())
    :hours(well, date) => some(field.wells[well_at(field, well)].hours_open(date).text())
    :test(well, date) => field.wells[well_at(field, well)].tests.get(date)?.rate.text()
  } catch _ {
    none
  }

  plain(number else "")
}
