// Adds, renames, retires and removes wells.
import time { Date }
import unicode
import ./entry { read_volume }
import ./field { Field }
import ./refusal { Refusal }
import ./well { Test, Well, WellTag }

// All of a well that isn't a test or downtime.
pub data Details { name: Text, first_day: Date, last_day: Date? = none }

// Whether the well with this id may have these details. It may keep its own name.
spec fn are_allowed(field: Field, id: Int?, details: Details) -> Bool {
  name = unicode.trim(details.name)
  not name.is_empty()
    and details.first_day <= (details.last_day else details.first_day)
    and every other in field.wells {
      other.id == id or unicode.name_key(other.name) != unicode.name_key(name)
    }
}

// `id` is the well that the details are for.
fn checked(field: Field, id: Int, details: Details) -> Details {
  name = unicode.trim(details.name)
  if name.is_empty() { fail Refusal.no_name }
  for other in field.wells {
    if other.id != id and unicode.name_key(other.name) == unicode.name_key(name) {
      fail Refusal.name_taken(other.name)
    }
  }

  if details.last_day is some(last) and last < details.first_day { fail Refusal.ends_before_start }
  Details { ..details, name }
}

fn unused_id(field: Field) -> Int {
  claim every well in field.wells { well.id != result }

  // A backup may have the largest id there is.
  var id = (field.wells.map(well => well.id).max() else 0).checked_add(1) else 1
  while field.wells.any(well => well.id == id) { id += 1 }
  id
}

pub fn add_well(edit field: Field, details: Details) {
  spec count = old field.wells.size
  claim succeeds == are_allowed(old field, none, details)
  claim if fails { identical(field, old field) }
  claim identical(field, Field { ..old field, wells: field.wells })
  claim if succeeds {
    field.wells.size == count + 1
      and identical(field.wells[..count], old field.wells[..])
      and field.wells[count] == Well {
        id: field.wells[count].id,
        name: unicode.trim(details.name),
        first_day: details.first_day,
        last_day: details.last_day,
      }
  }

  id = unused_id(field)
  Details { name, first_day, last_day } = checked(field, id, details)
  field.wells.push(Well { id, name, first_day, last_day })
}

// The well keeps all of its tests and downtime, even those outside its new dates of service.
pub fn change_well(edit field: Field, tag: WellTag, details: Details) {
  claim succeeds
    == (old field.place_of(tag) is not none and are_allowed(old field, tag.id, details))
  claim if fails { identical(field, old field) }
  claim if succeeds and old field.place_of(tag) is some(at) {
    field.same_but_well(old field, at) and identical(field.wells[at], Well {
      ..old field.wells[at],
      name: unicode.trim(details.name),
      first_day: details.first_day,
      last_day: details.last_day,
    })
  }

  place = field.place_of(tag) else fail Refusal.well_gone
  Details { name, first_day, last_day } = checked(field, tag.id, details)
  edit well = field.wells[place]
  (well.name, well.first_day, well.last_day) = (name, first_day, last_day)
}

pub fn remove_well(edit field: Field, tag: WellTag) {
  spec is_booked = any statement in old field.statements {
    any row in statement.rows { row.well == tag.id }
  }

  claim succeeds == (old field.place_of(tag) is not none and not is_booked)
  claim if fails { identical(field, old field) }
  claim identical(field, Field { ..old field, wells: field.wells })
  claim if (old field).fits_its_statements() { field.fits_its_statements() }
  claim if succeeds {
    identical(field.wells, old field.wells.filter(well => well.id != tag.id))
  }

  if field.place_of(tag) is none { fail Refusal.well_gone }
  if field.is_on_statement(tag.id) { fail Refusal.on_statement(tag.name) }
  field.wells.retain(well => well.id != tag.id)
}

// Adds a well for each line, from the field's first day. A line is a name, which a comma or a tab
// and a test rate may follow.
pub fn add_listed_wells(edit field: Field, list: Str) {
  for line in list.lines() {
    if line.is_blank() { continue }
    (name, rest) = line.cut(if line.has('\t') { '\t' } else { ',' })
    add_well(edit field, Details { name, first_day: field.first_day })

    typed = (rest else "").trim()
    if typed.is_empty() { continue }
    rate = read_volume(typed) else fail Refusal.bad_rate(line.trim())

    // allow(slow-guard): add_well has just gone through the same wells.
    field.wells[field.wells.size - 1].set_test(field.first_day, Test { rate })
  }
}
