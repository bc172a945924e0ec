// The steps that Undo and Redo go through. This only remembers them, and saves nothing.
import page
import extra/undo
import ./rules/field { Field }

const most_steps = 100

// `replacements` counts those that led to a step, so that Undo and Redo know when they cross one.
data Step { field: Field, replacements: Int }

var steps = undo.History<Step>.new(max_steps: most_steps)
var replacements = 0

pub live can_undo = @steps.can_undo()
pub live can_redo = @steps.can_redo()

pub fn record(before: Field, is_replacement: Bool = false) {
  @steps.record(Step { field: before, replacements: @replacements })
  if is_replacement { @replacements += 1 }
}

pub fn clear() { @steps.clear() }

// The field that Undo makes of this one, or none if there's nothing to undo.
pub fn step_back(from: Field) -> Field? {
  var step = Step { field: from, replacements: @replacements }
  if @steps.undo(edit step) { arrive_at(step, from) } else { none }
}

pub fn step_forward(from: Field) -> Field? {
  var step = Step { field: from, replacements: @replacements }
  if @steps.redo(edit step) { arrive_at(step, from) } else { none }
}

// Crossing a replacement is a replacement too, so the field gets a new stamp.
fn arrive_at(take step: Step, from: Field) -> Field {
  stamp = if step.replacements == @replacements { from.stamp } else { page.uuid() }
  @replacements = step.replacements
  Field { ..step.field, stamp }
}
