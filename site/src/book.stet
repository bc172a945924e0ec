// The field that's open, and the only code that writes to the browser's storage. It keeps the rule
// that no tab erases what another has saved: `update` takes in the newest saved field, checks that
// this tab may save, and only then saves. Views change the field through edits.stet.
import storage
import ./history
import ./rules/field { Field, Stamp }
import ./rules/files { read_backup }
import ./rules/refusal { Refusal }
import ./rules/sample { sample_field }
import ./unreadable_texts

const field_key = "field"

// Reads and writes the saved text. Once a save has failed, it stops reading until one works.
live slot = storage.slot(
  field_key,
  sample_field(),
  from_text: read_backup,
  area: :unsent,
  shows_notice: false,
  on.outside_change: take_up_slot(),
)

pub var field: Field = @slot.value
pub live stamp: Stamp = @field.stamp

// How `field` stands to what's saved. While the slot isn't reading, `catch_up` notices another
// tab's save by comparing the saved text with the one that's kept here.
type Standing =
  | in_step
  // The field has changes that were made to this text, and couldn't be saved.
  | unsaved(made_from: Text?)
  // Another tab has saved since then, so nothing may be saved here.
  | overtaken
  // Those changes have been dropped, and the field is what this text holds.
  | dropped(read_from: Text?)

var standing = Standing.in_step

pub live has_failed_to_save = @standing is :unsaved(_) | :overtaken
pub live is_overtaken = @standing is :overtaken

// Nothing reads this. Declaring it makes the tab catch up whenever another one writes.
live listener = storage.watch(field_key, on.outside_change: catch_up())

// Saves what `next_of` makes of the newest saved field, unless that's none.
pub fn update(begun_in: Stamp, next_of: fn(Field) -> Field? fails Refusal) fails Refusal {
  catch_up()
  check_may_save(begun_in)
  if next_of(@field) is some(next) { save(next) }
}

// A tab that was asleep may have missed another's save. An edit does this by itself, so call it
// only to open a form or ask a question about the newest field.
pub fn catch_up() {
  @slot.read_again()
  match @standing {
    // A text that's only been discarded leaves nothing to erase.
    :unsaved(made_from) if saved_text() is some(text) and made_from != text => {
      @standing = :overtaken
      history.clear()
    }
    :dropped(read_from) if saved_text() != read_from => take_up_saved_text()
    else => {}
  }

  find_unreadable()
}

// Fails if this tab may not save, or the field isn't the one that an edit was begun in. It's public
// so that a question needn't be asked if its answer would be refused.
pub fn check_may_save(begun_in: Stamp) {
  if @is_overtaken { fail Refusal.overtaken }
  if @stamp != begun_in { fail Refusal.replaced }
}

fn save(take next: Field) {
  if @is_overtaken { panic("check_may_save refuses an overtaken tab") }

  @slot.set(next)
  @field = next
  @standing = if @slot.has_failed { :unsaved(saved_text()) } else { :in_step }
}

fn saved_text() -> Text? { Storage.get(:unsent, field_key) }

// Goes on from a field that was saved elsewhere. Undo would erase that work, so the history ends.
fn take_up(take newest: Field) {
  @field = newest
  history.clear()
}

fn take_up_slot() { take_up(@slot.value) }

fn take_up_saved_text() {
  text = saved_text()
  take_up(read_backup(text else "") else sample_field())
  @standing = :dropped(text)
}

// An overtaken tab's way back. It writes nothing, so it works even if there's still no room.
pub fn drop_unsaved() {
  take_up_saved_text()
  find_unreadable()
}

// Whether the slot's text may be one that can't be read.
live is_slot_in_doubt = @slot.is_unreadable or @slot.has_failed

fn find_unreadable() { unreadable_texts.find(field_key, @is_slot_in_doubt) }

task find_at_start { find_unreadable() }

// The only write that isn't a save.
pub fn discard_unreadable(begun_in: Stamp, text: Str) {
  catch_up()
  check_may_save(begun_in)
  unsaved = if @has_failed_to_save { some(copy @field) } else { none }
  for key in unreadable_texts.keys_of(text, field_key, @is_slot_in_doubt) {
    _ = Storage.set(:unsent, key, none)
  }

  // Emptying the slot mustn't drop the entries that there was no room to save.
  if unsaved is some(on_screen) { save(on_screen) }
  find_unreadable()
}
