// The field that's open, and how it's saved.
import storage
import ./history
import ./rules/field { Field, Stamp }
import ./rules/files { read_backup }
import ./rules/refusal { Refusal }
import ./rules/sample { sample_field }

const field_key = "field"

// Undo would erase another tab's work, so the history ends when one saves.
live saved = storage.slot(
  field_key,
  sample_field(),
  from_text: read_backup,
  area: :unsent,
  shows_notice: false,
  on.outside_change: history.clear(),
)

// Once a save has failed, the slot stops reading the storage until one works. So from then on,
// `catch_up` compares the saved text with the one that's kept here.
type Standing =
  | in_step
  // The field on screen has changes that were made to this text, and couldn't be saved.
  | unsaved(Text?)
  // Another tab has saved since then, so nothing may be saved here.
  | overtaken
  // Those changes have been dropped, for this text and the field that it holds.
  | dropped(Text?, Field)

var standing = Standing.in_step

// Each saved field that couldn't be read, and that hasn't been discarded.
pub var unreadable_texts = Set<Text>()

live other_tabs = storage.watch(field_key, on.outside_change: catch_up())

task find_at_start { find_unreadable() }

pub live field: Field = if @standing is :dropped(_, newest) { newest } else { @saved.value }
pub live stamp: Stamp = @field.stamp
pub live has_failed_to_save = @standing is :unsaved(_) | :overtaken
pub live is_overtaken = @standing is :overtaken

fn saved_text() -> Text? { Storage.get(:unsent, field_key) }

// A tab that was asleep may have missed another's save.
pub fn catch_up() {
  @saved.read_again()
  match @standing {
    // A text that's only been discarded leaves nothing to erase.
    :unsaved(made_from) if saved_text() is some(text) and made_from != text => {
      @standing = :overtaken
      history.clear()
    }
    :dropped(text, _) if saved_text() != text => take_up_saved()
    else => {}
  }

  find_unreadable()
}

fn take_up_saved() {
  text = saved_text()
  @standing = :dropped(text, read_backup(text else "") else sample_field())
}

// Goes on from the saved field. That writes nothing, so it works even if there's still no room.
pub fn drop_unsaved() {
  take_up_saved()
  find_unreadable()
}

// The only way that the field is saved. Its caller has just caught up.
fn save(next: Field) {
  if @is_overtaken {
    panic("an overtaken tab refuses edits, and has nothing to undo")
  }

  @saved.set(next)
  @standing = if @saved.has_failed { :unsaved(saved_text()) } else { :in_step }
}

// Fails if this tab may not save, or the field isn't the one that an edit was begun in. It's public
// so that nobody is asked to confirm what would then be refused.
pub fn check_may_save(begun_in: Stamp) {
  if @is_overtaken { fail Refusal.overtaken }
  if @stamp != begun_in { fail Refusal.replaced }
}

// Saves what `next_of` makes of the newest saved field, unless that's none.
pub fn update(begun_in: Stamp, next_of: fn(Field) -> Field? fails Refusal) fails Refusal {
  catch_up()
  check_may_save(begun_in)
  if next_of(@field) is some(next) { save(next) }
}

// A text that can't be read stays in the slot until the next save, which first copies it to a key
// such as "field.unread" or "field.unread.2". If there's no room for that, the save fails.
fn unreadable_by_key() -> Map<Text, Text> {
  var found = Map<Text, Text>()
  for key in Storage.keys(:unsent) {
    is_in_doubt = key == field_key and (@saved.is_unreadable or @saved.has_failed)
    if not is_in_doubt and not key.starts_with("{field_key}.unread") { continue }
    text = Storage.get(:unsent, key) else continue
    if not is_in_doubt or read_backup(text) is none { found[key] = text }
  }

  found
}

fn find_unreadable() { @unreadable_texts = Set.of(unreadable_by_key().values()) }

pub fn discard_unreadable(begun_in: Stamp, text: Str) {
  catch_up()
  check_may_save(begun_in)
  unsaved = if @has_failed_to_save { some(copy @field) } else { none }
  for key, kept in unreadable_by_key() {
    if kept == text { _ = Storage.set(:unsent, key, none) }
  }

  // Emptying the slot mustn't drop the entries that there was no room to save.
  if unsaved is some(on_screen) { save(on_screen) }
  find_unreadable()
}
