// The saved fields that couldn't be read, and that haven't been discarded. Such a text stays in
// book.stet's slot until the next save, which first copies it to a key such as "field.unread" or
// "field.unread.2". If there's no room for that, the save fails.
import ./rules/files { read_backup }

pub var all = Set<Text>()

// The slot's own text is read only if it's in doubt, since that's slow for a large field.
fn by_key(slot_key: Str, is_slot_in_doubt: Bool) -> Map<Text, Text> {
  var found = Map<Text, Text>()
  for key in Storage.keys(:unsent) {
    is_in_doubt = key == slot_key and is_slot_in_doubt
    if not is_in_doubt and not key.starts_with("{slot_key}.unread") { continue }
    text = Storage.get(:unsent, key) else continue
    if not is_in_doubt or read_backup(text) is none { found[key] = text }
  }

  found
}

pub fn find(slot_key: Str, is_slot_in_doubt: Bool) {
  @all = Set.of(by_key(slot_key, is_slot_in_doubt).values())
}

pub fn keys_of(text: Str, slot_key: Str, is_slot_in_doubt: Bool) -> List<Text> {
  var found = by_key(slot_key, is_slot_in_doubt)
  found.retain((_, kept) => kept == text)
  found.keys()
}
