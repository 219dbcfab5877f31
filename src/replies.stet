// The text of replies. Nothing here cuts a text short. An entry that doesn't fit is left out whole.
import ./refusal { Refusal }

pub const max_tag_size = 16

// A datagram of this size crosses almost any network in one piece.
pub const max_reply_size = 1200

// What's left for a listing's entries, after the tag and the words around them.
pub const room_for_entries = max_reply_size - max_tag_size - " several\nmore\n".size

pub fn tagged(tag: Str, answer: Str) -> Text { "{tag} {answer}\n" }

pub fn refused(refusal: Refusal) -> Text { "error {refusal.name}: {refusal.advice}" }

// Begins with "ok" if there's just one answer, and otherwise with "several". It ends with "more" if
// any may be missing.
pub fn listing(entries: [Text], is_complete: Bool = true) -> Text {
  claim max_tag_size + " \n".size + result.size <= max_reply_size

  shown = entries[..count_that_fit(entries, room_for_entries)]
  var text = if entries.size == 1 and is_complete { "ok" } else { "several" }
  spec start = text.size
  for at, entry in shown {
    invariant text.size == start + size_of(shown[..at])

    text.add("\n{entry}")
  }

  if shown.size < entries.size or not is_complete { text.add("\nmore") }
  text
}

// Each entry also takes a line break.
spec fn size_of(entries: [Text]) -> Int { entries.sum(entry => entry.size + 1) }

fn count_that_fit(entries: [Text], room: Size) -> Size {
  claim result <= entries.size and size_of(entries[..result]) <= room
  claim result == entries.size or size_of(entries[..result + 1]) > room

  var used = 0
  for count, entry in entries {
    used += entry.size + 1
    if used > room { return count }
  }

  entries.size
}
