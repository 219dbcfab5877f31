// The text of replies. Nothing here cuts a text short. An entry that doesn't fit is left out whole.
import ./refusal { Refusal }

pub const max_tag_size = 16

// A datagram of this size crosses almost any network in one piece.
pub const max_reply_size = 1200

// What's left for a listing's entries, after the tag and the words around them.
pub const room_for_entries = max_reply_size - max_tag_size - " several\nmore\n".size

pub fn tagged(tag: Str, answer: Str) -> Text { "{tag} {answer}\n" }

// The tag, the space after it and the last line break take the rest of a reply.
pub spec fn fits(answer: Str) -> Bool { max_tag_size + " \n".size + answer.size <= max_reply_size }

pub fn refused(refusal: Refusal) -> Text {
  claim fits(result)

  "error {refusal.name}: {refusal.advice}"
}

// Whether a listing's first entry is this one, whole.
pub spec fn leads_with(answer: Str, entry: Str) -> Bool {
  answer == "ok\n" + entry or answer.starts_with("several\n" + entry + "\n")
}

// Begins with "ok" if there's just one answer, and otherwise with "several". It ends with "more" if
// any may be missing.
pub fn listing(entries: [Text], is_complete: Bool = true) -> Text {
  proved require entries.size > 0 and entries[0].size < room_for_entries
  claim fits(result)
  claim leads_with(result, entries[0])

  shown = entries[..count_that_fit(entries, room_for_entries)]
  var text = if entries.size == 1 and is_complete { "ok" } else { "several" }
  spec start = text
  for at, entry in shown {
    invariant text.size == start.size + size_of(shown[..at])
    invariant if at == 0 { text == start }
    invariant if at == 1 { text == start + "\n" + entries[0] }
    invariant if at > 1 { text.starts_with(start + "\n" + entries[0] + "\n") }

    text.add("\n{entry}")
  }

  if shown.size < entries.size or not is_complete { text.add("\nmore") }
  text
}

// Each entry also takes a line break.
spec fn size_of(entries: [Text]) -> Int { entries.sum(entry => entry.size + 1) }

fn count_that_fit(entries: [Text], room: Size) -> Size {
  claim result <= entries.size and size_of(entries[..result]) <= room
  claim result == entries.size or size_of(entries[..result + 1]) > room

  var used = 0
  for count, entry in entries {
    used += entry.size + 1
    if used > room { return count }
  }

  entries.size
}
