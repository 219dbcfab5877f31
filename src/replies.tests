expect listing(["a"]) == "ok\na"
expect listing(["a", "b"]) == "several\na\nb"
expect listing(["a", "b", "c", "d", "e"]) == "several\na\nb\nc\nd\ne"
expect listing(["a"], is_complete: false) == "several\na\nmore"

test "an entry that doesn't fit is left out whole" {
  longest = "a".repeat(room_for_entries - 1)
  reply = tagged("t".repeat(max_tag_size), listing([longest, "b"]))
  expect reply.ends_with(" several\n{longest}\nmore\n")
  expect reply.size == max_reply_size
}
