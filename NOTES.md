# Notes

## Open questions about the spec
- Should a fraction that's built from raised and lowered digits count as a fraction sign? Only single
  signs such as ½ do. So a raised 1, a slash and a lowered 2 still run into the number before them, and
  `Km 2¹/₂` is `Km 21.2`. Changing that could make twins of names on a saved map.

## Rules that must always hold
1. If I read back a description that the server gave me, the area has my original point in it, even
   if the map has changed since.
2. I'm never guided by a landmark that's marked destroyed.
3. I always get a name in full. It's never cut short to fit a reply.
4. If two places share a name, I'm told which one is meant.
5. The distance, the direction and the side of the river are true on the ground.
6. A change that the server confirmed isn't lost in a crash, or undone by a late copy of an older
   datagram that would bring a destroyed landmark back.
7. Only a mapper can change the map.
8. Starting the server never changes what the mappers entered or reported.
9. If I type a description as I heard it, without its brackets, one of the areas has my point, or
   I'm told that there may be others.
10. A report never marks a place if what I typed could also mean another.
11. If every clue is true of where the driver is, one of the areas has that point, or I'm told that
    there may be others.
12. A description that worked before there were loose clues gets just the same answer, apart from
    README.md's rules for fractions, for clues that no place fits, and for sides that are far or in doubt.
13. If I name a landmark and get a description, its first clue is about a landmark that the name
    fits. It never quietly starts from some other.
14. `describe` without `from` gives just the same answer as before there was a `from`, except that a
    name with a fraction sign may have other namesakes.
15. A river that I send as README.md shows is saved whole, or not at all.
16. Adding a true side to true clues never leaves me a plain `ok` without the driver's point, within
    the limits that README.md gives.

## Other rules
- A mapper gives a qualifier with every name, such as a district.
- A place can't be moved or deleted, since a description on a driver's notepad would then lead
  somewhere else. A mistaken entry is marked destroyed, and entered again under another qualifier.
- Names are the same if they differ only in case, accents, spaces, punctuation, symbols or invisible
  characters, or in forms of a letter such as Ł and L, or Œ and OE. Other names that sound or look
  alike, such as Wright and Right, count as different.
- A break between digits does count (README.md). A digit is 0 to 9 in any script, and an accent or an
  invisible character is no break. Only `,` and its wide and small forms can mark the thousands.
- A fraction sign is one that Unicode spells out as digits and a slash, such as ½. A comma beside one
  never marks the thousands.
- Landmarks and rivers share one set of names, and a destroyed one keeps its name and qualifier.
- The best landmark has the lowest (distance + 100 m) / prominence. That's doubled if it has a
  namesake anywhere, or multiplied by 6 if the namesake, which may be a river, is within 5 km of the
  point. Only a place with that very name counts as a namesake here.
- With `from NAME`, the first landmark is the nearest standing one that the name fits, in whole meters,
  and the oldest in a tie. It's scored like any other, and the second may score better.
- A name that fits a ruin and a river is `unfit_landmark`, and not `wrong_kind`. The parts of a
  `describe` are checked first, then its point, and then its name. `from` needs a space after it.
- A second landmark is added if it scores within 4 times the first, takes a quarter off the first's
  area, and keeps the description within 160 characters. None is added to "at", which means within
  25 m.
- Distances are rounded to 10 m below 100 m, to 50 m below 1 km, and to 100 m beyond. There are eight
  directions.
- An area is a box around all that the clues allow, so its corners may not fit them. If it crosses
  the 180th meridian, its west edge has the greater longitude.
- A reading doesn't fit unless some spot is within 50 m of what each landmark clue allows. With any
  loose clue, each edge of its area has such a spot, before and after each side cuts it. With none, the
  area is where the boxes around the clues overlap, and a side is judged by that box.
- In looking for such a spot, each clue is allowed at least 10 m more, for rounding and the curve of the
  earth. So clues that just miss each other may still give an area.
- Kilometers need a digit on each side of their point, so `.5 km` and `1. km` are `bad_clue`. Only `m`
  may run straight into a direction, as in `400mNE`, so `400 meters of` doesn't mean south.
- A `between` is split at an "and" with a space on each side, and is `bad_clue` if it has none. A half
  that's malformed or too long just names nothing. It's `wrong_kind` if some split names two places,
  but none names two landmarks. Its names are looked up after those of the other clue.
- All the readings of one split come before any of the next, wherever the `between` stands.
- `locate` replies within a second, on a full map and with any number of namesakes.
- A side is a compass side: a point is on the north side if the river is due south of it. So one bank
  can be the north side here and the east side past a bend.
- A side is given only for the nearest river along a compass line, and not within 10 m of its center
  line or where it runs nearly along that line, which means within 26.5 degrees.
- When it's read back, a side fits an area if some of that is on it within 5 km of the river as drawn,
  measured along the compass line. So it doesn't fit past the end of the drawing. Nor does it if all of
  the river that puts the area there runs nearly along that line, unless the drawing stops there.
- A side that fits keeps all of the area that's on that side of any part of the drawing, however far.
  So a distant bend may keep ground that's across a nearer one. If the area is in line with an end of
  the drawing, on that side of it, the side takes nothing off it.
- A second side is judged by the area that the first leaves, and so is whether it leaves room for `more`.
- Each stretch of a river gives a reading of its own. So if its name comes without a qualifier, a nearby
  stretch that neither side fits adds `more`, even though another stretch fits the same landmarks.
- A reverse request needs a landmark. If its names have too many combinations to search, it's refused
  as ambiguous, or its list ends with `more`.
- If a name has gained namesakes since a description was given, it may have several readings. The one
  that was meant comes first, unless it took an upgrade to make the names the same.
- A destroyed place may be named in `locate`, since the description can be older than the report. It's
  followed by `[destroyed]` in the reply.
- Every `destroyed` is a new report, so a late copy of one marks the place destroyed again. A late
  copy of a `landmark` sets its prominence again.
- Nothing limits the pace of one caller's requests.
- Someone without a token gets a refusal only for a real command, and only if that's no longer than
  their request. A datagram with no tag, or that isn't UTF-8, gets no reply.
- Points are rounded to a millionth of a degree, and have to be between 85 south and 85 north.
- A name may take 160 bytes and a qualifier 120. Neither may hold `; ( ) [ ]` or control codes. A
  longer name without brackets is still looked up, and is `name_too_long` only if it fits nothing.
- The map holds 100,000 places, of which 2,000 may be rivers. A river has up to 1,000 points and is up
  to 100 km long, so enter a longer one in stretches, each with its own qualifier.
- A river's points can't all be the same, once they're rounded. One that an earlier release saved stays.
