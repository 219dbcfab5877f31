# Notes

## Open questions about the spec
There are none.

## Rules that must always hold
1. If I read back a description that the server gave me, the area has my original point in it, even
   if the map has changed since.
2. I'm never guided by a landmark that's marked destroyed.
3. I always get a name in full. It's never cut short to fit a reply.
4. If two places share a name, I'm told which one is meant.
5. The distance, the direction and the side of the river are true on the ground.
6. A change that the server confirmed isn't lost in a crash, or undone by a late copy of an older
   datagram that would bring a destroyed landmark back.
7. Only a mapper can change the map.
8. Starting the server never changes what the mappers entered or reported.
9. If every clue is true of where the driver is, one of the areas has that point, or I'm told that
   there may be others. That goes for a description that I type as I heard it, without its brackets.
   It goes for a true side too, within the limits that README.md gives.
10. A report never marks a place if what I typed could also mean another.
11. If I name a landmark and get a description, its first clue is about a landmark that the name
    fits. It never quietly starts from some other.
12. A river that I send as README.md shows is saved whole, or not at all.

## Other rules
These are the rules that neither SPEC.md nor README.md gives.

### The map and its names
- A mapper gives a qualifier with every name. Landmarks and rivers share one set of names, and a
  destroyed one keeps its name and qualifier.
- Symbols and invisible characters don't count in a name, and nor do forms of a letter such as Ł and
  L, or Œ and OE. Other names that sound or look alike, such as Wright and Right, count as different.
- For a break between digits, a digit is 0 to 9 in any script, and an accent or an invisible character
  is no break. Only `,` and its wide and small forms can mark the thousands, and never beside a
  fraction sign, which is one that Unicode spells out as digits and a slash.
- A name without brackets that's too long is still looked up, and is `name_too_long` only if it fits
  nothing.
- A river whose points are all the same once they're rounded is `bad_river`. One that an earlier release
  saved stays.

### Describing a point
- The best landmark has the lowest (distance + 100 m) / prominence. That's doubled if it has a
  namesake anywhere, or multiplied by 6 if the namesake, which may be a river, is within 5 km of the
  point. Only a place with that very name counts as a namesake here.
- A second landmark is added if it scores within 4 times the first, takes a quarter off the first's
  area, and keeps the description within 160 characters. None is added to "at".
- With `from`, the nearest landmark is found in whole meters. It's scored like any other, and the
  second may score better. A name that fits a ruin and a river is `unfit_landmark`, and not `wrong_kind`.
- The parts of a `describe` are checked first, then its point, and then its name. `from` needs a space
  after it.
- Distances are rounded to 10 m below 100 m, to 50 m below 1 km, and to 100 m beyond. There are eight
  directions.

### Reading a description back
- Kilometers need a digit on each side of their point, so `.5 km` and `1. km` are `bad_clue`. Only `m`
  may run straight into a direction, as in `400mNE`, so `400 meters of` doesn't mean south.
- A `between` is split at an "and" with a space on each side, and is `bad_clue` if it has none. A half
  that's malformed or too long just names nothing. It's `wrong_kind` if some split names two places,
  but none names two landmarks. Its names are looked up after those of the other clue, and all the
  readings of one split come before any of the next, wherever the `between` stands.
- An area is a box around all that the clues allow, so its corners may not fit them. With no loose
  clue, it's where the boxes around the clues overlap. With any, each edge has a spot within 50 m of
  what every landmark clue allows, before and after each side cuts it. If it crosses the 180th
  meridian, its west edge has the greater longitude.
- In looking for ground that the clues share, each is allowed at least 10 m more, for rounding and the
  curve of the earth. So clues that just miss each other may still give an area.
- If a name has gained namesakes since a description was given, it may have several readings. The one
  that was meant comes first, unless it took an upgrade to make the names the same.
- A destroyed place may be named in `locate`, since the description can be older than the report. It's
  followed by `[destroyed]` in the reply.
- `locate` replies within a second, on a full map and with any number of namesakes. If its names have
  too many combinations to search, it's refused as `ambiguous`, or its list ends with `more`.

### Sides
A side is measured along its compass line, so one bank can be the north side here and the east side
past a bend. A river is steep where it runs within 26.5 degrees of that line.

- `describe` gives a side only for the nearest river along a compass line, and not within 10 m of its
  center line or where it's steep.
- In `locate`, a side doesn't fit past the end of the drawing. Nor does it fit if all of the river that
  puts the area on that side is steep, unless the drawing stops there. It's judged by the box that the
  landmarks and any earlier side leave, and so is whether it adds `more`. Each stretch of a river gives
  a reading of its own, so one stretch can add `more` even though another fits the same landmarks.
- A side that fits keeps all of the area that's on that side of any part of the drawing, however far.
  So a distant bend may keep ground that's across a nearer one. If the area is in line with an end of
  the drawing, on that side of it, the side takes nothing off it.

### Requests
- A late copy of a `landmark` sets its prominence again.
- Nothing limits the pace of one caller's requests.
- Someone without a token gets a refusal only for a real command, and only if that's no longer than
  their request. A datagram with no tag, or that isn't UTF-8, gets no reply.
