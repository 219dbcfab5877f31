# Say Where It Is

A UDP server that describes a coordinate by landmarks, for reading over the radio, and turns such a
description back into a search area. Mappers enter the landmarks and rivers, and the map is saved on
disk.

## Running it

Build it with `stet build`, and then, in bash:

    MAPPERS=ann:change-me-0123456789 tmp/main --listen 127.0.0.1:7400 --data data &

    ask() {
      { printf 'q1 change-me-0123456789 %s' "$1" | dd obs=65536 status=none >&3 &&
        timeout 2 dd bs=1200 count=1 status=none <&3
      } 3<> /dev/udp/127.0.0.1/7400
    }

The first `dd` gathers the request into one datagram, where bash alone would send a long one in pieces.
A request that's too long for a datagram, which holds 65,507 bytes, isn't sent at all.

Once the server says that it's listening:

    $ ask 'landmark Clock Tower (Old Town); 27.7000,85.3000; 5'
    q1 ok
    $ ask 'landmark Blue School (Riverside); 27.7030,85.3070; 3'
    q1 ok
    $ ask 'landmark Blue School (Airport Road); 27.6900,85.4500; 2'
    q1 ok
    $ ask 'river Bagmati (City); 27.7020,85.2800 27.7025,85.3050 27.6990,85.3300'
    q1 ok
    $ ask 'describe 27.7030,85.3030'
    q1 ok
    450 m north-east of Clock Tower; 400 m west of Blue School (Riverside); north side of Bagmati
    $ ask 'describe 27.7030,85.3030; from blue school'
    q1 ok
    400 m west of Blue School (Riverside); north side of Bagmati
    $ ask 'locate 450m NE of clock tower; 400m W of blue school; north side of bagmati'
    q1 ok
    450 m north-east of Clock Tower; 400 m west of Blue School (Riverside); north side of Bagmati
    area 27.702446,85.302529 to 27.704236,85.303760; center 27.703341,85.303144; 122 by 200 m
    $ ask 'locate about 0.5 km from clock tower; near blue school'
    q1 ok
    about 500 m from Clock Tower; near Blue School (Riverside)
    area 27.700211,85.303850 to 27.704707,85.306877; center 27.702459,85.305363; 299 by 500 m
    $ ask 'destroyed Clock Tower'
    q1 ok report 1
    $ ask 'describe 27.7030,85.3030'
    q1 ok
    400 m west of Blue School (Riverside); north side of Bagmati

`MAPPERS` lists `name:token` pairs, separated by commas. `DISPATCHERS` may list more, who can ask but
can't change the map. Use random tokens of at least 16 bytes, with no spaces. They travel unencrypted
and guesses aren't slowed, so keep the server on a private network or a VPN.

Back up the data folder before an upgrade. A release that hears more names as the same won't start if
two places now have the same name and qualifier, as `Km 2½ (A)` and `Km 2 1/2 (A)` do, or if a name or
qualifier is now blank. Coming from the very first release, it may also refuse two names that are
different today, such as `Łąka 1.5 (A)` and `Laka 15 (A)`. Either way it leaves the map as it was, and
the earlier release still starts. Once the new one has started, an earlier one won't. Its first start
may have to refile every place, which took about 6 s and 1.1 GB for a full map with the longest names
in Latin letters.

## The protocol

A request is one datagram of UTF-8: `TAG TOKEN COMMAND`. The tag is 1 to 16 ASCII letters or digits,
and the reply begins with it. If no reply comes, send the request again. A second `destroyed` counts
as a new report, and marks the place again even if someone has just said that it's standing.

| Command | What it does |
|-|-|
| `describe LAT,LON` | Gives one or two landmarks within 5 km, and the side of a river within 1 km |
| `describe LAT,LON; from NAME` | The same, but starts from a landmark that the driver knows |
| `locate CLUE; CLUE; CLUE` | Repeats one to three clues as they were understood, and gives their area: its south-west and north-east corners, center, width and height |
| `show NAME` | Lists what has that name |
| `landmark NAME (QUALIFIER); LAT,LON; PROMINENCE` | Adds a landmark, or sets its prominence, from 1 (known to its neighbors) to 5 (known to all) |
| `river NAME (QUALIFIER); LAT,LON LAT,LON …` | Adds a stretch of river, by its center line |
| `destroyed NAME` | Stops offering a landmark or a river, and gives the report's number |
| `standing NAME; REPORT` | Takes back the latest report, which it has to name |

With `from`, which may be in any case, the first clue is about the nearest standing landmark that the
name fits, whatever its prominence, and the oldest in a tie. If none is within 5 km, the reply is
`unfit_landmark`, so name another or leave it out. A destroyed landmark is never used, even if it's
named: it's passed over for the nearest standing one that the name fits, so listen for the qualifier.
A name that fits only rivers is `wrong_kind`.

`describe` gives only the first three of these clues. The rest are loose ones, for what a lost driver
can say. `locate` takes any mix of them, in any order and any case, but needs at least one landmark.

| Clue | The ground that it allows |
|-|-|
| `400 m north-east of NAME` | That distance, give or take a tenth or 25 m, whichever is more, and that direction, give or take 26.5 degrees |
| `at NAME` | Within 25 m |
| `north side of RIVER` | Due north of the river, however far. It only fits an area that has some of that within 5 km |
| `near NAME` | Within 300 m |
| `north-east of NAME` | That direction, by the same margin, from the landmark out to 5 km |
| `400 m from NAME` | That distance, by the same margin, in any direction |
| `about 400 m from NAME`, `about 400 m north of NAME` | As without `about`, but give or take a third of the distance or 50 m, whichever is more |
| `between NAME and NAME` | Within half their distance apart, plus 25 m, of the point halfway between them |

A distance goes from 1 m to 10,000 m. It may be in `m`, `meters`, `metres`, `km`, `kilometers` or
`kilometres`, or their singulars, with or without a space, and kilometers may have up to three decimals.
`north-east` may be `northeast`, `north east` or `NE`. A reply repeats each clue as it's spelled above.

`between` counts as two of the three clues. Its landmarks have to be different, and at most 10 km apart.
If a name holds an "and", each way to split the two gives its own readings, earliest split first.

With any loose clue, the area is drawn tightly around the ground that all the clues allow. That may be
in separate patches, as where two distances cross, and then one area has them all.

Any NAME may have its `(QUALIFIER)`, which should be read out with it. A reply gives it whenever the
name alone would fit another place too, and always in a `between`.

Nobody hears brackets. So in `describe`, `locate`, `show`, `destroyed` and `standing`, a NAME without
them also fits each place whose name followed by its qualifier sounds the same, however long the two
are: `Blue School Riverside` fits `Blue School (Riverside)`. If it fits more than one place,
`destroyed` and `standing` refuse it as `ambiguous`.

Case, accents, spaces and punctuation don't count in a name or a qualifier, except that any run of
spaces, punctuation or symbols between two digits counts as one break. So `Km 1.5`, `Km 1,5` and
`km 1-5` are one name, and `Km 15` is another. A lone comma before exactly three digits is no break,
so `1,000` is `1000`. A fraction sign counts as its two numbers with a break between them, and has a
break from any digit beside it. So `Km 2½`, `Km 2 ½` and `Km 2 1/2` are one name, and `Km 21.2` is
another.

Some names don't go quite as they're said:

- `№` is taken for the letters "No", so `School № 5` is `School No 5`, and isn't `School 5`.
- A leading zero counts, so `Gate 07` and `Gate 7` are different names.
- A point or a minus sign before a number is ignored, so `destroyed Km .5` and `destroyed Km -5` each
  mark `Km 5`. Write `Km 0.5` or `Km minus 5`.
- Raised and lowered digits aren't a fraction sign, so `Km 2¹/₂` is `Km 21.2`. Write `Km 2½` or
  `Km 2 1/2`.

A reply takes at most 1,200 bytes, and is `ok`, `several` or `error CODE: advice`. The codes are in
src/refusal.stet. `several` lists the places with that very name, and then those that fit with their
qualifier, each group oldest first. It ends with the line `more` if any may be missing. NOTES.md has
the finer rules.

If `locate` finds no area, `contradiction` means that the landmarks disagree, so ask for the clues
again. They always do if no spot is within 50 m of what each one allows. `unfit_side` means that they
agree, but that a side doesn't fit the river as it's drawn, so check it or leave it out.

A true side may not fit, as by a steep stretch of river, or past the end of its drawing. So if a side
drops a reading whose area is at least partly within 5 km of that river, in any direction, and the
opposite side wouldn't fit it either, the reply is `several` and ends with `more`, even if it lists
just one. **Leave the side out to see the rest.** If no reading is left, it's `unfit_side`.

That rule can miss the driver's reading, and give a namesake's as a plain `ok`, in two ways:

- The driver's whole area is over 5 km from the river as it's drawn.
- The opposite side does fit their area, as it may inside a bend, or where the area is large.

And a side goes only by the drawing. If it fits, it can still cut off a driver whose own part of the
river isn't drawn, or is drawn in the wrong place.

## What's proved, and what's tested

All of the proofs have these limits:

- They measure as the server does, on a flat map and in whole meters. That those meters match the
  ground is only tested. Rounding can put a distance out by about 2 m, and not equally in every
  direction.
- They use the server's own idea of which names are the same, which is only tested.
- They take the store's tables and the library's token lookup on trust.
- They don't rule out a panic, which would leave one request unanswered.

Proved of the map:

- No change moves, renames or removes a place, alters which is older, or lowers its count of reports.
  The store also checks this as it saves each change.
- Once the map is loaded, starting up adds, alters and removes no place. It may only refile places
  under their names as this release hears them. Any other change takes a request.
- Unless it can't be saved, `destroyed` works exactly when the name fits just one place, and marks that
  place. `standing` also needs the latest report's number, and clears the mark. Neither touches any
  other place.
- Adding a place changes no other, and never revives a destroyed one. A landmark with a new name or
  qualifier is only turned down if the map is full, or if it can't be saved.
- A new river's points aren't all the same.

Proved of `describe`, with or without `from`:

- Each clue is about a place that's on the map and isn't marked destroyed, and none is a loose one.
- Each clue has that place's whole name, and has its qualifier exactly when the name alone would
  fit another place too. Both are whole in the reply's text.
- Each distance and direction is right, within its margin.
- Each side is right. For `north side`, the river as it's drawn is due south of the point, and doesn't
  run nearly north and south there. The other sides are alike.
- Without `from`, it gives a description whenever a standing landmark is within 5 km.
- With `from`, the first clue is about a standing landmark within 5 km that the name fits. It's the
  nearest one by the server's measure, and the oldest in a tie. On the ground, rounding can let it win
  over an older one that's just as near, or about a meter nearer.
- A name is refused only if there's no such landmark. It's `wrong_kind` if it fits only rivers,
  `unfit_landmark` if it fits a landmark, and otherwise `unknown_name` or `name_too_long`.

Proved of `locate`:

- Given the clues that `describe` chose, the first reading is of the same places, and its area has the
  point, however the map has changed since. The reply always has that reading whole.
- Given those clues with a space in place of the brackets, it finds an area that has the point, or
  finds that there may be other readings.
- The same goes for any clues that are all true of a point, whichever namesakes are meant. But a side
  counts as true only within 5 km of where the river is drawn, and doesn't run nearly along that
  compass line. An east or west side of a long river may stop fitting a little short of 5 km.
  Anywhere else the driver's reading may be dropped. That the reply then says `more` is only tested,
  and has the limits above.
- A reading that's given has every point that its clues are true of. Here a side counts as true however
  far the drawn river is, up to 45 degrees, and however it runs. So a side that fits cuts no such driver off.
- A reading is given only if some spot is within 50 m of what each landmark clue allows. With any loose
  clue, each of its area's four edges has such a spot, even after a side has cut it.
- A `between` is of two different landmarks at most 10 km apart, and has both qualifiers.
- A clue like `400 m north of NAME` keeps the area small. No edge is further from the spot that it
  names than half of the distance, plus 27 m.
- A side never enlarges an area. Unless the first landmark's clue is loose, a side also cuts the area
  off at the river. The cut may be as far back as any bend that's in line with the ground around that
  clue's spot, or up to 260 m out of line. If the drawing ends in line with that ground, there may be
  no cut.

Proved of every request:

- It gets at most one reply, which goes to its sender and is no longer than 1,200 bytes.
- A change is saved only after the request's own token was found among the mappers'.
- A stranger is told nothing but `denied`, and in no more bytes than they sent.

The proofs about changes, and about reading back, hold for a map that this release built from empty.
They don't reach across an upgrade that changes which names sound the same. When a saved map is loaded,
the server checks only that each place is filed under its name.

Only tested:

- Reading requests, accepting a good token, and handing each request to the right function.
- That clues and areas are printed right, and that a description's text is read back as the same clues.
- What each direction is called, whether a box has a point, and where halfway between two landmarks
  is. The claims share these with the code.
- That `describe` looks far enough around the point to find every landmark within 5 km.
- That `locate` gives up only when there are too many readings to try, and that its reply has the area
  that it found, or else says `more` or `ambiguous`. Only the first reading is proved to be in the reply.
- Finding the ways to split a `between`, and their order. That's compared with a plain version.
- That a side cuts a loose area by the same rules as any other.
- Which landmarks are preferred, apart from one that's named, and that `locate` lists every other
  reading or says `more`. Both are compared with plain versions.
- That the reason for refusing a name after `from` is the code in the reply.
- When a side is given and for which river, that none is given within 10 m of it, and that it cuts an
  area within 25 m of the river.
- That `locate` refuses a side where the river runs nearly along it or is over 5 km away, and which
  refusal it gives.
- When a side that drops a reading adds `more`. That's compared with a plain version.
- That exact clues which share ground get the box where their own boxes overlap.
- That bearings and river sides are true on a round earth, including across the 180th meridian.
- That loose clues lead to the driver on a round earth too. That's tested out to 10 km in three towns
  within 28 degrees of the equator, and to 1.5 km near the pole, where a flat map is less true.
- That the `ask` above sends a request whole, or not at all.
- Loading the tokens and an earlier release's map, and that confirmed changes survive crashes, power failures and races.
- Speed. With 99,000 landmarks in a city 33 km wide, `describe` took about 8 ms. With the whole map
  packed into a few kilometers, as in test/full_map.stet, it took 0.4 s, with or without `from`,
  while other requests waited. That script fails if a loose description takes over a second. The
  slowest `locate` that was found took 0.5 s, or 0.7 s on a full map whose every name was the same
  run of ﷺ.
