# Say Where It Is

After an earthquake, relief drivers often have a voice radio and no usable street addresses. This UDP
server turns a coordinate into a few words about nearby landmarks, which a dispatcher can read over the
radio. It also turns such words back into an area to search. Mappers enter the landmarks and rivers,
and report the ones that have been destroyed. The map is saved on disk.

It makes four promises:

1. Reading a description back gives an area that has the original point.
2. A landmark that's marked destroyed is never offered as a guide.
3. A name is never cut short to fit a reply.
4. A name that's shared always gets its qualifier, such as a district.

[The last section](#whats-proved-and-whats-only-tested) says how much of each is proved.

## Running it

Build it with `stet build`. Then start it in bash, and define `ask`, which sends a request and prints
the reply:

    MAPPERS=ann:change-me-0123456789 tmp/main --listen 127.0.0.1:7400 --data data &

    ask() {
      { printf 'q1 change-me-0123456789 %s' "$1" | dd obs=65536 status=none >&3 &&
        timeout 2 dd bs=1200 count=1 status=none <&3
      } 3<> /dev/udp/127.0.0.1/7400
    }

The first `dd` gathers the request into one datagram, where bash alone would send a long one in pieces.

Once the server says that it's listening, enter a few places, describe a point, and read it back:

    $ ask 'landmark Clock Tower (Old Town); 27.7000,85.3000; 5'
    q1 ok
    $ ask 'landmark Blue School (Riverside); 27.7030,85.3070; 3'
    q1 ok
    $ ask 'landmark Blue School (Airport Road); 27.6900,85.4500; 2'
    q1 ok
    $ ask 'river Bagmati (City); 27.7020,85.2800 27.7025,85.3050 27.6990,85.3300'
    q1 ok
    $ ask 'describe 27.7030,85.3030'
    q1 ok
    450 m north-east of Clock Tower; 400 m west of Blue School (Riverside); north side of Bagmati
    $ ask 'describe 27.7030,85.3030; from blue school'
    q1 ok
    400 m west of Blue School (Riverside); north side of Bagmati
    $ ask 'locate 450m NE of clock tower; 400m W of blue school; north side of bagmati'
    q1 ok
    450 m north-east of Clock Tower; 400 m west of Blue School (Riverside); north side of Bagmati
    area 27.702446,85.302529 to 27.704236,85.303760; center 27.703341,85.303144; 122 by 200 m
    $ ask 'locate about 0.5 km from clock tower; near blue school'
    q1 ok
    about 500 m from Clock Tower; near Blue School (Riverside)
    area 27.700211,85.303850 to 27.704707,85.306877; center 27.702459,85.305363; 299 by 500 m
    $ ask 'destroyed Clock Tower'
    q1 ok report 1
    $ ask 'describe 27.7030,85.3030'
    q1 ok
    400 m west of Blue School (Riverside); north side of Bagmati

`MAPPERS` lists `name:token` pairs, separated by commas. `DISPATCHERS` may list more people, who can ask
but can't change the map. Use random tokens of at least 16 bytes, with no spaces. They travel
unencrypted and guesses aren't slowed, so keep the server on a private network or a VPN.

## The protocol

A request is one datagram of UTF-8: `TAG TOKEN COMMAND`. The tag is 1 to 16 ASCII letters or digits,
and the reply begins with it. If no reply comes, send the request again.

| Command | What it does |
|-|-|
| `describe LAT,LON` | Gives one or two landmarks within 5 km, and the side of a river within 1 km |
| `describe LAT,LON; from NAME` | The same, but starts from a landmark that the driver knows |
| `locate CLUE; CLUE; CLUE` | Repeats one to three clues as they were understood, and gives their area: its south-west and north-east corners, center, width and height |
| `show NAME` | Lists what has that name |
| `landmark NAME (QUALIFIER); LAT,LON; PROMINENCE` | Adds a landmark, or sets its prominence, from 1 (known to its neighbors) to 5 (known to all) |
| `river NAME (QUALIFIER); LAT,LON LAT,LON …` | Adds a stretch of river, by its center line |
| `destroyed NAME` | Stops offering a landmark or a river, and gives the report's number |
| `standing NAME; REPORT` | Takes back the latest report, which it has to name |

A reply is `ok`, `several` or `error CODE: advice`, and src/refusal.stet has the codes. `several` lists
the places with that very name, and then those that fit with their qualifier, each group oldest first.
It ends with the line `more` if any may be missing. NOTES.md has the finer rules.

A second `destroyed` counts as a new report, and marks the place again even if someone has just said
that it's standing.

### Describing a point from a landmark that the driver knows

With `from`, which may be in any case, the first clue is about the nearest standing landmark that the
name fits, whatever its prominence, and the oldest in a tie. If none is within 5 km, the reply is
`unfit_landmark`, so name another or leave it out. A destroyed landmark is passed over even if it's
named, so listen for the qualifier. A name that fits only rivers is `wrong_kind`.

### Clues

`describe` gives only the first three of these clues. The rest are loose ones, for what a lost driver
can say. `locate` takes any mix of them, in any order and any case, but needs at least one landmark.

| Clue | The ground that it allows |
|-|-|
| `400 m north-east of NAME` | That distance, give or take a tenth or 25 m, whichever is more, and that direction, give or take 26.5 degrees |
| `at NAME` | Within 25 m |
| `north side of RIVER` | Due north of the river, however far. It only fits an area that has some of that within 5 km |
| `near NAME` | Within 300 m |
| `north-east of NAME` | That direction, by the same margin, from the landmark out to 5 km |
| `400 m from NAME` | That distance, by the same margin, in any direction |
| `about 400 m from NAME`, `about 400 m north of NAME` | As without `about`, but give or take a third of the distance or 50 m, whichever is more |
| `between NAME and NAME` | Within half their distance apart, plus 25 m, of the point halfway between them |

A distance may be in `m`, `meters`, `metres`, `km`, `kilometers` or `kilometres`, or their singulars,
with or without a space, and kilometers may have up to three decimals. `north-east` may be `northeast`,
`north east` or `NE`. A reply repeats each clue as it's spelled above.

`between` counts as two of the three clues, and its landmarks have to be different. If a name holds an
"and", each way to split the two gives its own readings, earliest split first.

With any loose clue, the area is drawn tightly around the ground that all the clues allow. That may be
in separate patches, as where two distances cross, and then one area has them all.

### When clues don't fit

`contradiction` means that the landmarks disagree, so ask for the clues again. They always do if no spot
is within 50 m of what each one allows. `unfit_side` means that they agree, but that a side doesn't fit
the river as it's drawn, so check it or leave it out.

A true side may not fit, as by a steep stretch of river, or past the end of its drawing. So if a side
drops a reading whose area is at least partly within 5 km of that river, in any direction, and the
opposite side wouldn't fit it either, the reply is `several` and ends with `more`, even if it lists
just one. **Leave the side out to see the rest.** If no reading is left, it's `unfit_side`.

### Names

Any NAME may have its `(QUALIFIER)`, which should be read out with it. A reply gives it whenever the
name alone would fit another place too, and always in a `between`.

Nobody hears brackets. So in `describe`, `locate`, `show`, `destroyed` and `standing`, a NAME without
them also fits each place whose name followed by its qualifier sounds the same, however long the two
are: `Blue School Riverside` fits `Blue School (Riverside)`. If it fits more than one place,
`destroyed` and `standing` refuse it as `ambiguous`.

Case, accents, spaces and punctuation don't count in a name or a qualifier, except that any run of
spaces, punctuation or symbols between two digits counts as one break. So `Km 1.5`, `Km 1,5` and
`km 1-5` are one name, and `Km 15` is another. A lone comma before exactly three digits is no break,
so `1,000` is `1000`. A fraction sign counts as its two numbers with a break between them, and has a
break from any digit beside it. So `Km 2½`, `Km 2 ½` and `Km 2 1/2` are one name, and `Km 21.2` is
another.

## Limits

### Sizes

- A request has to fit in a datagram, which holds 65,507 bytes. `ask` doesn't send a longer one at all.
  A reply takes at most 1,200 bytes.
- A name may take 160 bytes and a qualifier 120. Neither may hold `; ( ) [ ]` or control codes.
- Points are rounded to a millionth of a degree, and have to be between 85 south and 85 north.
- A distance goes from 1 m to 10,000 m, and the landmarks of a `between` may be at most 10 km apart.
- The map holds 100,000 places, of which 2,000 may be rivers. A river has up to 1,000 points and is up
  to 100 km long, so enter a longer one in stretches, each with its own qualifier.
- A place can't be moved, renamed or deleted, since a description on a driver's notepad would then lead
  somewhere else. Mark a mistaken entry destroyed, and enter it again under another qualifier.

### Names that don't go as they're said

- `№` is taken for the letters "No", so `School № 5` is `School No 5`, and isn't `School 5`.
- A leading zero counts, so `Gate 07` and `Gate 7` are different names.
- A point or a minus sign before a number is ignored, so `destroyed Km .5` and `destroyed Km -5` each
  mark `Km 5`. Write `Km 0.5` or `Km minus 5`.
- Raised and lowered digits aren't a fraction sign, so `Km 2¹/₂` is `Km 21.2`. Write `Km 2½` or
  `Km 2 1/2`.

### Distances

- The server measures on a flat map and in whole meters. Rounding can put a distance out by about 2 m,
  and not equally in every direction.
- So with `from`, a landmark can win over an older one that's just as near, or about a meter nearer.

### Sides

- A side can drop the driver's reading without saying `more`, and give a namesake's as a plain `ok`.
  That happens if the driver's whole area is over 5 km from the river as it's drawn. It also happens if
  the opposite side does fit their area, as it may inside a bend, or where the area is large.
- A side goes only by the drawing. Even if it fits, it can cut off a driver whose own part of the river
  isn't drawn, or is drawn in the wrong place.
- An east or west side of a long river may stop fitting a little short of 5 km.

### Speed

Other requests wait while one is worked out. With 99,000 landmarks in a city 33 km wide, `describe`
took about 8 ms. With a full map packed into a few kilometers, it took 0.4 s, with or without `from`.
The slowest `locate` that was found took 0.5 s, or 0.7 s on a full map whose every name was the same
run of ﷺ.

## Upgrading

Back up the data folder first. Once a release that hears names differently has started on it, an earlier
one won't. That first start may have to refile every place, which took about 6 s and 1.1 GB for a full
map with the longest names in Latin letters.

The new release won't start if two places now have the same name and qualifier, as `Km 2½ (A)` and
`Km 2 1/2 (A)` do, or if a name or qualifier is now blank. Coming from the very first release, it may
also refuse two names that are different today, such as `Łąka 1.5 (A)` and `Laka 15 (A)`. Either way it
leaves the map as it was, and the earlier release still starts.

## What's proved, and what's only tested

`stet prove --thorough` checks the proofs, and `stet test --thorough --scripts` runs the tests.

### The four promises

1. **A description leads back to its point.** It's proved that if `locate` is given the clues that
   `describe` chose, its first reading is of the same places and its area has the point, however the map
   has changed since. The reply has that reading whole. Printing clues and areas, and reading the text
   back as the same clues, are only tested.
2. **A destroyed landmark is never offered.** It's proved that each clue from `describe`, with or without
   `from`, is about a place that isn't marked destroyed, and that adding a place never revives one. That
   a report survives a crash, a power failure or a race is only tested.
3. **A name is never cut short.** It's proved that each clue from `describe` has its place's whole name,
   and that the reply's text has each name and qualifier whole and still fits in 1,200 bytes.
4. **A shared name gets its qualifier.** It's proved that a clue from `describe` has the qualifier exactly
   when the name alone would fit another place too. Which names count as the same is only tested.

Every proof measures as the server does, and goes by the server's own idea of which names are the same.
The proofs take the store's tables and the library's token lookup on trust, and they don't rule out a
panic, which would leave one request unanswered. Those about changes and about reading back hold for a
map that this release built from empty, and don't reach across an upgrade that changes which names sound
the same. When a saved map is loaded, the server checks only that each place is filed under its name.

### What else is proved

**Describing.** Each distance and direction is right within its margin, and no clue is a loose one. Each
side is right by the drawing, at a part of the river that doesn't run nearly along that compass line.
With `from`, the first clue is about the nearest standing landmark within 5 km that the name fits, and
the oldest in a tie. The name is refused only if there's none, and for the right reason. Without `from`,
there's a description whenever a standing landmark is within 5 km, though that the server looks far
enough around the point is only tested.

**Finding the driver.** If all the clues are true of a point, whichever namesakes are meant, the search
finds an area that has the point, or finds that there may be other readings. That goes for a description
with spaces in place of its brackets too. Here a side counts as true only within about 5 km of the
drawing, and where that doesn't run nearly along the compass line. But any reading that's given has every
point that its clues are true of, however the drawn river runs and however far away it is, up to 45
degrees of latitude or longitude.

**Keeping the area small.** A reading is given only if some spot is within 50 m of what each landmark
clue allows, and with any loose clue, each edge of its area has such a spot. A `between` is of two
different landmarks at most 10 km apart, and has both qualifiers. With a clue like `400 m north of NAME`,
no edge is further from that spot than half of the distance, plus 27 m. A side never enlarges an area,
and unless the first landmark's clue is loose, it cuts the area off at the river. That cut may be as far
back as any bend within 260 m of being in line with the first clue's ground, and there may be none if
the drawing ends in line with that ground.

**Changing the map.** No change moves, renames or removes a place, alters which is older, or lowers its
count of reports, and starting up may only refile places under their names. Unless it can't be saved,
`destroyed` works exactly when the name fits just one place, and so does `standing` with the latest
report's number. Each changes just that place, and adding a place changes no other. A landmark with a
new name or qualifier is only turned down if the map is full or it can't be saved. A new river's points
aren't all the same.

**Requests.** Each gets at most one reply, which goes to its sender. A change is saved only after the
request's own token was found among the mappers'. A stranger is told nothing but `denied`, and in no more
bytes than they sent.

### What else is only tested

- Tests show that requests are read and handed to the right function, that good tokens are loaded and
  accepted, and that refusals have the right codes.
- Tests show that bearings and sides are true on a round earth, including across the 180th meridian.
  Loose clues are tried there too, out to 10 km in three towns within 28 degrees of the equator, and to
  1.5 km near the pole.
- The proofs share three things with the code, so only tests check them: what each direction is called,
  whether a box has a point, and where halfway between two landmarks is.
- The server is compared with plain versions for which landmarks it prefers, how it splits a `between`,
  where the boxes of exact clues overlap, and when a side adds `more`.
- Only the first reading is proved to be in the reply. Tests show that the others are listed, or else
  that the reply says `more` or `ambiguous`, and that a search gives up only when it has too much to try.
- Tests show when a side is given and for which river, when one doesn't fit, and that it cuts an area
  within 25 m of the river, even a loose one.
- Tests load maps from earlier releases, and show that confirmed changes survive crashes, power failures
  and races.
- Scripts run the example above as it's shown, check that `ask` sends a request whole or not at all, and
  fail if a loose description takes over a second on a full map.
