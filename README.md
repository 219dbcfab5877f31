# Say Where It Is

A UDP server that describes a coordinate by landmarks, for reading over the radio, and turns such a
description back into a search area. Mappers enter the landmarks and rivers, and the map is saved on
disk.

## Running it

Build it with `stet build`, and then, in bash:

    MAPPERS=ann:change-me-0123456789 tmp/main --listen 127.0.0.1:7400 --data data &

    ask() {
      { printf 'q1 change-me-0123456789 %s' "$1" >&3
        timeout 2 dd bs=1200 count=1 status=none <&3
      } 3<> /dev/udp/127.0.0.1/7400
    }

Once it says that it's listening:

    $ ask 'landmark Clock Tower (Old Town); 27.7000,85.3000; 5'
    q1 ok
    $ ask 'landmark Blue School (Riverside); 27.7030,85.3070; 3'
    q1 ok
    $ ask 'landmark Blue School (Airport Road); 27.6900,85.4500; 2'
    q1 ok
    $ ask 'river Bagmati (City); 27.7020,85.2800 27.7025,85.3050 27.6990,85.3300'
    q1 ok
    $ ask 'describe 27.7030,85.3030'
    q1 ok
    450 m north-east of Clock Tower; 400 m west of Blue School (Riverside); north side of Bagmati
    $ ask 'locate 450m NE of clock tower; 400m W of blue school; north side of bagmati'
    q1 ok
    450 m north-east of Clock Tower; 400 m west of Blue School (Riverside); north side of Bagmati
    area 27.702446,85.302529 to 27.704236,85.303760; center 27.703341,85.303144; 122 by 200 m
    $ ask 'destroyed Clock Tower'
    q1 ok report 1
    $ ask 'describe 27.7030,85.3030'
    q1 ok
    400 m west of Blue School (Riverside); north side of Bagmati

`MAPPERS` lists `name:token` pairs, separated by commas. `DISPATCHERS` may list more, who can ask but
can't change the map. Use random tokens of at least 16 bytes, with no spaces. They travel unencrypted
and guesses aren't slowed, so keep the server on a private network or a VPN.

## The protocol

A request is one datagram of UTF-8: `TAG TOKEN COMMAND`. The tag is 1 to 16 ASCII letters or digits,
and the reply begins with it. If no reply comes, send the request again, which is always safe.

| Command | What it does |
|-|-|
| `describe LAT,LON` | Gives one or two landmarks within 5 km, and the side of a river within 1 km |
| `locate CLUE; CLUE; CLUE` | Repeats one to three clues as they were understood, and gives their area: its south-west and north-east corners, center, width and height |
| `show NAME` | Lists what has that name |
| `landmark NAME (QUALIFIER); LAT,LON; PROMINENCE` | Adds a landmark, or sets its prominence, from 1 (known to its neighbors) to 5 (known to all) |
| `river NAME (QUALIFIER); LAT,LON LAT,LON …` | Adds a stretch of river, by its center line |
| `destroyed NAME` | Stops offering a landmark or a river, and gives the report's number |
| `standing NAME; REPORT` | Takes back the latest report, which it has to name |

A clue is `400 m north-east of NAME` (or `400m NE of NAME`), `at NAME` or `north side of RIVER`. Any
NAME may have its `(QUALIFIER)`, which should be read out with it.

A reply takes at most 1,200 bytes, and is `ok`, `several` or `error CODE: advice`. The codes are in
src/refusal.stet. `several` lists each place that a shared name could mean, oldest first, and ends
with the line `more` if any may be missing. NOTES.md has the finer rules.

## What's proved, and what's tested

Proved, for any map and point, of calls that return, and taking the store's tables on trust:

- The clues that are chosen for a point, applied to the places that they were chosen from, give an
  area that contains the point.
- Each clue is about a place that's on the map and isn't marked destroyed.
- Each clue has that place's whole name, and has its qualifier exactly when the map files another
  place under the same name.
- Each distance and direction is right, within its margin, on a flat map around the landmark.
- A list of areas or places never makes a reply longer than 1,200 bytes.
- Adding a place never revives a destroyed one, and `standing` works only with the latest report's
  number.
- A request saves a change only after a token check has found a mapper.

Checked on every change: nothing on the map is moved, renamed or removed.

Only tested:

- Writing clues and areas as text with their names whole, reading that text, and finding the same
  places again by name, even after the map has changed.
- Which names count as the same, that nearby landmarks are found at all, and which are preferred.
- That bearings and river sides are true on a round earth, including across the 180th meridian.
- The token check itself, and that confirmed changes survive crashes, power failures and races.
- Speed. With 99,000 landmarks in a city 33 km wide, `describe` took about 8 ms. With the whole map
  packed into a few kilometers, as in test/full_map.stet, it took 0.4 s, while other requests waited.
