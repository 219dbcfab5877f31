# Reviews

## 2027-01-09, of 3cdbf35

All of this was seen on the built server. Each case starts from an empty map, and leaves out the tags
and tokens.

### Bugs, worst first

**1. A fraction runs into the number before it, so a report marks the wrong kilometer post.**

    landmark Km 21.2 (Highway); 28.7,85.3; 3
    destroyed Km 2½
    landmark Km 2½ (Highway); 28.53,85.3; 3
    locate near Km 2½

- Right: `unknown_name`, then `ok`, and then an area around 28.53,85.3. Two and a half isn't 21.2,
  aloud or in writing, and no rule in README.md or NOTES.md makes them one name. Rule 10 is there to
  keep a report off the wrong place.
- Seen: `ok report 1`, and Km 21.2 is marked destroyed. Km 2½ is then `taken`, and `locate` gives `ok`
  and the area around Km 21.2, which is 19 km away.
- Likewise, `Mile 1½ (East Road)` and `Mile 1 1/2 (West Road)`, 2 km apart, are each described with no
  qualifier, though they're read out alike.

**2. With `from`, a tie doesn't go to the oldest, and a further landmark can beat a nearer one.**

    landmark Tap (North); 27.7010,85.3000; 3
    landmark Tap (South); 27.6990,85.3000; 3
    describe 27.7000,85.3000; from Tap

- Right: it starts with `100 m south of Tap (North)`. Both are 111.2 m away, and the ticket and
  README.md give a tie to the oldest.
- Seen: it starts with `100 m north of Tap (South)`.
- Likewise, add `Well (NE)` at 28.700641,85.300730 and then `Well (SW)` at 28.699353,85.299263.
  `describe 28.7,85.3; from Well` starts from Well (SW), at 101.7 m, though Well (NE) is older and at
  100.7 m. The clues are still true and have their qualifiers, so the harm is small.

**3. An east or west side can stop short of 5 km on a long river.**

    river Long (A); 60.6,-150 61.49,-150
    landmark Hut (A); 61.45,-149.9072; 3
    locate at Hut; east side of Long

- Right: `ok` and the area around the hut, which is 4,932 m due east of the river. A side reaches 5 km
  (NOTES.md), and both clues are true (rule 11).
- Seen: `unfit_side`. At 28 degrees north, the same happened at 4,995 m.

### For the owner to decide

**A. A side that can't be used silently drops the driver's reading, if a namesake fits.** It follows
the rules for sides, but it's the harm that rule 11 is about.

    river Kosi (City); 27.6600,85.2820 27.7200,85.3060 27.7200,85.3600
    landmark School (West); 27.7000,85.2920; 3
    landmark School (East); 27.7240,85.3400; 3
    locate near School; north side of Kosi

A driver at School (West) is 1.7 km due north of the river, where that runs nearly north. With the
qualifier, the reply is `unfit_side`, which warns the dispatcher. Without it, the reply is a plain `ok`
and only the area at School (East), 5 km away. The same happens if the driver's school is past the end
of the river's drawing. Should such a reply end with `more`?

**B. `№` counts as the letters "No", though NOTES.md says that symbols don't count.** So
`Школа № 5 (Центр)` and `Школа 5 (Заречье)`, 2 km apart, are each described with no qualifier, and
`destroyed Школа 5` marks the second without asking which. These pairs count as different names too:
`Escuela N° 5` and `Escuela Nº 5`, `Gate 07` and `Gate 7`, and `A & B` and `A and B`. Should they be
namesakes?

**C. `from` passes over a ruin without saying so.** This is the open question in NOTES.md. With
`Stadium (Old)` destroyed 111 m from the point, `from Stadium` gave `4300 m south of Stadium (New)`. A
driver who knows only the old one has just the qualifier to warn them.

### What else was tried

- 20,000 random points in eight towns, from the equator to 84.85 degrees and across the 180th meridian,
  with namesakes, ruins, rivers in stretches, and names that look like clues. Every description led
  back to its point, with or without brackets. So did 20,000 true descriptions in a driver's words,
  unless the reply said `more`.
- The same descriptions were measured on a round earth. 13 clues missed their margin, and the three
  that were looked at missed by under a meter, as with `150 m` for 175.7 m. One gave a river's side
  for a point that was 5 m from another river.
- Empty, huge and malformed datagrams, odd numbers, wrong tokens, a dispatcher's change, a stale
  `standing`, and 40 pairs of names in many scripts.
- 16 mappers at once, and then a kill. All 46,000 confirmed changes were kept. A second server on the
  same folder, and a journal that's cut short or missing, are refused. A linked folder works.
- Swapping the data folder for a copy while the server runs. One more change was confirmed, and was
  missing from the copy, before the store noticed and refused the next. So stop the server first.
- 99,000 landmarks with about 3,300 namesakes for each of three names, and rings that nearly touch.
  Each reply took under 0.1 s.

## 2027-01-09, of 813cb27

A second look at the same code, where the review above didn't look. Its bugs and questions still
stand, and the numbers and letters here go on from them. The cases are written in the same way.

### Bugs, worst first

**4. README.md's `ask` cuts a long river short. The server confirms it, and then gives the wrong
side.** With README.md's own token and `ask`, in bash 5.2:

    course=$(for i in {0..299}; do echo -n "27.$((600000 + 200 * i)),85.$((300000 + 500 * i)) "; done)
    ask "river Kosi (City); $course"
    ask 'show Kosi'
    ask 'landmark Mill (A); 27.638,85.38; 3'
    ask 'describe 27.638,85.38'

- Right: `river of 300 points` and `at Mill; north side of Kosi`, or else a refusal. A river may have
  1,000 points (NOTES.md), the mill is 667 m due north of this one, and rule 5 wants a true side.
- Seen: `ok`, `river of 203 points`, and `at Mill; south side of Kosi`. Only the first 4,096 bytes were
  taken. They end in `27.640400,85.`, so the river gained a 39 km line due west.
- It can't be put right under that label, since the whole course is then `taken`.
- Rivers of 250 and 1,000 points were also saved as 203. Depending on the name's length, the reply may
  be `bad_point` or `bad_river` instead. Sent as one datagram from Python, the river is saved whole and
  the side is right. So this takes `ask`, but that's the only client that a mapper is given.

**5. An upgrade from the first release can refuse a map whose names are all different.** On a build of
8ebdb95, add these, and then start today's build on its folder:

    landmark Łąka 1.5 (A); 0,1; 3
    landmark Laka 15 (A); 1,1; 3

- Right: it starts, with both. README.md refuses an upgrade for places that now have the same name and
  qualifier, and a break between digits makes these two names.
- Seen: it exits with 2, saying that the upgrade "gave two rows the same key". Nothing is lost, and the
  old build still starts. Such a pair will be rare.

### For the owner to decide

**D. Two distances and directions that no place fits can get a plain `ok`.**

    landmark Tower (A); 27.7,85.3; 5
    landmark Mill (A); 27.7,85.31; 5
    locate 1400 m north-east of Mill; 3000 m north-east of Tower

That's the description of 27.72,85.32, with 2400 misheard as 1400. No ground fits both clues, but the
reply is `ok` and an area of 1075 by 628 m, which misses the point by 760 m. Adding `3000 m from Tower`,
which says nothing new, makes it `contradiction`. Even `3000 m north-east of Tower; 1500 m north-east
of Tower` is `ok`. Rule 12 keeps these answers as they were. Should they be `contradiction`?

**E. Naming the right bank can take a far driver out of the area, with no warning.**

    landmark Tower (A); 27.7,85.3; 5
    river Bagmati (City); 27.702,85.2 27.702,85.4
    locate about 7 km north of Tower; north side of Bagmati

Without the side, the area has a driver who is just 7 km north. With it, the reply is `ok` and a strip
that ends 1.8 km short of them. That follows README.md, since a side reaches only 5 km, but a distance
may be 10 km, and a driver can't know of the limit. Should a side cut only at the river?

**F. A map that an upgrade refuses can never be upgraded.** On a build of 8ebdb95, add `Łąka (A)` and
`Laka (A)`. Today's build won't start on that, as README.md says, even with one of them destroyed. But
no command renames or removes a place, and the log doesn't say which two clash. Making the names in B
namesakes could strand more maps like this. Should there be a way out?

**G. A point or a minus sign before a number doesn't count.** With only `Km 5 (Highway)` on the map,
`destroyed Km .5` and `destroyed Km -5` each mark it, and `Km -5 (Highway)` is `taken`. That follows
README.md, but it's the harm in bug 1. Should they be different names?

### What else was tried

- Rules 12 and 14, against builds of f427d7b and 3755e34. In six towns, out to 84.97 degrees and across
  the 180th meridian, 12,000 `describe` and 23,000 `locate` requests got the same replies.
- 12,000 random mixes of loose clues, exact ones and sides were all answered. Each `ok` reading with no
  ruin gave the same reply when it was sent back. One with `[destroyed]` in it is `bad_name`.
- Upgrades of maps that builds of 8ebdb95 and 19c3e44 saved, going back afterwards, and a kill at ten
  moments while 60,000 places were upgraded. Nothing was lost.
- Writes that fail and then work again, a start when nothing can be written, one flipped bit at a time
  in the data files, each file removed, copies of the folder while it's in use, and a stop under load
  with 98,000 confirmed changes. Each was refused, or lost nothing that was checked.
- 2,000 rivers of 1,000 points among 98,000 landmarks, rings that nearly touch at up to 84.8 degrees,
  and 64 KB names of combining marks. Each reply took under 0.4 s.
- Each letter's other cases and accents, odd units and numbers in clues, malformed `MAPPERS`, and IPv6.
  Й and И count as different letters, and a name that's pasted with a right-to-left mark is `bad_name`.
