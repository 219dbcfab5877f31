# Reviews

## 2027-01-09, of 3cdbf35

All of this was seen on the built server. Each case starts from an empty map, and leaves out the tags
and tokens.

### Bugs, worst first

**1. A fraction runs into the number before it, so a report marks the wrong kilometer post.**

    landmark Km 21.2 (Highway); 28.7,85.3; 3
    destroyed Km 2½
    landmark Km 2½ (Highway); 28.53,85.3; 3
    locate near Km 2½

- Right: `unknown_name`, then `ok`, and then an area around 28.53,85.3. Two and a half isn't 21.2,
  aloud or in writing, and no rule in README.md or NOTES.md makes them one name. Rule 10 is there to
  keep a report off the wrong place.
- Seen: `ok report 1`, and Km 21.2 is marked destroyed. Km 2½ is then `taken`, and `locate` gives `ok`
  and the area around Km 21.2, which is 19 km away.
- Likewise, `Mile 1½ (East Road)` and `Mile 1 1/2 (West Road)`, 2 km apart, are each described with no
  qualifier, though they're read out alike.

**2. With `from`, a tie doesn't go to the oldest, and a further landmark can beat a nearer one.**

    landmark Tap (North); 27.7010,85.3000; 3
    landmark Tap (South); 27.6990,85.3000; 3
    describe 27.7000,85.3000; from Tap

- Right: it starts with `100 m south of Tap (North)`. Both are 111.2 m away, and the ticket and
  README.md give a tie to the oldest.
- Seen: it starts with `100 m north of Tap (South)`.
- Likewise, add `Well (NE)` at 28.700641,85.300730 and then `Well (SW)` at 28.699353,85.299263.
  `describe 28.7,85.3; from Well` starts from Well (SW), at 101.7 m, though Well (NE) is older and at
  100.7 m. The clues are still true and have their qualifiers, so the harm is small.

**3. An east or west side can stop short of 5 km on a long river.**

    river Long (A); 60.6,-150 61.49,-150
    landmark Hut (A); 61.45,-149.9072; 3
    locate at Hut; east side of Long

- Right: `ok` and the area around the hut, which is 4,932 m due east of the river. A side reaches 5 km
  (NOTES.md), and both clues are true (rule 11).
- Seen: `unfit_side`. At 28 degrees north, the same happened at 4,995 m.

### For the owner to decide

**A. A side that can't be used silently drops the driver's reading, if a namesake fits.** It follows
the rules for sides, but it's the harm that rule 11 is about.

    river Kosi (City); 27.6600,85.2820 27.7200,85.3060 27.7200,85.3600
    landmark School (West); 27.7000,85.2920; 3
    landmark School (East); 27.7240,85.3400; 3
    locate near School; north side of Kosi

A driver at School (West) is 1.7 km due north of the river, where that runs nearly north. With the
qualifier, the reply is `unfit_side`, which warns the dispatcher. Without it, the reply is a plain `ok`
and only the area at School (East), 5 km away. The same happens if the driver's school is past the end
of the river's drawing. Should such a reply end with `more`?

**B. `№` counts as the letters "No", though NOTES.md says that symbols don't count.** So
`Школа № 5 (Центр)` and `Школа 5 (Заречье)`, 2 km apart, are each described with no qualifier, and
`destroyed Школа 5` marks the second without asking which. These pairs count as different names too:
`Escuela N° 5` and `Escuela Nº 5`, `Gate 07` and `Gate 7`, and `A & B` and `A and B`. Should they be
namesakes?

**C. `from` passes over a ruin without saying so.** This is the open question in NOTES.md. With
`Stadium (Old)` destroyed 111 m from the point, `from Stadium` gave `4300 m south of Stadium (New)`. A
driver who knows only the old one has just the qualifier to warn them.

### What else was tried

- 20,000 random points in eight towns, from the equator to 84.85 degrees and across the 180th meridian,
  with namesakes, ruins, rivers in stretches, and names that look like clues. Every description led
  back to its point, with or without brackets. So did 20,000 true descriptions in a driver's words,
  unless the reply said `more`.
- The same descriptions were measured on a round earth. 13 clues missed their margin, and the three
  that were looked at missed by under a meter, as with `150 m` for 175.7 m. One gave a river's side
  for a point that was 5 m from another river.
- Empty, huge and malformed datagrams, odd numbers, wrong tokens, a dispatcher's change, a stale
  `standing`, and 40 pairs of names in many scripts.
- 16 mappers at once, and then a kill. All 46,000 confirmed changes were kept. A second server on the
  same folder, and a journal that's cut short or missing, are refused. A linked folder works.
- Swapping the data folder for a copy while the server runs. One more change was confirmed, and was
  missing from the copy, before the store noticed and refused the next. So stop the server first.
- 99,000 landmarks with about 3,300 namesakes for each of three names, and rings that nearly touch.
  Each reply took under 0.1 s.
