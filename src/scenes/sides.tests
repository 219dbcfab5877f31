// What a side of a river does to an area, and what's said when it doesn't fit.
import server/scenarios
import ./client { ask, outcome, stadium, with_server, with_town }

with scenarios

const unfit_side = "error unfit_side: the landmarks agree, but that side doesn't fit the river as it's drawn, so check it or leave it out"

test "a river that runs due north has no north or south side" {
  with_server(() => {
    expect ask("landmark Tower (A); 29.0,85.3; 5") == "ok"
    expect ask("river Kosi (A); 28.9,85.301 29.1,85.301") == "ok"
    expect ask("locate 400 m north of Tower; {each("north", "south")} side of Kosi") == unfit_side
    expect ask("locate 400 m north of Tower; east side of Kosi").lines() == [
      "ok",
      "400 m north of Tower; east side of Kosi",
      "area 29.002876,85.300999 to 29.003967,85.302047; center 29.003421,85.301523; 102 by 122 m",
    ]
  })
}

test "a side past the end of a river's drawing isn't blamed on the landmarks" {
  with_server(() => {
    expect ask("landmark Tower (A); 29.0,85.3; 5") == "ok"
    expect ask("landmark Mill (A); 30.0,85.3; 5") == "ok"
    expect ask("river Seti (A); 30.002,85.25 30.002,85.29") == "ok"
    expect ask("locate 400 m north of Mill; north side of Seti") == unfit_side
    expect outcome("locate 400 m north of Mill; at Tower; north side of Seti")
      == "error contradiction"
  })
}

test "loose clues disagree if they share no ground, even though their boxes overlap" {
  with_town([stadium], () => {
    expect outcome("locate near Clock Tower; 2 km from Stadium") == "error contradiction"
    expect outcome("locate near Clock Tower; 2 km from Stadium; north side of Bagmati")
      == "error contradiction"
    expect ask("locate near Clock Tower; south of Clock Tower; north side of Bagmati") == unfit_side
  })
}

test "a side that fits takes off no ground for being far from the river" {
  with_server(() => {
    expect ask("landmark Tower (A); 27.7,85.3; 5") == "ok"
    expect ask("river Bagmati (City); 27.702,85.2 27.702,85.4") == "ok"
    for (clue, area) in [
      ("about 7000 m north of Tower", "27.737424,85.257511 to 27.784033,85.342502"),
      ("5200 m north of Tower", "27.737455,85.273854 to 27.751451,85.326156"),
    ] {
      for said in ["{clue}", "{clue}; north side of Bagmati"] {
        expect ask("locate {said}").starts_with("ok\n{said}\narea {area};")
      }
    }

    expect ask("locate 7 km north of Tower; north side of Bagmati") == unfit_side
  })
}

test "a second side is judged by the area that the first leaves" {
  with_server(() => {
    expect ask("landmark Tower (A); 27.7,85.3; 5") == "ok"
    expect ask("river Bagmati (City); 27.701,85.2 27.701,85.4") == "ok"
    expect ask("river Kosi (City); 27.6,85.301 27.8,85.301") == "ok"
    expect ask("river Seti (City); 27.699,85.2 27.699,85.4") == "ok"
    said = "near Tower; north side of Bagmati; east side of Kosi"
    expect ask("locate {said}")
      .starts_with("ok\n{said}\narea 27.700999,85.300999 to 27.702685,85.303012;")
    expect ask("locate near Tower; south side of Seti").starts_with("ok\n")
    expect ask("locate near Tower; north side of Bagmati; south side of Seti") == unfit_side
  })
}

test "a destroyed river still has sides when it's read back, but is never offered" {
  with_server(() => {
    expect ask("landmark Tower (A); 27.7,85.3; 5") == "ok"
    expect ask("river Bagmati (City); 27.701,85.2 27.701,85.4") == "ok"
    expect ask("destroyed Bagmati") == "ok report 1"
    said = "near Tower; north side of Bagmati"
    expect ask("locate {said}")
      .starts_with("ok\n{said} [destroyed]\narea 27.700999,85.296999 to 27.702797,85.303012;")
    expect ask("describe 27.7015,85.298") == "ok\n250 m north-west of Tower"
  })
}

// The hut is 4,932 m east of the river. README.md gives this as a limit.
test "an east side of a long river may stop fitting a little short of 5 km" {
  with_server(() => {
    expect ask("river Long (A); 60.6,-150 61.49,-150") == "ok"
    expect ask("landmark Hut (A); 61.45,-149.9072; 3") == "ok"
    expect ask("locate at Hut; east side of Long") == unfit_side
  })
}

// ## A side that can't be judged

const kosi = "river Kosi (City); 27.66,85.282 27.72,85.306 27.72,85.36"

test "a side that drops a namesake by a steep stretch of river says that there may be more" {
  with_server(() => {
    expect ask(kosi) == "ok"
    expect ask("landmark School (East); 27.724,85.34; 3") == "ok"
    expect ask("landmark School (South); 27.715,85.34; 3") == "ok"
    expect ask("landmark School (Far); 28.2,85.34; 3") == "ok"
    request = "locate near School; north side of Kosi"
    before = ask(request).lines()
    expect before.size == 3 and before[..2] == ["ok", "near School (East); north side of Kosi"]

    expect ask("landmark School (West); 27.7,85.292; 3") == "ok"
    expect ask(request).lines() == ["several", before[1], before[2], "more"]
    expect ask("locate near School West; north side of Kosi") == unfit_side
    expect ask("locate near School").contains("\nnear School (West)\n")
  })
}

test "a side that drops a namesake past the end of the drawing says that there may be more" {
  with_server(() => {
    expect ask(kosi) == "ok"
    expect ask("landmark Mill (East); 27.724,85.34; 3") == "ok"
    expect ask("landmark Mill (Beyond); 27.724,85.38; 3") == "ok"
    expect ask("locate near Mill; north side of Kosi")
        .lines()
        .filter(line => not line.starts_with("area "))
      == ["several", "near Mill (East); north side of Kosi", "more"]
  })
}

test "a river in stretches says that there may be more, unless its stretch is named" {
  with_server(() => {
    expect ask("landmark Tower (A); 27.7,85.3; 5") == "ok"
    expect ask("river Bagmati (West); 27.69,85.28 27.69,85.32") == "ok"
    expect ask("river Bagmati (East); 27.69,85.32 27.69,85.36") == "ok"
    reply = ask("locate near Tower; north side of Bagmati")
    ["several", reading, area, "more"] = reply.lines()[..] else panic("{reply}")
    expect reading == "near Tower; north side of Bagmati (West)"
    expect area.starts_with("area 27.697211,85.296850 to 27.702797,85.303159;")
    expect ask("locate near Tower; north side of Bagmati West") == "ok\n{reading}\n{area}"
  })
}
