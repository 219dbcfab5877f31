// Turning clues about landmarks into an area.
import tasks
import server/scenarios { power_loss, start }
import ../printed { Printed }
import ./client {
  add_blue_schools, ask, dispatcher, only_area, outcome, send, stadium, with_server, with_town,
}

with scenarios

// ## Distances and directions

test "a description is read back as an area" {
  with_server(() => {
    expect ask("landmark Clock Tower (Old Town); 0,0; 5") == "ok"
    expect send("t1 {dispatcher} locate 1000m N of clock tower").lines() == [
      "t1 ok",
      "1000 m north of Clock Tower",
      "area 0.007202,-0.004453 to 0.009902,0.004461; center 0.008552,0.000004; 992 by 301 m",
    ]
  })
}

test "a description still leads to its landmark after a power failure and many namesakes" {
  with_server(() => {
    expect ask("landmark Well (Zoo); 0,0; 3") == "ok"
    description = ask("describe 0.003,0").lines()[1]
    before = ask("locate {description}").lines()
    expect ask("landmark Well (Alley 0); 1,0; 5") == "ok"
    power_loss()
    start([])
    outcomes =
      tasks.map_index(10, i => outcome("landmark Well (Alley {i + 1}); 1,{i}; 5", "mapper-{i}"))
    expect outcomes.all(reply => reply == "ok")

    after = ask("locate {description}").lines()
    expect after[..4]
      == ["several", "350 m north of Well (Zoo)", before[2], "350 m north of Well (Alley 0)"]
    expect after.size == 22 and after[21] == "more"
  })
}

test "a distance is repeated in meters, however it was spoken" {
  with_town([stadium], () => {
    for spoken in ["1.5 km northeast", "1500metres NE"] {
      expect ask("locate {spoken} of Clock Tower").lines() == [
        "ok",
        "1500 m north-east of Clock Tower",
        "area 27.703758,85.304244 to 27.714102,85.315927; center 27.708930,85.310085; 1151 by 1151 m",
      ]
    }

    for distance in ["0 km", "10.001 km", "1.2345 km"] {
      expect outcome("locate {distance} northeast of Clock Tower") == "error bad_clue"
    }
  })
}

test "distances and directions that no place fits are a contradiction" {
  with_server(() => {
    expect ask("landmark Tower (A); 27.7,85.3; 5") == "ok"
    expect ask("landmark Mill (A); 27.7,85.31; 5") == "ok"
    expect outcome("locate 1400 m north-east of Mill; 3000 m north-east of Tower")
      == "error contradiction"
    expect outcome("locate 3000 m north-east of Tower; 1500 m north-east of Tower")
      == "error contradiction"

    said = "2400 m north-east of Mill; 3000 m north-east of Tower"
    expect ask("locate {said}")
      .starts_with("ok\n{said}\narea 27.707526,85.316794 to 27.722564,85.331854;")
  })
}

// ## A driver's own words

test "a driver may say only that a landmark is near, or which way they are from it" {
  with_town([stadium], () => {
    near = only_area("Near clock tower", "near Clock Tower")
    expect near.has(27.7026, 85.3)
    expect 595.0 <= near.width <= 710.0 and 595.0 <= near.height <= 710.0

    north = only_area("N of Clock Tower", "north of Clock Tower")
    expect north.has(27.744, 85.3)
    expect 4_440.0 <= north.width <= 4_580.0 and 4_990.0 <= north.height <= 5_110.0

    expect outcome("locate near Bagmati") == "error wrong_kind"
  })
}

test "a distance that's only about right may be out by a third" {
  with_town([stadium], () => {
    area = only_area("about 0.9 km north of Clock Tower", "about 900 m north of Clock Tower")
    expect area.has(27.7056, 85.3) and area.has(27.7106, 85.3)
    expect 1_060.0 <= area.width <= 1_185.0 and 650.0 <= area.height <= 775.0
  })
}

test "two distances leave two patches in one area, and a side picks one of them" {
  with_town([stadium], () => {
    said = "1 km from Clock Tower; 1 kilometer from Stadium"
    repeated = "1000 m from Clock Tower; 1000 m from Stadium"
    both = only_area(said, repeated)
    expect both.has(27.7072, 85.306) and both.has(27.6928, 85.306)
    expect 330.0 <= both.width <= 520.0 and 1_845.0 <= both.height <= 1_985.0

    one = only_area("{said}; north side of Bagmati", "{repeated}; north side of Bagmati")
    expect one.has(27.7072, 85.306) and not one.has(27.6928, 85.306)
    expect 330.0 <= one.width <= 520.0 and 240.0 <= one.height <= 390.0
  })
}

test "a loose clue may name a ruin or a namesake, and another clue settles which" {
  with_town([stadium], () => {
    add_blue_schools()
    expect ask("destroyed Blue School Riverside") == "ok report 1"
    expect ask("locate near Blue School").lines().filter(line => not line.starts_with("area "))
      == ["several", "near Blue School (Riverside) [destroyed]", "near Blue School (Airport Road)"]

    area = only_area(
      "near Blue School; east of Clock Tower",
      "near Blue School (Riverside) [destroyed]; east of Clock Tower",
    )
    expect 565.0 <= area.width <= 695.0 and 430.0 <= area.height <= 565.0
  })
}

// ## Between two landmarks

test "a driver may be between two landmarks, which counts as two clues" {
  with_town([stadium], () => {
    area = only_area(
      "between clock tower and stadium",
      "between Clock Tower (Old Town) and Stadium (East)",
    )
    expect area.has(27.705, 85.306)
    expect 1_225.0 <= area.width <= 1_340.0 and 1_225.0 <= area.height <= 1_340.0

    expect outcome("locate between clock tower and stadium; near Stadium; north side of Bagmati")
      == "error too_many_clues"
    expect outcome("locate between Stadium and Stadium") == "error contradiction"
    expect outcome("locate between Stadium and Nowhere") == "error unknown_name"
    expect outcome("locate between Stadium and Bagmati") == "error wrong_kind"
  })
}

test "a between mixes with another clue, and marks each of its ruins" {
  with_town([stadium], () => {
    expect ask("destroyed Stadium") == "ok report 1"
    north = only_area(
      "north side of Bagmati; BETWEEN Stadium AND Clock Tower Old Town",
      "between Stadium (East) [destroyed] and Clock Tower (Old Town); north side of Bagmati",
    )
    expect north.has(27.705, 85.306) and not north.has(27.701, 85.306)

    west = only_area(
      "near Clock Tower; between Clock Tower and Stadium",
      "near Clock Tower; between Clock Tower (Old Town) and Stadium (East) [destroyed]",
    )
    expect west.has(27.7, 85.302) and not west.has(27.7, 85.304) and not west.has(27.7, 85.299)
  })
}

test "each way to split a between has its own readings, earliest first" {
  with_town([stadium], () => {
    expect ask("landmark Salt and Pepper (A); 28.5,85.30; 3") == "ok"
    expect ask("landmark Mill (A); 28.5,85.31; 3") == "ok"
    expect ask("landmark Salt (A); 28.0,85.30; 3") == "ok"
    expect ask("landmark Pepper and Mill (A); 28.0,85.31; 3") == "ok"
    reply = ask("locate between Salt and Pepper and Mill")
    ["several", first, first_area, second, second_area] = reply.lines()[..] else panic("{reply}")
    expect first == "between Salt (A) and Pepper and Mill (A)"
    expect Printed(first_area).has(28.0, 85.305)
    expect second == "between Salt and Pepper (A) and Mill (A)"
    expect Printed(second_area).has(28.5, 85.305)

    expect outcome("locate between Salt and Mill") == "error contradiction"
  })
}
