// Which places a name fits, and that it comes back whole.
import server/scenarios
import ./client { add_blue_schools, ask, mapper, only_area, outcome, send, with_server }

with scenarios

// ## Without brackets

test "a name and its qualifier can be typed as they were heard, without brackets" {
  with_server(() => {
    add_blue_schools()
    reply = ask("locate 400 m west of Blue School (Riverside)")
    expect reply.starts_with("ok\n400 m west of Blue School (Riverside)\narea 27.701")
    expect ask("locate 400 m west of Blue School Riverside") == reply
    expect ask("locate 400 m west of blue school, riverside") == reply
    expect ask("destroyed Blue School Airport Road") == "ok report 1"
    expect ask("show Blue School Airport Road")
      == "ok\nBlue School (Airport Road); 27.690000,85.450000; prominence 2; destroyed by report 1"
    expect ask("standing Blue School Airport Road; 1") == "ok"
  })
}

test "a name that sounds like another with its qualifier could mean either" {
  with_server(() => {
    add_blue_schools()
    expect ask("landmark Blue School Riverside (East); 27.9000,85.3000; 2") == "ok"
    readings = ["Blue School Riverside (East)", "Blue School (Riverside)"].map(label => {
      "400 m west of {label}\n{ask("locate 400 m west of {label}").lines()[2]}"
    })

    expect ask("locate 400 m west of Blue School Riverside") == "several\n{readings.join("\n")}"
    expect outcome("destroyed Blue School Riverside") == "error ambiguous"
    expect outcome("standing Blue School Riverside; 0") == "error ambiguous"
    expect ask("show Blue School Riverside").lines() == [
      "several",
      "Blue School Riverside (East); 27.900000,85.300000; prominence 2; standing",
      "Blue School (Riverside); 27.703000,85.307000; prominence 3; standing",
    ]
    expect ask("describe 27.9030,85.3030") == "ok\n450 m north-east of Blue School Riverside (East)"
    expect ask("describe 27.7030,85.3030") == "ok\n400 m west of Blue School (Riverside)"
  })
}

// ## Numbers

test "places that differ by an Ethiopic numeral aren't taken for each other" {
  with_server(() => {
    expect ask("landmark School (ቀበሌ ፩); 9,38; 3") == "ok"
    expect outcome("destroyed School (ቀበሌ ፪)") == "error unknown_name"
    expect ask("landmark School (ቀበሌ ፪); 9,39; 3") == "ok"
    expect ask("locate at School (ቀበሌ ፪)").starts_with("ok\nat School (ቀበሌ ፪)\n")
  })
}

test "a report doesn't mark a kilometer post whose digits are broken differently" {
  with_server(() => {
    expect ask("landmark Km 1.5 (Ring Road); 28.0,85.3; 3") == "ok"
    expect outcome("destroyed Km 15") == "error unknown_name"
    expect ask("landmark Km 15 (Ring Road); 28.1,85.3; 3") == "ok"
    expect ask("show km 1,5")
      == "ok\nKm 1.5 (Ring Road); 28.000000,85.300000; prominence 3; standing"
    expect ask("describe 28.1,85.3") == "ok\nat Km 15"
  })
}

test "a report doesn't mark the kilometer post that a fraction would run into" {
  with_server(() => {
    expect ask("landmark Km 21.2 (Highway); 28.7,85.3; 3") == "ok"
    expect outcome("destroyed Km 2½") == "error unknown_name"
    expect ask("show Km 21.2").ends_with("; standing")
    expect ask("landmark Km 2½ (Highway); 28.53,85.3; 3") == "ok"
    expect ask("locate near Km 2 1/2")
      .starts_with("ok\nnear Km 2½\narea 28.527211,85.296825 to 28.532797,85.303184;")
    expect ask("landmark Km 2 1/2 (East Road); 10,10; 3") == "ok"
    expect ask("describe 10,10") == "ok\nat Km 2 1/2 (East Road)"
  })
}

test "a thousands comma doesn't make a name another" {
  with_server(() => {
    expect ask("landmark 1,000 Steps (Hill); 28.5,85.3; 3") == "ok"
    expect ask("show 1000 steps")
      == "ok\n1,000 Steps (Hill); 28.500000,85.300000; prominence 3; standing"
    expect outcome("landmark 1000 Steps (Hill); 28.6,85.3; 3") == "error taken"
  })
}

test "some names don't go as they're said" {
  with_server(() => {
    for at, name in ["School № 5", "Gate 07", "Km 5", "Km 21.2"] {
      expect ask("landmark {name} (A); 1,{at + 1}; 3") == "ok"
    }

    for (typed, listed) in [
      ("School No 5", "School № 5 (A); 1.000000,1.000000"),
      ("Km .5", "Km 5 (A); 1.000000,3.000000"),
      ("Km -5", "Km 5 (A); 1.000000,3.000000"),
      ("Km 2¹/₂", "Km 21.2 (A); 1.000000,4.000000"),
    ] {
      expect ask("show {typed}") == "ok\n{listed}; prominence 3; standing"
    }

    for typed in ["School 5", "Gate 7", "Km 0.5"] {
      expect outcome("show {typed}") == "error unknown_name"
    }
  })
}

// ## The longest names

test "the longest reading fits in a reply with every name whole" {
  with_server(() => {
    name = "é".repeat(80)
    labels = ["a", "b", "c"].map(letter => "{name} ({letter.repeat(120)})")
    for label in labels {
      expect ask("landmark {label}; -84.9,-179; 5") == "ok"
      expect ask("destroyed {label}") == "ok report 1"
    }

    about = each("", "about ")
    clues = labels.map(label => "{about}10000 m south-west of {label}")
    reply = send("{"t".repeat(16)} {mapper} locate {clues.join(";")}")
    expect reply.size <= 1200 and reply.lines().size == 3
    expect reply.lines()[1] == clues.map(clue => "{clue} [destroyed]").join("; ")
  })
}

test "the longest name and qualifier can be typed without brackets" {
  with_server(() => {
    // The second of these is spelled out as 15 letters.
    letter = each("a", "\u{fdfa}")
    (name, qualifier) = (letter.repeat(160 / letter.size), letter.repeat(120 / letter.size))
    expect ask("landmark {name} ({qualifier}); 1,2; 3") == "ok"
    heard = "{name}{each(" ", ", ", " -".repeat(1_000))}{qualifier}"
    expect ask("locate at {heard}").starts_with("ok\nat {name}\narea")
    expect ask("show {heard}").starts_with("ok\n{name} ({qualifier});")
    expect ask("destroyed {heard}") == "ok report 1"
    expect ask("standing {heard}; 1") == "ok"

    expect outcome("show {heard}s") == "error name_too_long"
    expect outcome("show {heard} ({qualifier})") == "error name_too_long"
    expect outcome("landmark {heard}; 1,3; 3") == "error name_too_long"
  })
}

test "the longest names can be typed without brackets in a between, and come back whole" {
  with_server(() => {
    letter = each("a", "\u{fdfa}")
    name = letter.repeat(160 / letter.size)
    qualifiers = ["\u{fdfa}", "\u{fdfb}"].map(other => other.repeat(40))
    for qualifier in qualifiers {
      expect ask("landmark {name} ({qualifier}); -84.9,-179; 5") == "ok"
      expect ask("destroyed {name} ({qualifier})") == "ok report 1"
    }

    [one, other] = qualifiers.map(qualifier => "{name} ({qualifier}) [destroyed]")[..]
      else panic("there are two")
    _ = only_area(
      "between {name} {qualifiers[0]} and {name} {qualifiers[1]}; near {name} {qualifiers[0]}",
      "between {one} and {other}; near {one}",
    )
  })
}
