// These tests run the real main on a simulated network, disk and clock.
import tasks
import server/scenarios {
  checkpoint, power_loss, send_sigterm, set_disk_fault, start, udp_connect_to, write_bytes,
}
import ./printed { Printed }

with scenarios

const mapper = "mapper-0123456789"
const dispatcher = "dispatcher-0123456789"

fn with_server(scenario: fn()) { with_server_on([], scenario) }

fn with_server_on(data_folder: [(Str, [u8])], scenario: fn()) {
  paths = data_folder.map(((name, _)) => "data/{name}")
  scenarios.run(
    main,
    settings: ["--listen", "127.0.0.1:8090", "MAPPERS=ann:{mapper}", "DISPATCHERS=bo:{dispatcher}"],
    files: List.filled_by(paths.size, i => (paths[i][..], data_folder[i].1)),
    scenario,
  )
}

// Returns the reply, which is empty if there wasn't one.
fn send(datagram: [u8], client: Str = "client") -> Text {
  udp_connect_to(client, 8090)
  write_bytes(client, datagram, 5s).bytes().utf8_lossy()
}

// Returns the reply without its tag.
fn ask(command: Str, client: Str = "client", token: Str = mapper) -> Text {
  send("t1 {token} {command}", client).trim_prefix("t1 ").trim_end()
}

// The same, but a refusal is cut down to "error" and its code.
fn outcome(command: Str, client: Str = "client", token: Str = mapper) -> Text {
  ask(command, client, token).cut(':').0
}

test "a reply carries its request's tag" {
  with_server(() => {
    expect send("A7 {mapper} LANDMARK Clock Tower (Old Town); 27.7,85.3; 5\n") == "A7 ok\n"
    expect send("A8 {mapper} landmark Clock Tower (Old Town); 27.7,85.3; 6")
      == "A8 error bad_prominence: prominence goes from 1 to 5\n"
    expect outcome("landmark Clock Tower (Old Town); 27.7,85.3") == "error bad_request"
    expect outcome("descibe 27.7,85.3") == "error bad_command"
  })
}

test "a datagram that isn't a request gets no reply" {
  with_server(() => {
    expect send([0, 1, 255]) == ""
    expect send("t1 ok") == ""
    expect send("t1 error taken: something else has that name and qualifier") == ""
    expect send("{"t".repeat(17)} {mapper} landmark Well (East); 1,1; 1") == ""
  })
}

test "only a mapper can change the map" {
  with_server(() => {
    expect send("t1 guess landmark Well (East); 1,1; 1") == "t1 error denied: unknown token\n"
    expect send("t1 {dispatcher} landmark Well (East); 1,2; 1").starts_with("t1 error read_only")
    expect ask("landmark Well (East); 1,3; 1") == "ok"
  })
}

const changes: List<Text> = [
  "landmark Well (East); 1,2; 5",
  "landmark Pump (East); 1,2; 5",
  "river Creek (East); 1,2 1,2.1",
  "destroyed Well",
  "standing Well; 1",
]

test "a dispatcher can make no kind of change" {
  with_server(() => {
    expect ask("landmark Well (East); 1,2; 3") == "ok"
    expect ask("destroyed Well") == "ok report 1"
    for change in changes {
      expect send("t1 {dispatcher} {change}").starts_with("t1 error read_only")
    }

    expect ask("show Well").ends_with("; prominence 3; destroyed by report 1")
    expect outcome("show Pump") == "error unknown_name"
      and outcome("show Creek") == "error unknown_name"
  })
}

test "a stranger learns nothing of the map, or of how near their guess was" {
  guesses: List<Text> = [
    "ann",
    "ann:{mapper}",
    mapper[..mapper.size - 1],
    "{mapper}0",
    mapper.upper_ascii(),
  ]
  queries: List<Text> = [
    "describe 1,2",
    "describe 1,2; from Well",
    "locate at Well",
    "show Well",
    "describe nowhere",
  ]
  with_server(() => {
    if each(false, true) { expect ask("landmark Well (East); 1,2; 3") == "ok" }
    for guess in guesses {
      for command in queries + changes {
        expect send("t1 {guess} {command.pad_end(40)}") == "t1 error denied: unknown token\n"
      }
    }
  })
}

test "the server won't start if a dispatcher has a mapper's token" {
  with_server(() => {
    send_sigterm()
    since = checkpoint()
    start(["DISPATCHERS=bo:{mapper}"])
    expect since.exit_codes() == [2]
  })
}

test "a stranger never gets more bytes than they sent" {
  with_server(() => { expect send("t1 x landmark") == "" })
}

test "a landmark can be sent again but can't be moved, even after a power failure" {
  with_server(() => {
    expect ask("landmark Clock Tower (Old Town); 27.7,85.3; 5") == "ok"
    power_loss()
    start([])
    expect outcome("landmark clock-tower (OLD TOWN); 27.8,85.3; 5") == "error taken"
    expect ask("landmark Clock Tower (Old Town); 27.7,85.3; 5") == "ok"
  })
}

test "when mappers give one label to different places at once, only one of them gets it" {
  with_server(() => {
    outcomes = simulate(only: [], () => {
      tasks.map_index(3, i => outcome("landmark Well (East); 1,{i}; 1", "client-{i}"))
    })

    expect outcomes.sorted() == ["error taken", "error taken", "ok"]
  })
}

test "a destroyed landmark stays so until its latest report is taken back" {
  with_server(() => {
    add = "landmark Well (East); 1,2; 3"
    expect ask(add) == "ok"
    expect ask("destroyed well") == "ok report 1"
    expect ask("standing well; 1") == "ok"
    expect ask("show well") == "ok\nWell (East); 1.000000,2.000000; prominence 3; standing"
    expect ask("destroyed well") == "ok report 2"

    // Late copies of the earlier datagrams arrive.
    expect outcome("standing well; 1") == "error stale"
    expect ask(add) == "ok"
    expect ask("show well").ends_with("; destroyed by report 2")
  })
}

test "a landmark is no longer offered once its destruction is confirmed" {
  with_server(() => {
    expect ask("landmark Clock Tower (Old Town); 27.7,85.3; 5") == "ok"
    expect send("t1 {dispatcher} describe 27.703,85.303")
      == "t1 ok\n450 m north-east of Clock Tower\n"
    expect ask("destroyed Clock Tower") == "ok report 1"
    expect outcome("describe 27.703,85.303") == "error nothing_nearby"
    power_loss()
    start([])
    expect outcome("describe 27.703,85.303") == "error nothing_nearby"
    expect ask("standing Clock Tower; 1") == "ok"
    expect ask("describe 27.703,85.303") == "ok\n450 m north-east of Clock Tower"
  })
}

test "a description is read back as an area" {
  with_server(() => {
    expect ask("landmark Clock Tower (Old Town); 0,0; 5") == "ok"
    expect send("t1 {dispatcher} locate 1000m N of clock tower").lines() == [
      "t1 ok",
      "1000 m north of Clock Tower",
      "area 0.007202,-0.004453 to 0.009902,0.004461; center 0.008552,0.000004; 992 by 301 m",
    ]
  })
}

test "a description still leads to its landmark after a power failure and many namesakes" {
  with_server(() => {
    expect ask("landmark Well (Zoo); 0,0; 3") == "ok"
    description = ask("describe 0.003,0").lines()[1]
    before = ask("locate {description}").lines()
    expect ask("landmark Well (Alley 0); 1,0; 5") == "ok"
    power_loss()
    start([])
    outcomes =
      tasks.map_index(10, i => outcome("landmark Well (Alley {i + 1}); 1,{i}; 5", "mapper-{i}"))
    expect outcomes.all(reply => reply == "ok")

    after = ask("locate {description}").lines()
    expect after[..4]
      == ["several", "350 m north of Well (Zoo)", before[2], "350 m north of Well (Alley 0)"]
    expect after.size == 22 and after[21] == "more"
  })
}

test "a river is saved, can't be redrawn, and gives a description its side" {
  with_server(() => {
    expect ask("landmark Clock Tower (Old Town); 27.7,85.3; 5") == "ok"
    for _ in 0..2 {
      expect ask("river Bagmati (City); 27.702,85.28 27.702,85.32") == "ok"
    }

    power_loss()
    start([])
    expect outcome("river Bagmati (City); 27.8,85.28 27.8,85.32") == "error taken"
    expect ask("show Bagmati")
      == "ok\nBagmati (City); 27.702000,85.280000; river of 2 points; standing"
    expect ask("describe 27.703,85.303")
      == "ok\n450 m north-east of Clock Tower; north side of Bagmati"
  })
}

test "a river whose points are all the same is refused" {
  with_server(() => {
    expect outcome("river Dot (A); 1,1 1,1 1,1") == "error bad_river"
    expect outcome("show Dot") == "error unknown_name"
    expect ask("river Dash (A); 1,1 1,1 1,1.01") == "ok"
  })
}

const unfit_side = "error unfit_side: the landmarks agree, but that side doesn't fit the river as it's drawn, so check it or leave it out"

test "a river that runs due north has no north or south side" {
  with_server(() => {
    expect ask("landmark Tower (A); 29.0,85.3; 5") == "ok"
    expect ask("river Kosi (A); 28.9,85.301 29.1,85.301") == "ok"
    expect ask("locate 400 m north of Tower; {each("north", "south")} side of Kosi") == unfit_side
    expect ask("locate 400 m north of Tower; east side of Kosi").lines() == [
      "ok",
      "400 m north of Tower; east side of Kosi",
      "area 29.002876,85.300999 to 29.003967,85.302047; center 29.003421,85.301523; 102 by 122 m",
    ]
  })
}

test "a side past the end of a river's drawing isn't blamed on the landmarks" {
  with_server(() => {
    expect ask("landmark Tower (A); 29.0,85.3; 5") == "ok"
    expect ask("landmark Mill (A); 30.0,85.3; 5") == "ok"
    expect ask("river Seti (A); 30.002,85.25 30.002,85.29") == "ok"
    expect ask("locate 400 m north of Mill; north side of Seti") == unfit_side
    expect outcome("locate 400 m north of Mill; at Tower; north side of Seti")
      == "error contradiction"
  })
}

// The data folder of a server whose keys were at their first version.
const first_map = embed "samples/first_map/"

test "every place that an earlier release saved can still be named" {
  with_server_on(first_map, () => {
    if each(false, true) {
      power_loss()
      start([])
    }

    expect ask("describe 27.703,85.303")
      == "ok\n450 m north-east of Clock Tower; north side of Bagmati"
    expect ask("locate at Chợ Đông Ba (Huế)").starts_with("ok\nat Chợ Đông Ba\narea 16.469")
    expect ask("destroyed Chợ Đông Ba") == "ok report 1"
    expect ask("destroyed School (ቀበሌ ፩)") == "ok report 2"
  })
}

// The same at their second version. It has only Km 1.5, which is destroyed, and is filed as "km15".
const second_map = embed "samples/second_map/"

test "a ruin whose name has come to sound different is still a ruin, and is found by that name" {
  with_server_on(second_map, () => {
    for _ in 0..2 {
      expect ask("show Km 1.5")
        == "ok\nKm 1.5 (Ring Road); 28.000000,85.300000; prominence 3; destroyed by report 1"
      expect outcome("show Km 15") == "error unknown_name"
      expect outcome("describe 28.0,85.3") == "error nothing_nearby"
      if each(false, true) { power_loss() } else { send_sigterm() }
      start([])
    }
  })
}

// The same at their third version. It has Km 2½, which is destroyed, and is filed as "km21.2". It
// also has a river whose points are all the same.
const third_map = embed "samples/third_map/"

test "a saved fraction is found by its numbers, and a saved river with no length is still there" {
  with_server_on(third_map, () => {
    for _ in 0..2 {
      expect ask("show Km 2 1/2")
        == "ok\nKm 2½ (Highway); 28.530000,85.300000; prominence 3; destroyed by report 1"
      expect ask("show Dot") == "ok\nDot (A); 1.000000,1.000000; river of 2 points; standing"
      expect outcome("show Km 21.2") == "error unknown_name"
      if each(false, true) { power_loss() } else { send_sigterm() }
      start([])
    }
  })
}

test "starting with nothing to refile changes nothing that was entered or reported" {
  with_server(() => {
    for command in [
      "landmark Well (East); 1,2; 1",
      "landmark Well (West); 1,3; 5",
      "landmark Well (North); 2,2; 3",
      "river Well (Creek); 1,2 1,2.1",
      "destroyed Well (West)",
      "destroyed Well (Creek)",
      "destroyed Well (North)",
      "standing Well (North); 1",
    ] {
      expect ask(command).starts_with("ok")
    }

    before = ask("show Well")
    send_sigterm()
    start([])
    expect ask("show Well") == before
    expect ask("destroyed Well (North)") == "ok report 2"
  })
}

test "the longest reading fits in a reply with every name whole" {
  with_server(() => {
    name = "é".repeat(80)
    labels = ["a", "b", "c"].map(letter => "{name} ({letter.repeat(120)})")
    for label in labels {
      expect ask("landmark {label}; -84.9,-179; 5") == "ok"
      expect ask("destroyed {label}") == "ok report 1"
    }

    about = each("", "about ")
    clues = labels.map(label => "{about}10000 m south-west of {label}")
    reply = send("{"t".repeat(16)} {mapper} locate {clues.join(";")}")
    expect reply.size <= 1200 and reply.lines().size == 3
    expect reply.lines()[1] == clues.map(clue => "{clue} [destroyed]").join("; ")
  })
}

test "a report has to say which of two namesakes fell" {
  with_server(() => {
    expect ask("landmark Well (West); 1,1; 3") == "ok"
    expect ask("landmark Well (East); 1,2; 3") == "ok"
    expect outcome("destroyed Well") == "error ambiguous"
    expect outcome("destroyed Pump") == "error unknown_name"
    expect ask("destroyed Well (East)") == "ok report 1"
    expect send("t1 {dispatcher} show Well").lines() == [
      "t1 several",
      "Well (West); 1.000000,1.000000; prominence 3; standing",
      "Well (East); 1.000000,2.000000; prominence 3; destroyed by report 1",
    ]
  })
}

fn add_blue_schools() {
  expect ask("landmark Blue School (Riverside); 27.7030,85.3070; 3") == "ok"
  expect ask("landmark Blue School (Airport Road); 27.6900,85.4500; 2") == "ok"
}

test "a name and its qualifier can be typed as they were heard, without brackets" {
  with_server(() => {
    add_blue_schools()
    reply = ask("locate 400 m west of Blue School (Riverside)")
    expect reply.starts_with("ok\n400 m west of Blue School (Riverside)\narea 27.701")
    expect ask("locate 400 m west of Blue School Riverside") == reply
    expect ask("locate 400 m west of blue school, riverside") == reply
    expect ask("destroyed Blue School Airport Road") == "ok report 1"
    expect ask("show Blue School Airport Road")
      == "ok\nBlue School (Airport Road); 27.690000,85.450000; prominence 2; destroyed by report 1"
    expect ask("standing Blue School Airport Road; 1") == "ok"
  })
}

test "a name that sounds like another with its qualifier could mean either" {
  with_server(() => {
    add_blue_schools()
    expect ask("landmark Blue School Riverside (East); 27.9000,85.3000; 2") == "ok"
    readings = ["Blue School Riverside (East)", "Blue School (Riverside)"].map(label => {
      "400 m west of {label}\n{ask("locate 400 m west of {label}").lines()[2]}"
    })

    expect ask("locate 400 m west of Blue School Riverside") == "several\n{readings.join("\n")}"
    expect outcome("destroyed Blue School Riverside") == "error ambiguous"
    expect outcome("standing Blue School Riverside; 0") == "error ambiguous"
    expect ask("show Blue School Riverside").lines() == [
      "several",
      "Blue School Riverside (East); 27.900000,85.300000; prominence 2; standing",
      "Blue School (Riverside); 27.703000,85.307000; prominence 3; standing",
    ]
    expect ask("describe 27.9030,85.3030") == "ok\n450 m north-east of Blue School Riverside (East)"
    expect ask("describe 27.7030,85.3030") == "ok\n400 m west of Blue School (Riverside)"
  })
}

test "the longest name and qualifier can be typed without brackets" {
  with_server(() => {
    // The second of these is spelled out as 15 letters.
    letter = each("a", "\u{fdfa}")
    (name, qualifier) = (letter.repeat(160 / letter.size), letter.repeat(120 / letter.size))
    expect ask("landmark {name} ({qualifier}); 1,2; 3") == "ok"
    heard = "{name}{each(" ", ", ", " -".repeat(1_000))}{qualifier}"
    expect ask("locate at {heard}").starts_with("ok\nat {name}\narea")
    expect ask("show {heard}").starts_with("ok\n{name} ({qualifier});")
    expect ask("destroyed {heard}") == "ok report 1"
    expect ask("standing {heard}; 1") == "ok"

    expect outcome("show {heard}s") == "error name_too_long"
    expect outcome("show {heard} ({qualifier})") == "error name_too_long"
    expect outcome("landmark {heard}; 1,3; 3") == "error name_too_long"
  })
}

test "places that differ by an Ethiopic numeral aren't taken for each other" {
  with_server(() => {
    expect ask("landmark School (ቀበሌ ፩); 9,38; 3") == "ok"
    expect outcome("destroyed School (ቀበሌ ፪)") == "error unknown_name"
    expect ask("landmark School (ቀበሌ ፪); 9,39; 3") == "ok"
    expect ask("locate at School (ቀበሌ ፪)").starts_with("ok\nat School (ቀበሌ ፪)\n")
  })
}

test "a report doesn't mark a kilometer post whose digits are broken differently" {
  with_server(() => {
    expect ask("landmark Km 1.5 (Ring Road); 28.0,85.3; 3") == "ok"
    expect outcome("destroyed Km 15") == "error unknown_name"
    expect ask("landmark Km 15 (Ring Road); 28.1,85.3; 3") == "ok"
    expect ask("show km 1,5")
      == "ok\nKm 1.5 (Ring Road); 28.000000,85.300000; prominence 3; standing"
    expect ask("describe 28.1,85.3") == "ok\nat Km 15"
  })
}

test "a report doesn't mark the kilometer post that a fraction would run into" {
  with_server(() => {
    expect ask("landmark Km 21.2 (Highway); 28.7,85.3; 3") == "ok"
    expect outcome("destroyed Km 2½") == "error unknown_name"
    expect ask("show Km 21.2").ends_with("; standing")
    expect ask("landmark Km 2½ (Highway); 28.53,85.3; 3") == "ok"
    expect ask("locate near Km 2 1/2")
      .starts_with("ok\nnear Km 2½\narea 28.527211,85.296825 to 28.532797,85.303184;")
    expect ask("landmark Km 2 1/2 (East Road); 10,10; 3") == "ok"
    expect ask("describe 10,10") == "ok\nat Km 2 1/2 (East Road)"
  })
}

test "a thousands comma doesn't make a name another" {
  with_server(() => {
    expect ask("landmark 1,000 Steps (Hill); 28.5,85.3; 3") == "ok"
    expect ask("show 1000 steps")
      == "ok\n1,000 Steps (Hill); 28.500000,85.300000; prominence 3; standing"
    expect outcome("landmark 1000 Steps (Hill); 28.6,85.3; 3") == "error taken"
  })
}

test "a new report wins a race with taking back an old one" {
  with_server(() => {
    expect ask("landmark Well (East); 1,2; 3") == "ok"
    expect ask("destroyed Well") == "ok report 1"
    _ = simulate(
      only: [],
      () => tasks.map(["destroyed Well", "standing Well; 1"], text => ask(text, text)),
    )
    expect ask("show Well").ends_with("; destroyed by report 2")
  })
}

// A late copy of the datagram is a second report, so the next tests have those.
test "whatever else fails, a report that was confirmed is kept, and counted once" {
  with_server(() => {
    expect ask("landmark Well (East); 1,2; 3") == "ok"
    reply = simulate(except: [:late_request], () => ask("destroyed Well"))
    shown = ask("show Well", "reader")
    expect shown.ends_with("; destroyed by report 1")
      or (shown.ends_with("; standing") and reply != "ok report 1")
  })
}

test "whatever fails, and however often it's copied, a report that was confirmed is kept" {
  with_server(() => {
    expect ask("landmark Well (East); 1,2; 3") == "ok"
    confirmed = simulate(() => ask("destroyed Well")).strip_prefix("ok report ")?.to_int()
    shown = ask("show Well", "reader")
    if shown.cut_text("; destroyed by report ").1?.to_int() is some(latest) {
      expect latest >= (confirmed else 1)
    } else {
      expect shown.ends_with("; standing") and confirmed is none
    }
  })
}

test "a copy of a report that the network makes is a second report" {
  with_server(() => {
    expect ask("landmark Well (East); 1,2; 3") == "ok"
    reply =
      simulate(replay: "repeated(datagram, 1), disk_full(write, 2)", () => ask("destroyed Well"))
    expect reply == "ok report 1"
    expect ask("show Well", "reader").ends_with("; destroyed by report 2")
  })
}

test "a change that can't be saved isn't confirmed, and works when it's sent again" {
  with_server(() => {
    set_disk_fault(:full)
    expect outcome("landmark Well (East); 1,2; 3") == "error not_saved"
    expect outcome("show Well") == "error unknown_name"
    set_disk_fault(:ok)
    expect ask("landmark Well (East); 1,2; 3") == "ok"
  })
}

test "the server stops at once when it's told to" {
  with_server(() => {
    since = checkpoint()
    send_sigterm()
    expect since.exit_codes() == [0] and checkpoint().at - since.at < 1000
  })
}

// ## A driver's own words

// The town has a clock tower, whatever else is given, and a river that runs east just north of it.
fn with_town(others: [Str], scenario: fn()) {
  with_server(() => {
    expect ask("landmark Clock Tower (Old Town); 27.7000,85.3000; 5") == "ok"
    for command in others { expect ask(command) == "ok" }
    expect ask("river Bagmati (City); 27.7020,85.2500 27.7020,85.3500") == "ok"
    scenario()
  })
}

const stadium = "landmark Stadium (East); 27.7000,85.3120; 5"

test "a distance is repeated in meters, however it was spoken" {
  with_town([stadium], () => {
    for spoken in ["1.5 km northeast", "1500metres NE"] {
      expect ask("locate {spoken} of Clock Tower").lines() == [
        "ok",
        "1500 m north-east of Clock Tower",
        "area 27.703758,85.304244 to 27.714102,85.315927; center 27.708930,85.310085; 1151 by 1151 m",
      ]
    }

    for distance in ["0 km", "10.001 km", "1.2345 km"] {
      expect outcome("locate {distance} northeast of Clock Tower") == "error bad_clue"
    }
  })
}

// Returns the area of a description that has just one reading, which is repeated as given.
fn only_area(description: Str, repeated: Str) -> Printed {
  reply = ask("locate {description}")
  expect reply.lines().size == 3 and reply.starts_with("ok\n{repeated}\n")
  Printed(reply.lines()[2])
}

test "a driver may say only that a landmark is near, or which way they are from it" {
  with_town([stadium], () => {
    near = only_area("Near clock tower", "near Clock Tower")
    expect near.has(27.7026, 85.3)
    expect 595.0 <= near.width <= 710.0 and 595.0 <= near.height <= 710.0

    north = only_area("N of Clock Tower", "north of Clock Tower")
    expect north.has(27.744, 85.3)
    expect 4_440.0 <= north.width <= 4_580.0 and 4_990.0 <= north.height <= 5_110.0

    expect outcome("locate near Bagmati") == "error wrong_kind"
  })
}

test "a distance that's only about right may be out by a third" {
  with_town([stadium], () => {
    area = only_area("about 0.9 km north of Clock Tower", "about 900 m north of Clock Tower")
    expect area.has(27.7056, 85.3) and area.has(27.7106, 85.3)
    expect 1_060.0 <= area.width <= 1_185.0 and 650.0 <= area.height <= 775.0
  })
}

test "two distances leave two patches in one area, and a side picks one of them" {
  with_town([stadium], () => {
    said = "1 km from Clock Tower; 1 kilometer from Stadium"
    repeated = "1000 m from Clock Tower; 1000 m from Stadium"
    both = only_area(said, repeated)
    expect both.has(27.7072, 85.306) and both.has(27.6928, 85.306)
    expect 330.0 <= both.width <= 520.0 and 1_845.0 <= both.height <= 1_985.0

    one = only_area("{said}; north side of Bagmati", "{repeated}; north side of Bagmati")
    expect one.has(27.7072, 85.306) and not one.has(27.6928, 85.306)
    expect 330.0 <= one.width <= 520.0 and 240.0 <= one.height <= 390.0
  })
}

test "loose clues disagree if they share no ground, even though their boxes overlap" {
  with_town([stadium], () => {
    expect outcome("locate near Clock Tower; 2 km from Stadium") == "error contradiction"
    expect outcome("locate near Clock Tower; 2 km from Stadium; north side of Bagmati")
      == "error contradiction"
    expect ask("locate near Clock Tower; south of Clock Tower; north side of Bagmati") == unfit_side
  })
}

test "a loose clue may name a ruin or a namesake, and another clue settles which" {
  with_town([stadium], () => {
    add_blue_schools()
    expect ask("destroyed Blue School Riverside") == "ok report 1"
    expect ask("locate near Blue School").lines().filter(line => not line.starts_with("area "))
      == ["several", "near Blue School (Riverside) [destroyed]", "near Blue School (Airport Road)"]

    area = only_area(
      "near Blue School; east of Clock Tower",
      "near Blue School (Riverside) [destroyed]; east of Clock Tower",
    )
    expect 565.0 <= area.width <= 695.0 and 430.0 <= area.height <= 565.0
  })
}

test "a driver may be between two landmarks, which counts as two clues" {
  with_town([stadium], () => {
    area = only_area(
      "between clock tower and stadium",
      "between Clock Tower (Old Town) and Stadium (East)",
    )
    expect area.has(27.705, 85.306)
    expect 1_225.0 <= area.width <= 1_340.0 and 1_225.0 <= area.height <= 1_340.0

    expect outcome("locate between clock tower and stadium; near Stadium; north side of Bagmati")
      == "error too_many_clues"
    expect outcome("locate between Stadium and Stadium") == "error contradiction"
    expect outcome("locate between Stadium and Nowhere") == "error unknown_name"
    expect outcome("locate between Stadium and Bagmati") == "error wrong_kind"
  })
}

test "a between mixes with another clue, and marks each of its ruins" {
  with_town([stadium], () => {
    expect ask("destroyed Stadium") == "ok report 1"
    north = only_area(
      "north side of Bagmati; BETWEEN Stadium AND Clock Tower Old Town",
      "between Stadium (East) [destroyed] and Clock Tower (Old Town); north side of Bagmati",
    )
    expect north.has(27.705, 85.306) and not north.has(27.701, 85.306)

    west = only_area(
      "near Clock Tower; between Clock Tower and Stadium",
      "near Clock Tower; between Clock Tower (Old Town) and Stadium (East) [destroyed]",
    )
    expect west.has(27.7, 85.302) and not west.has(27.7, 85.304) and not west.has(27.7, 85.299)
  })
}

test "the longest names can be typed without brackets in a between, and come back whole" {
  with_server(() => {
    letter = each("a", "\u{fdfa}")
    name = letter.repeat(160 / letter.size)
    qualifiers = ["\u{fdfa}", "\u{fdfb}"].map(other => other.repeat(40))
    for qualifier in qualifiers {
      expect ask("landmark {name} ({qualifier}); -84.9,-179; 5") == "ok"
      expect ask("destroyed {name} ({qualifier})") == "ok report 1"
    }

    [one, other] = qualifiers.map(qualifier => "{name} ({qualifier}) [destroyed]")[..]
      else panic("there are two")
    _ = only_area(
      "between {name} {qualifiers[0]} and {name} {qualifiers[1]}; near {name} {qualifiers[0]}",
      "between {one} and {other}; near {one}",
    )
  })
}

test "each way to split a between has its own readings, earliest first" {
  with_town([stadium], () => {
    expect ask("landmark Salt and Pepper (A); 28.5,85.30; 3") == "ok"
    expect ask("landmark Mill (A); 28.5,85.31; 3") == "ok"
    expect ask("landmark Salt (A); 28.0,85.30; 3") == "ok"
    expect ask("landmark Pepper and Mill (A); 28.0,85.31; 3") == "ok"
    reply = ask("locate between Salt and Pepper and Mill")
    ["several", first, first_area, second, second_area] = reply.lines()[..] else panic("{reply}")
    expect first == "between Salt (A) and Pepper and Mill (A)"
    expect Printed(first_area).has(28.0, 85.305)
    expect second == "between Salt and Pepper (A) and Mill (A)"
    expect Printed(second_area).has(28.5, 85.305)

    expect outcome("locate between Salt and Mill") == "error contradiction"
  })
}

// ## Describing a point from a landmark that the driver knows

const far_stadium = "landmark Stadium (East); 27.7000,85.3305; 4"
const tea_stall = "landmark Tea Stall (Ward 3); 27.7040,85.3030; 1"

// Returns the description that a dispatcher is given, or the outcome if it's refused.
fn described(arguments: Str) -> Text {
  outcome("describe {arguments}", token: dispatcher).trim_prefix("ok\n")
}

test "a description starts from the landmark that's named, and leads back" {
  with_town([far_stadium, tea_stall], () => {
    from_stadium = "2700 m west of Stadium; 450 m north-east of Clock Tower; north side of Bagmati"
    expect send("t1 {dispatcher} describe 27.7030,85.3030; from Stadium")
      == "t1 ok\n{from_stadium}\n"
    expect only_area(from_stadium, from_stadium).has(27.703, 85.303)

    usual = "450 m north-east of Clock Tower; 100 m south of Tea Stall; north side of Bagmati"
    expect described("27.7030,85.3030; from Clock Tower") == usual
    expect described("27.7030,85.3030") == usual
    expect described("27.7030,85.3030;FROM tea stall ward 3")
      == "100 m south of Tea Stall; north side of Bagmati"
  })
}

test "the point may be at the landmark that's named, or at the second" {
  with_town([far_stadium, tea_stall], () => {
    expect described("27.7001,85.3000; from Clock Tower") == "at Clock Tower; south side of Bagmati"
    expect described("27.7001,85.3000; from Stadium (East)")
      == "3000 m west of Stadium; at Clock Tower; south side of Bagmati"
  })
}

test "a named landmark that's over 5 km away is refused, whether or not others are near" {
  with_town([far_stadium, tea_stall], () => {
    expect described("27.7449,85.3000; from Clock Tower") == "5000 m north of Clock Tower"
    expect described("27.7451,85.3000; from Clock Tower") == "error unfit_landmark"
    expect described("27.7451,85.3000") == "4600 m north of Tea Stall"
    expect described("10,10; from Clock Tower") == "error unfit_landmark"
    expect ask("describe 10,10; from Clock Tower")
      .ends_with("name another landmark or leave it out")
  })
}

test "what follows the point has to be from and the name of a landmark" {
  with_town([far_stadium, tea_stall], () => {
    for (ending, code) in [
      ("from Nowhere", "unknown_name"),
      ("from Stadium (West)", "unknown_name"),
      ("from Bagmati", "wrong_kind"),
      ("from Stadium (East", "bad_name"),
      ("from (East)", "bad_name"),
      ("Stadium", "bad_request"),
      ("from", "bad_request"),
      ("from  ", "bad_request"),
      ("fromStadium", "bad_request"),
      ("", "bad_request"),
      ("from Stadium;", "bad_request"),
      ("from Stadium; from Clock Tower", "bad_request"),
    ] {
      expect described("27.7030,85.3030; {ending}") == "error {code}"
    }

    long = "x".repeat(161)
    for name in [long, "{long} (East)", "Stadium ({long})"] {
      expect described("27.7030,85.3030; from {name}") == "error name_too_long"
    }

    expect described("10,10; from Nowhere") == "error unknown_name"
    expect described("nowhere; from Stadium (East") == "error bad_point"
    expect described("nowhere; Stadium") == "error bad_request"
  })
}

test "the advice for a river after from, or for a between and two more clues, says what's wrong" {
  with_server(() => {
    expect ask("river Dash (A); 1,1 1,1 1,1.01") == "ok"
    expect ask("landmark Hut (A); 1,1; 1") == "ok"
    expect ask("landmark Well (A); 1,1.001; 1") == "ok"
    expect ask(
      each("describe 1,1; from Dash", "locate near Dash", "locate at Hut; east side of Well")
    ) == "error wrong_kind: name a landmark after from or in a clue, and a river only for its side"
    expect ask("locate between Hut and Well; near Hut; north side of Dash")
      == "error too_many_clues: a description may have three clues, and between counts as two"
  })
}

test "a shared name means the nearest landmark that it fits" {
  with_town([far_stadium, tea_stall], () => {
    expect ask("landmark Blue School (Airport Road); 27.6900,85.3400; 3") == "ok"
    expect ask("landmark Blue School (Riverside); 27.7030,85.3070; 1") == "ok"
    expect described("27.7030,85.3030; from Blue School")
      == "400 m west of Blue School (Riverside); 100 m south of Tea Stall; north side of Bagmati"
    expect described("27.7030,85.3030; from Blue School Airport Road")
      == "3900 m west of Blue School (Airport Road); 450 m north-east of Clock Tower; north side of Bagmati"
  })
}

test "of two namesakes that are as near, the oldest is meant, and never a river" {
  with_town([far_stadium, tea_stall], () => {
    expect ask("river Tap (C); 28.0001,85.2900 28.0001,85.3100") == "ok"
    expect ask("landmark Tap (B); 28.0000,85.3000; 1") == "ok"
    expect ask("landmark Tap (A); 28.0000,85.3000; 5") == "ok"
    expect described("28.0001,85.3000; from Tap") == "at Tap (B)"
  })
}

test "a destroyed landmark isn't offered even if it's asked for, until it's standing again" {
  with_town([far_stadium, tea_stall], () => {
    expect ask("destroyed Stadium") == "ok report 1"
    expect described("27.7030,85.3030; from Stadium") == "error unfit_landmark"
    expect ask("standing Stadium; 1") == "ok"
    expect described("27.7030,85.3030; from Stadium").starts_with("2700 m west of Stadium; ")
  })
}

// ## Clues that are misheard, or that a side can't settle

test "distances and directions that no place fits are a contradiction" {
  with_server(() => {
    expect ask("landmark Tower (A); 27.7,85.3; 5") == "ok"
    expect ask("landmark Mill (A); 27.7,85.31; 5") == "ok"
    expect outcome("locate 1400 m north-east of Mill; 3000 m north-east of Tower")
      == "error contradiction"
    expect outcome("locate 3000 m north-east of Tower; 1500 m north-east of Tower")
      == "error contradiction"

    said = "2400 m north-east of Mill; 3000 m north-east of Tower"
    expect ask("locate {said}")
      .starts_with("ok\n{said}\narea 27.707526,85.316794 to 27.722564,85.331854;")
  })
}

test "a side that fits takes off no ground for being far from the river" {
  with_server(() => {
    expect ask("landmark Tower (A); 27.7,85.3; 5") == "ok"
    expect ask("river Bagmati (City); 27.702,85.2 27.702,85.4") == "ok"
    for (clue, area) in [
      ("about 7000 m north of Tower", "27.737424,85.257511 to 27.784033,85.342502"),
      ("5200 m north of Tower", "27.737455,85.273854 to 27.751451,85.326156"),
    ] {
      for said in ["{clue}", "{clue}; north side of Bagmati"] {
        expect ask("locate {said}").starts_with("ok\n{said}\narea {area};")
      }
    }

    expect ask("locate 7 km north of Tower; north side of Bagmati") == unfit_side
  })
}

const kosi = "river Kosi (City); 27.66,85.282 27.72,85.306 27.72,85.36"

test "a side that drops a namesake by a steep stretch of river says that there may be more" {
  with_server(() => {
    expect ask(kosi) == "ok"
    expect ask("landmark School (East); 27.724,85.34; 3") == "ok"
    expect ask("landmark School (South); 27.715,85.34; 3") == "ok"
    expect ask("landmark School (Far); 28.2,85.34; 3") == "ok"
    request = "locate near School; north side of Kosi"
    before = ask(request).lines()
    expect before.size == 3 and before[..2] == ["ok", "near School (East); north side of Kosi"]

    expect ask("landmark School (West); 27.7,85.292; 3") == "ok"
    expect ask(request).lines() == ["several", before[1], before[2], "more"]
    expect ask("locate near School West; north side of Kosi") == unfit_side
    expect ask("locate near School").contains("\nnear School (West)\n")
  })
}

test "a side that drops a namesake past the end of the drawing says that there may be more" {
  with_server(() => {
    expect ask(kosi) == "ok"
    expect ask("landmark Mill (East); 27.724,85.34; 3") == "ok"
    expect ask("landmark Mill (Beyond); 27.724,85.38; 3") == "ok"
    expect ask("locate near Mill; north side of Kosi")
        .lines()
        .filter(line => not line.starts_with("area "))
      == ["several", "near Mill (East); north side of Kosi", "more"]
  })
}
