// Adding places and reporting on them, through races, crashes and lost or repeated datagrams.
import tasks
import server/scenarios { power_loss, set_disk_fault, start }
import ./client { ask, dispatcher, outcome, send, with_server }

with scenarios

// ## Adding

test "a landmark can be sent again but can't be moved, even after a power failure" {
  with_server(() => {
    expect ask("landmark Clock Tower (Old Town); 27.7,85.3; 5") == "ok"
    power_loss()
    start([])
    expect outcome("landmark clock-tower (OLD TOWN); 27.8,85.3; 5") == "error taken"
    expect ask("landmark Clock Tower (Old Town); 27.7,85.3; 5") == "ok"
  })
}

test "when mappers give one label to different places at once, only one of them gets it" {
  with_server(() => {
    outcomes = simulate(only: [], () => {
      tasks.map_index(3, i => outcome("landmark Well (East); 1,{i}; 1", "client-{i}"))
    })

    expect outcomes.sorted() == ["error taken", "error taken", "ok"]
  })
}

test "a river is saved, can't be redrawn, and gives a description its side" {
  with_server(() => {
    expect ask("landmark Clock Tower (Old Town); 27.7,85.3; 5") == "ok"
    for _ in 0..2 {
      expect ask("river Bagmati (City); 27.702,85.28 27.702,85.32") == "ok"
    }

    power_loss()
    start([])
    expect outcome("river Bagmati (City); 27.8,85.28 27.8,85.32") == "error taken"
    expect ask("show Bagmati")
      == "ok\nBagmati (City); 27.702000,85.280000; river of 2 points; standing"
    expect ask("describe 27.703,85.303")
      == "ok\n450 m north-east of Clock Tower; north side of Bagmati"
  })
}

test "a river whose points are all the same is refused" {
  with_server(() => {
    expect outcome("river Dot (A); 1,1 1,1 1,1") == "error bad_river"
    expect outcome("show Dot") == "error unknown_name"
    expect ask("river Dash (A); 1,1 1,1 1,1.01") == "ok"
  })
}

test "a river's points are rounded before they're compared" {
  with_server(() => {
    expect outcome("river Dot (A); 1,1 1.0000004,1") == "error bad_river"
    expect ask("river Dot (A); 1,1 1.000001,1") == "ok"
  })
}

test "a ruin that's sent again gets the new prominence, and keeps its spelling, mark and label" {
  with_server(() => {
    expect ask("landmark Well (East); 1,2; 3") == "ok"
    expect ask("destroyed Well") == "ok report 1"
    expect ask("landmark WELL (east); 1,2; 5") == "ok"
    expect ask("show Well")
      == "ok\nWell (East); 1.000000,2.000000; prominence 5; destroyed by report 1"
    expect outcome("river Well (East); 1,2 1,2.1") == "error taken"
  })
}

test "a change that can't be saved isn't confirmed, and works when it's sent again" {
  with_server(() => {
    set_disk_fault(:full)
    expect outcome("landmark Well (East); 1,2; 3") == "error not_saved"
    expect outcome("show Well") == "error unknown_name"
    set_disk_fault(:ok)
    expect ask("landmark Well (East); 1,2; 3") == "ok"
  })
}

// ## Reporting

test "a destroyed landmark stays so until its latest report is taken back" {
  with_server(() => {
    add = "landmark Well (East); 1,2; 3"
    expect ask(add) == "ok"
    expect ask("destroyed well") == "ok report 1"
    expect ask("standing well; 1") == "ok"
    expect ask("show well") == "ok\nWell (East); 1.000000,2.000000; prominence 3; standing"
    expect ask("destroyed well") == "ok report 2"

    // Late copies of the earlier datagrams arrive.
    expect outcome("standing well; 1") == "error stale"
    expect ask(add) == "ok"
    expect ask("show well").ends_with("; destroyed by report 2")
  })
}

test "a landmark is no longer offered once its destruction is confirmed" {
  with_server(() => {
    expect ask("landmark Clock Tower (Old Town); 27.7,85.3; 5") == "ok"
    expect send("t1 {dispatcher} describe 27.703,85.303")
      == "t1 ok\n450 m north-east of Clock Tower\n"
    expect ask("destroyed Clock Tower") == "ok report 1"
    expect outcome("describe 27.703,85.303") == "error nothing_nearby"
    power_loss()
    start([])
    expect outcome("describe 27.703,85.303") == "error nothing_nearby"
    expect ask("standing Clock Tower; 1") == "ok"
    expect ask("describe 27.703,85.303") == "ok\n450 m north-east of Clock Tower"
  })
}

test "a report has to say which of two namesakes fell" {
  with_server(() => {
    expect ask("landmark Well (West); 1,1; 3") == "ok"
    expect ask("landmark Well (East); 1,2; 3") == "ok"
    expect outcome("destroyed Well") == "error ambiguous"
    expect outcome("destroyed Pump") == "error unknown_name"
    expect ask("destroyed Well (East)") == "ok report 1"
    expect send("t1 {dispatcher} show Well").lines() == [
      "t1 several",
      "Well (West); 1.000000,1.000000; prominence 3; standing",
      "Well (East); 1.000000,2.000000; prominence 3; destroyed by report 1",
    ]
  })
}

test "a new report wins a race with taking back an old one" {
  with_server(() => {
    expect ask("landmark Well (East); 1,2; 3") == "ok"
    expect ask("destroyed Well") == "ok report 1"
    _ = simulate(
      only: [],
      () => tasks.map(["destroyed Well", "standing Well; 1"], text => ask(text, text)),
    )
    expect ask("show Well").ends_with("; destroyed by report 2")
  })
}

// A late copy of the datagram is a second report, so the next tests have those.
test "whatever else fails, a report that was confirmed is kept, and counted once" {
  with_server(() => {
    expect ask("landmark Well (East); 1,2; 3") == "ok"
    reply = simulate(except: [:late_request], () => ask("destroyed Well"))
    shown = ask("show Well", "reader")
    expect shown.ends_with("; destroyed by report 1")
      or (shown.ends_with("; standing") and reply != "ok report 1")
  })
}

test "whatever fails, and however often it's copied, a report that was confirmed is kept" {
  with_server(() => {
    expect ask("landmark Well (East); 1,2; 3") == "ok"
    confirmed = simulate(() => ask("destroyed Well")).strip_prefix("ok report ")?.to_int()
    shown = ask("show Well", "reader")
    if shown.cut_text("; destroyed by report ").1?.to_int() is some(latest) {
      expect latest >= (confirmed else 1)
    } else {
      expect shown.ends_with("; standing") and confirmed is none
    }
  })
}

test "a copy of a report that the network makes is a second report" {
  with_server(() => {
    expect ask("landmark Well (East); 1,2; 3") == "ok"
    reply =
      simulate(replay: "repeated(datagram, 1), disk_full(write, 2)", () => ask("destroyed Well"))
    expect reply == "ok report 1"
    expect ask("show Well", "reader").ends_with("; destroyed by report 2")
  })
}
