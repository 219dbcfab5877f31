// Starting on a saved map. test/old_map.stet has a full one, and one that has to be refused.
import server/scenarios { power_loss, send_sigterm, start }
import ./client { ask, outcome, with_server, with_server_on }

with scenarios

test "starting with nothing to refile changes nothing that was entered or reported" {
  with_server(() => {
    for command in [
      "landmark Well (East); 1,2; 1",
      "landmark Well (West); 1,3; 5",
      "landmark Well (North); 2,2; 3",
      "river Well (Creek); 1,2 1,2.1",
      "destroyed Well (West)",
      "destroyed Well (Creek)",
      "destroyed Well (North)",
      "standing Well (North); 1",
    ] {
      expect ask(command).starts_with("ok")
    }

    before = ask("show Well")
    send_sigterm()
    start([])
    expect ask("show Well") == before
    expect ask("destroyed Well (North)") == "ok report 2"
  })
}

// The data folder of a server whose keys were at their first version.
const first_map = embed "../samples/first_map/"

test "every place that an earlier release saved can still be named" {
  with_server_on(first_map, () => {
    if each(false, true) {
      power_loss()
      start([])
    }

    expect ask("describe 27.703,85.303")
      == "ok\n450 m north-east of Clock Tower; north side of Bagmati"
    expect ask("locate at Chợ Đông Ba (Huế)").starts_with("ok\nat Chợ Đông Ba\narea 16.469")
    expect ask("destroyed Chợ Đông Ba") == "ok report 1"
    expect ask("destroyed School (ቀበሌ ፩)") == "ok report 2"
  })
}

// The same at their second version. It has only Km 1.5, which is destroyed, and is filed as "km15".
const second_map = embed "../samples/second_map/"

test "a ruin whose name has come to sound different is still a ruin, and is found by that name" {
  with_server_on(second_map, () => {
    for _ in 0..2 {
      expect ask("show Km 1.5")
        == "ok\nKm 1.5 (Ring Road); 28.000000,85.300000; prominence 3; destroyed by report 1"
      expect outcome("show Km 15") == "error unknown_name"
      expect outcome("describe 28.0,85.3") == "error nothing_nearby"
      if each(false, true) { power_loss() } else { send_sigterm() }
      start([])
    }
  })
}

// The same at their third version. It has Km 2½, which is destroyed, and is filed as "km21.2". It
// also has a river whose points are all the same.
const third_map = embed "../samples/third_map/"

test "a saved fraction is found by its numbers, and a saved river with no length is still there" {
  with_server_on(third_map, () => {
    for _ in 0..2 {
      expect ask("show Km 2 1/2")
        == "ok\nKm 2½ (Highway); 28.530000,85.300000; prominence 3; destroyed by report 1"
      expect ask("show Dot") == "ok\nDot (A); 1.000000,1.000000; river of 2 points; standing"
      expect outcome("show Km 21.2") == "error unknown_name"
      if each(false, true) { power_loss() } else { send_sigterm() }
      start([])
    }
  })
}
