// Saves a full map as the keys' second version had it, with every place misfiled, and checks that
// the built server starts on it. Refiling it writes more than the store allows by default. It also
// checks that a map that's refused can still be opened as it was.
//
// Don't `stet accept` this script, as check suggests. The server would then take its data for a
// later release's, and refuse it.
import exec
import net
import settings
import server/rules
import server/saved_state
import server/store
import /src/atlas { Feature, Landmark }
import /src/names { Label, LabelKey }
import /src/points { Point }
import ./built_server { token }

type OldAtlas { features: store.Table<LabelKey, Feature> = store.Table() }

OldAtlas is store.Tables { features as store.keys_at_version(2) }

OldAtlas is saved_state.Stored {
  fn rules(_before: OldAtlas, _after: OldAtlas, edit _tx: saved_state.Tx) {}
}

const database = saved_state.Database<OldAtlas>.new()

fn post(serial: Size) -> Feature {
  Feature {
    label: Label { name: "Km {serial}.5".pad_end(160, 'n'), qualifier: "q".repeat(120) },
    shape: :landmark(Landmark { point: Point { latitude: serial, longitude: 0 }, prominence: 3 }),
    serial,
  }
}

fn save_old_map() {
  with saved_state.Store = database.open_in("data") {
    for first in 0..100_000 by 10_000 {
      database.change(rules.no_caller(), (map, _) => {
        for serial in first..first + 10_000 {
          (name, qualifier) = post(serial).label.key()
          map.features.insert((name.replace(".", ""), qualifier), post(serial))
        }
      })
    }

    database.close()
  }
}

// If the refusal came after the keys had their new version, no release could start on this map.
fn check_twins_are_left_alone(port: net.Port) {
  twins = [("Km 2½", "km212"), ("Km 2 1/2", "km2.1.2")]
  with saved_state.Store = database.open_in("twins") {
    database.change(rules.no_caller(), (map, _) => {
      for serial, (name, sound) in twins {
        label = Label { name, qualifier: "A" }
        map.features.insert((copy sound, "a"), Feature { ..post(serial), label })
      }
    })

    database.close()
  }

  if built_server.start(port, "twins") is some(server) {
    _ = exec.stop(server, :kill, 10s)
    panic("the server started on twins")
  }

  with saved_state.Store = database.open_in("twins") {
    if database.state().features.size() != 2 { panic("a twin was lost") }
    database.close()
  }
}

fn main() {
  port = settings.port("PORT") else panic("PORT isn't set")
  check_twins_are_left_alone(port)
  save_old_map()
  server = built_server.start(port) else panic("the server didn't start")

  :ok(socket) = Udp.connect("127.0.0.1", port) else panic("no socket")
  name = post(99_999).label.name
  _ = Udp.write(socket, "t1 {token} show {name}")
  var reply = List<u8>()
  _ = Udp.receive(socket, edit reply, 1_200)
  if not reply.starts_with("t1 ok\n{name}") { panic("show gave {reply.utf8_lossy()}") }
  built_server.stop(server)
}
