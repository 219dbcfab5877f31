// Saves a full map as the keys' second version had it, with every place misfiled, and checks that
// the built server starts on it. Refiling it writes more than the store allows by default. It also
// checks that a map that's refused can still be opened as it was.
//
// Don't `stet accept` this script, as check suggests. The server would then take its data for a
// later release's, and refuse it.
import exec
import net
import settings
import server/rules
import server/saved_state
import server/store
import /src/atlas { Feature, Landmark }
import /src/names { Label, LabelKey }
import /src/points { Point }

type OldAtlas { features: store.Table<LabelKey, Feature> = store.Table() }

OldAtlas is store.Tables { features as store.keys_at_version(2) }

OldAtlas is saved_state.Stored {
  fn rules(_before: OldAtlas, _after: OldAtlas, edit _tx: saved_state.Tx) {}
}

const database = saved_state.Database<OldAtlas>.new()
const token = "a-long-test-token"

fn post(serial: Size) -> Feature {
  Feature {
    label: Label { name: "Km {serial}.5".pad_end(160, 'n'), qualifier: "q".repeat(120) },
    shape: :landmark(Landmark { point: Point { latitude: serial, longitude: 0 }, prominence: 3 }),
    serial,
  }
}

fn save_old_map() {
  with saved_state.Store = database.open_in("data") {
    for first in 0..100_000 by 10_000 {
      database.change(rules.no_caller(), (map, _) => {
        for serial in first..first + 10_000 {
          (name, qualifier) = post(serial).label.key()
          map.features.insert((name.replace(".", ""), qualifier), post(serial))
        }
      })
    }

    database.close()
  }
}

// Returns none if it didn't get as far as listening.
fn start_server(port: net.Port, folder: Str) -> exec.Child? {
  program = Env.get("PROGRAM") else panic("PROGRAM isn't set")
  command = exec.any_program("env", [
    "MAPPERS=ann:{token}",
    copy Str(program),
    "--listen",
    "127.0.0.1:{port}",
    "--data",
    copy folder,
  ])
  :started(server) = exec.start(command, exec.Start { output: :pipe, error: :inherit })
    else panic("the server couldn't be run")
  if Exec.stream(server, :output)?.next() is none { none } else { server }
}

// If the refusal came after the keys had their new version, no release could start on this map.
fn check_twins_are_left_alone(port: net.Port) {
  twins = [("Km 2½", "km212"), ("Km 2 1/2", "km2.1.2")]
  with saved_state.Store = database.open_in("twins") {
    database.change(rules.no_caller(), (map, _) => {
      for serial, (name, sound) in twins {
        label = Label { name, qualifier: "A" }
        map.features.insert((copy sound, "a"), Feature { ..post(serial), label })
      }
    })

    database.close()
  }

  if start_server(port, "twins") is some(server) {
    _ = exec.stop(server, :kill, 10s)
    panic("the server started on twins")
  }

  with saved_state.Store = database.open_in("twins") {
    if database.state().features.size() != 2 { panic("a twin was lost") }
    database.close()
  }
}

fn main() {
  port = settings.port("PORT") else panic("PORT isn't set")
  check_twins_are_left_alone(port)
  save_old_map()
  server = start_server(port, "data") else panic("the server didn't start")

  :ok(socket) = Udp.connect("127.0.0.1", port) else panic("no socket")
  name = post(99_999).label.name
  _ = Udp.write(socket, "t1 {token} show {name}")
  var reply = List<u8>()
  _ = Udp.receive(socket, edit reply, 1_200)
  if not reply.starts_with("t1 ok\n{name}") { panic("show gave {reply.utf8_lossy()}") }
  if exec.stop(server, :term, 10s) is not :exited(0) { panic("the server didn't stop cleanly") }
}
