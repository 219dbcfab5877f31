// Starts and stops the built server for the scripts in this folder.
import exec
import net

pub const token = "a-long-test-token"

// Returns none if it didn't get as far as listening. With no folder, it uses its default.
pub fn start(port: net.Port, folder: Str? = none) -> exec.Child? {
  program = Env.get("PROGRAM") else panic("PROGRAM isn't set")
  var words: List<Text> = ["MAPPERS=ann:{token}", copy Str(program), "--listen", "127.0.0.1:{port}"]
  if folder is some(name) { words.append(["--data", copy name]) }
  command = exec.any_program("env", words)
  :started(server) = exec.start(command, exec.Start { output: :pipe, error: :inherit })
    else panic("the server couldn't be run")
  if Exec.stream(server, :output)?.next() is none { none } else { server }
}

pub fn stop(take server: exec.Child) {
  if exec.stop(server, :term, 10s) is not :exited(0) { panic("the server didn't stop cleanly") }
}
