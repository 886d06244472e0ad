// What the scripts share: they start the built server, and talk to it as players do.
import exec
import net

// Starts a server whose window begins empty, and returns once it's listening.
pub fn start_server(port: net.Port, limits: [exec.ResourceLimit] = []) -> exec.Child {
  program = Env.get("PROGRAM") else panic("PROGRAM isn't set")
  command = exec.any_program(program, ["--listen", "127.0.0.1:{port}", "--empty"])
  :started(server) = exec.start(command, exec.Start { output: :pipe, error: :inherit, limits })
    else panic("the server didn't start")
  if Exec.stream(server, :output)?.next() is none { panic("the server didn't start") }
  server
}

// Returns all that has arrived by the time `marker` has.
pub fn read_until(player: net.Conn, marker: Str) -> Text {
  var bytes = List<u8>()
  while not bytes.contains(marker) {
    bytes.extend(player.next() else panic("the server closed a connection"))
  }

  bytes.utf8_lossy()
}

// Sends commands, and returns their replies. A last command of our own marks where those end.
pub fn ask(player: net.Conn, lines: Str) -> Text {
  player.add("{lines}\nname done\n".bytes)
  read_until(player, "You are done.\n")
}

pub fn check(holds: Bool, what: Literal) {
  if not holds { panic(what) }
}
