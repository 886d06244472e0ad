// What the scenes share. A scene runs the real main on a simulated network, storage and clock, so a
// wait takes no time and a race can be repeated.
import server/scenarios { power_loss, start, write_bytes }
import ../main
import ../welcome

// ## Starting a server

// What a server's flags ask a new window to begin with.
pub type Beginning = empty | first_disks

fn flags(beginning: Beginning) -> List<Text> {
  listen: List<Text> = ["--listen", "127.0.0.1:8090"]
  if beginning is :empty { listen + ["--empty"] } else { listen }
}

// Runs the scene on a new server, once that's listening.
pub fn with_server(beginning: Beginning, scene: fn()) {
  scenarios.run(main.main, settings: flags(beginning).map(flag => flag[..]), scene)
}

// For a scene about starting, which calls `start_server` itself. The storage holds just `files`.
pub fn before_any_server(files: [(Str, [u8])], scene: fn()) {
  scenarios.run(main.main, autostart: false, files: files, scene)
}

// Shuts down any server that's running, and starts one on the same storage.
pub fn start_server(beginning: Beginning) { start(flags(beginning)) }

// ## Playing

// Sends a line on the player's connection, which stays open, and returns what arrives. That leaves
// out the greeting and the seven-line frame that a new connection begins with.
pub fn send(player: Str, line: Str) -> Text {
  reply = write_bytes(player, "{line}\n", 1s).bytes().utf8_lossy()
  rest = reply.strip_prefix(welcome.greeting) else return reply
  rest.lines().map(each => "{each}\n")[7..].join("")
}

pub fn receive(player: Str) -> Text { write_bytes(player, "", 100ms).bytes().utf8_lossy() }

// Connects ann and then bob, and has each give their name.
pub fn name_ann_and_bob() {
  for name in ["ann", "bob"] { _ = send(name, "name {name}") }
}

// These are lines for an empty window. The first answer meets the first challenge.
pub const three_disks = "add polarizer a1\nadd crystal 2 b1\nadd polarizer c1"
pub const first_answer = "add polarizer c2\nadd polarizer c2 gear +1\nadd polarizer c2 angle 90"

// ## Looking at the disks

pub fn listed_numbers(player: Str) -> Text {
  listed = send(player, "disks").lines().filter_map(line => line.strip_prefix("#"))
  listed.map(line => line.cut(' ').0).join(" ")
}

pub fn traced_numbers(player: Str, pane: Str) -> Text {
  send(player, "trace {pane}").lines()[3..].map(line => line.cut(' ').0).join(" ")
}

pub fn disks_after_power_loss() -> List<Text> {
  power_loss()
  start([])
  send("inspector", "disks").lines().map(line => "{line}")
}

// ## Replies

const not_saved = "Sorry: That couldn't be saved. Try again later.\n"
const maybe_installed = "Sorry: That may not have been saved. Try `install` again.\n"

pub const maybe_saved =
  "Sorry: That may not have been saved. Check with `disks`, and again if the server restarts.\n"

pub fn has_changed(pane: Str) -> Text {
  "Sorry: {pane} has changed since you began. `install anyway` replaces it.\n"
}

// Whether all that a player heard is true of their one change, which was kept or wasn't. A line
// that isn't listed here is taken for untrue, since a goodbye or advice can promise too much too.
pub fn is_truthful(heard: Str, is_kept: Bool) -> Bool {
  promises_nothing: List<Text> = [maybe_saved, maybe_installed, "The hall is closing. Goodbye.\n"]
  heard.lines().all(line => {
    if line.starts_with("You ") { return is_kept }
    if "{line}\n" == not_saved { return not is_kept }
    line.starts_with("* ") or promises_nothing.has("{line}\n")
  })
}
