// Fills the built server's hall. A simulated one has too many places for that.
import error
import exec
import net
import settings
import tasks
import ./client { ask, check, read_until, start_server }

// The hall has this many places when the server may open 200 files.
const places = 125
const file_limit = exec.ResourceLimit { resource: :files, soft: 200, hard: 200 }

// This is longer than the 5 s after which a listener may take a silent connection for unused.
const long_silence = 6s

const hall_is_full = "Sorry: The hall is full. Try again later.\n"

// Connects, and reads the greeting and the frame that follows it.
fn enter(port: net.Port) -> net.Conn {
  player = net.connect("127.0.0.1", port)
  _ = read_until(player, "Challenge 1")
  player
}

fn read_to_end(player: net.Conn) -> Text {
  var bytes = List<u8>()
  while player.next() is some(more) {
    bytes.extend(more)
    check(not bytes.contains("Challenge 1"), "a newcomer was let into a full hall")
  }

  bytes.utf8_lossy()
}

fn check_turned_away(port: net.Port) {
  check(read_to_end(net.connect("127.0.0.1", port)) == hall_is_full, "a newcomer wasn't told why")
}

fn a_reader_keeps_her_place(port: net.Port) {
  ann = enter(port)
  _ = tasks.sleep(long_silence)

  var others = List<net.Conn>()
  for at in 1..places {
    other = enter(port)
    if at % 2 == 0 { _ = ask(other, "look") }
    others.push(other)
  }

  _ = tasks.sleep(long_silence)
  check_turned_away(port)
  for other in others { _ = ask(other, "") }
  check(ask(ann, "look").starts_with("Beat "), "ann wasn't answered")

  ann.add("quit\n".bytes)
  check(read_to_end(ann) == "Goodbye.\n", "ann couldn't quit")
  Net.close(ann)
  _ = enter(port)
}

// The server takes a moment to notice that someone has left.
fn take_free_place(port: net.Port) -> net.Conn {
  for _ in 0..100 {
    player = net.connect("127.0.0.1", port)
    if read_until(player, "\n") != hall_is_full { return player }
    _ = tasks.sleep(100ms)
  }

  panic("a place that was left didn't become free")
}

// Whatever players have typed, and whenever newcomers arrive, a place only changes hands when its
// holder leaves.
fn only_leaving_frees_a_place(port: net.Port) {
  typed = ["", "loo", "\n", "dance\n", "look\n", "watch c2\n", "draft c2\n"]
  var players = List<net.Conn>()
  for at in 0..places {
    players.push(enter(port))
    players[at].add(typed[at % typed.size].bytes)
  }

  for pause in [0s, long_silence] {
    _ = tasks.sleep(pause)
    for _ in 0..20 { check_turned_away(port) }
  }

  // Each kind of player leaves in each way: by hanging up, by quitting, and by too long a line.
  for last_words in ["", "\nquit\n", "x".repeat(300)] {
    for _ in typed {
      leaver = players.remove(0)
      leaver.add(last_words.bytes)
      if last_words.is_empty() { Net.close(leaver) }
      players.push(take_free_place(port))
      check_turned_away(port)
    }
  }

  for player in players {
    check(not ask(player, "").contains(hall_is_full), "a player was thrown out")
  }
}

fn with_small_hall(port: net.Port, scenario: fn() fails error.Error) {
  server = start_server(port, [file_limit])
  scenario()
  _ = exec.stop(server, :term, 10s)
}

fn main() {
  port = settings.port("PORT") else panic("PORT isn't set")
  with_small_hall(port, () => only_leaving_frees_a_place(port))
  with_small_hall(port, () => a_reader_keeps_her_place(port))
}
