// Runs the built server at its largest, for what a simulation can't show: real sockets, speed and
// memory. Every pane is full, and a crowd watches in color while one player keeps making changes.
// Then the whole crowd drafts a full pane, and races to install it. Last, the window's last disk is
// restored.
import exec
import net
import settings
import unix
import ./client { ask, check, read_until, start_server }

const crowd_size = 300

fn fill_every_pane(builder: net.Conn) {
  var lines = List<Text>()
  for row in 1..=4 {
    for column in "abcdef".chars {
      pane = "{column}{row}"
      lines.push("add polarizer {pane}")
      for layer in 1..=6 {
        lines.push("add crystal {row + layer} {pane} gear {layer}/{1 + layer % 4}")
      }

      lines.push("add polarizer {pane} gear -1/3")
    }
  }

  check(ask(builder, lines.join("\n")).count("You added") == 192, "the window didn't fill")
  check(ask(builder, "add polarizer a1-f4").contains("already has 8 layers"), "a pane overflowed")
}

// Each player drafts a different stack from the one that's there, so only the first install holds.
fn race_to_install(crowd: [net.Conn]) {
  for player in crowd {
    drafted = ask(player, "draft e4\nset 1 angle 15\ndisks\nfilm e4\ntrace e4")
    check(drafted.count("Draft: ") == 4 and drafted.contains("#8 polarizer e4"), "a draft is wrong")
  }

  // They all share one address, and so one limit on changes.
  racers = crowd[..100]
  for player in racers { player.add("install\n".bytes) }
  replies = racers.map(player => ask(player, ""))
  check(replies.count(reply => reply.contains("You installed e4: #193 ")) == 1, "nobody installed")
  check(replies.count(reply => reply.contains("e4 has changed")) == 99, "an install was replaced")
}

fn main() {
  port = settings.port("PORT") else panic("PORT isn't set")
  server = start_server(port)

  builder = net.connect("127.0.0.1", port)
  fill_every_pane(builder)
  views = ask(builder, "color on\ndisks\nhelp\nhint\nchallenge\nfilm f4\ntrace f4 at {1 << 56}")
  check(not views.contains("Sorry") and views.contains("#192 polarizer f4"), "a view is wrong")

  var crowd = List<net.Conn>()
  for _ in 0..crowd_size { crowd.push(net.connect("127.0.0.1", port)) }
  for watcher in crowd { watcher.add("color on\nwatch\n".bytes) }

  // A frame that erases the last one shows that the beats go on.
  for watcher in crowd { _ = read_until(watcher, "\u{1b}[J") }

  changes = ask(builder, "{"move 1 after 192\n".repeat(150)}remove 192")
  check(changes.count("You moved") == 150, "a change was refused")
  for watcher in crowd {
    check(read_until(watcher, "removed #192").count("moved #1 ") == 150, "a watcher missed news")
  }

  race_to_install(crowd)

  restored = ask(builder, "restore\ndisks")
  (_, from_191) = restored.cut_text("\n#191 ")
  check(from_191?.lines().get(1) == "#201 polarizer f4 angle 0 gear -1/3", "a restore is wrong")

  builder.add("{"x".repeat(1_000_000)}\n".bytes)
  _ = read_until(builder, "That line is too long.")

  // On Windows, :term is a kill.
  stopped = exec.stop(server, :term, 10s)
  if stopped is not :exited(0) and Process.system() is not :windows {
    panic("the server didn't stop cleanly")
  }
}
