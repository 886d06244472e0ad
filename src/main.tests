// These tests run the real main on a simulated network, disk and clock, so a wait takes no time and
// a race can be repeated.
import tasks
import server/scenarios {
  checkpoint, kill, power_loss, send_sigterm, set_disk_fault, start, wait, write_bytes,
}
import ./scenes/helpers {
  Beginning, before_any_server, disks_after_power_loss, is_truthful, listed_numbers, maybe_saved,
  name_ann_and_bob, receive, send, start_server, three_disks, with_server,
}

with scenarios

test "players share one window, and a mistake doesn't close the connection" {
  with_server(:empty, () => {
    expect send("ann", "dance") == "Sorry: I don't know that command. `help` lists them.\n"
    expect send("ann", "ADD polarizer B2-c3\r") == "You added #1 polarizer b2-c3 angle 0\n"
    _ = send("bob", "add crystal 6 c2 gear -1/2 angle -45")
    expect send("cy", "disks")
      == "#1 polarizer b2-c3 angle 0\n#2 crystal 6 c2 angle 315 gear -1/2\n"
  })
}

test "a dark layer that turns makes a black pane shine" {
  with_server(:empty, () => {
    _ = send("ann", "add polarizer b2-c2")
    _ = send("ann", "add polarizer c2 gear +1")
    _ = send("ann", "add polarizer b2-c3 angle 90")
    expect send("ann", "look") == """
      Beat 0
           a       b       c       d       e       f
        1  white   white   white   white   white   white
        2  white   black   black   white   white   white
        3  white   white   white   white   white   white
        4  white   white   white   white   white   white
      Challenge 1: make c2 show black > gray

      """

    wait(3s)
    frame = send("ann", "look")
    expect frame.contains("Beat 3\n") and frame.contains("2  white   black   gray    white")
  })
}

test "anyone can set, move and remove a disk" {
  with_server(:empty, () => {
    _ = send("ann", "add polarizer b2")
    _ = send("ann", "add polarizer b2 angle 90")
    _ = send("ann", "add crystal 1 b2 before 2")
    expect send("bob", "set #3 thickness 6 angle 45 panes b2-c2 gear 0")
      == "You set #3 crystal 6 b2-c2 angle 45\n"
    expect send("bob", "look").contains("2  white   blue    white")

    expect send("bob", "move 3 after 2") == "You moved #3 crystal 6 b2-c2 angle 45\n"
    expect send("bob", "look").contains("2  white   black   white")

    expect send("bob", "remove 2") == "You removed #2 polarizer b2 angle 90\n"
    expect send("bob", "remove 2") == "Sorry: There's no disk #2.\n"
    expect send("bob", "move 1 after 1") == "Sorry: A disk can't go before or after itself.\n"
    expect send("bob", "set 1 angle 30 thickness 2") == "Sorry: Only a crystal has a thickness.\n"
    expect send("bob", "disks") == "#1 polarizer b2 angle 0\n#3 crystal 6 b2-c2 angle 45\n"
  })
}

test "a trace of a later cycle is the same, and a film needs no waiting" {
  with_server(:empty, () => {
    _ = send("ann", "add polarizer b2 gear +1")
    _ = send("ann", "add polarizer b2 angle 90")
    expect send("ann", "trace b2 at 290")
      == send("ann", "trace b2 at 2").replace("beat 2", "beat 290")
    expect send("ann", "trace b2").starts_with("b2 at beat 0,")
    expect send("ann", "trace b2 at -1").starts_with("Sorry:")
    expect send("ann", "film b2").starts_with("b2 repeats every 12 beats\n")

    wait(2s)
    expect send("ann", "trace b2") == send("ann", "trace b2 at 2")
  })
}

test "a beat that's refused is answered with the range of beats" {
  with_server(:empty, () => {
    expect send("ann", "trace c2 at 72057594037927936").starts_with("c2 at beat 72057594037927936,")
    for beat in ["72057594037927937", "-1", "soon"] {
      expect send("ann", "trace c2 at {beat}")
        == "Sorry: A beat is a whole number, from 0 to 72057594037927936.\n"
    }
  })
}

test "a flood of changes is refused, and the next can be made a moment later" {
  with_server(:empty, () => {
    _ = send("ann", "add polarizer b2")
    replies = send("ann", "set 1 angle 15\n".repeat(600).trim_end())
    expect replies.count("You set") >= 499 and replies.contains("too many changes")
    wait(1s)
    expect send("ann", "set 1 angle 30").contains("You set")
  })
}

test "a second connection doesn't give an address more changes" {
  with_server(:empty, () => {
    _ = send("ann", "add polarizer b2")
    flood = "set 1 angle 15\n".repeat(300).trim_end()
    expect send("ann", flood).count("You set") == 300
    expect send("ann-again", flood).contains("too many changes")
  })
}

test "a watcher is shown each beat until they send a line" {
  with_server(:empty, () => {
    _ = send("ann", "add polarizer b2\nadd polarizer b2 gear +6")
    expect send("ann", "watch b2") == "Watching. Press Enter to stop.\nBeat 0: b2 is white\n"
    wait(2s)
    expect receive("ann") == "Beat 1: b2 is black\nBeat 2: b2 is white\n"

    _ = write_bytes("ann", "\n", 100ms)
    wait(2s)
    expect receive("ann") == ""
  })
}

test "a watcher sees the window repeat, and isn't dropped for saying nothing" {
  with_server(:empty, () => {
    _ = send("ann", "add polarizer a1-f4\nadd crystal 7 b2 gear -1/3\nadd polarizer b2 gear +1/4")
    _ = send("ann", "watch")
    var stream = ""
    for _ in 0..20 {
      wait(30s)
      stream.add(receive("ann"))
    }

    frames = stream.split_text("Beat ").list()[1..]
    expect frames[0].starts_with("1\n") and frames[287].starts_with("0\n")
    expect frames[..288] == frames[288..576]
  })
}

test "a player may fall silent at any point, even in the middle of a line" {
  typed = "\r\nname ann\r"
  pause_at = each(0..=typed.size)
  pause = each(6m, 24h)
  with_server(:empty, () => {
    _ = write_bytes("ann", typed[..pause_at], 1s)
    wait(pause)
    expect send("ann", typed[pause_at..]) == "You are ann.\n"
  })
}

test "a painted frame is drawn over the last one, but not over the news" {
  with_server(:empty, () => {
    _ = send("ann", "add polarizer b2\nadd crystal 12 b2 angle 45\nadd polarizer b2 angle 90")
    painted = send("ann", "color on")
    expect painted.contains("48;2;0;224;0m  green   \u{1b}[0m") and painted.count("\n") == 19
    expect send("ann", "watch") == "Watching. Press Enter to stop.\n{painted}"
    wait(1s)
    expect receive("ann").starts_with("\u{1b}[19F\u{1b}[JBeat 1\n")

    _ = send("bob", "name bob\nremove 3")
    wait(500ms)
    expect receive("ann").starts_with("* bob removed #3 polarizer b2 angle 90\nBeat 2\n")
    expect not send("bob", "look").contains("\u{1b}")
  })
}

test "a watcher who stops reading doesn't hold up the window" {
  with_server(:empty, () => {
    _ = send("ann", "watch")
    wait(280s)
    expect send("bob", "look").starts_with("Beat 280\n")
  })
}

test "a web page can't make a visitor's browser change the window" {
  with_server(:empty, () => {
    for path in ["/", "/".repeat(5000)] {
      request = "POST {path} HTTP/1.1\r\nHost: x\r\n\r\nadd polarizer b2\n"
      expect write_bytes("browser-{path.size}", request, 10s).is_closed()
    }

    expect not send("ann", "disks").contains("b2")
  })
}

test "when players race for a pane's last place, only one gets it" {
  with_server(:empty, () => {
    for _ in 0..7 { _ = send("ann", "add polarizer b2") }
    replies = simulate(only: [], () => {
      tasks.map_index(3, i => send("player-{i}", "add polarizer a2-b3"))
    })

    expect replies.count(reply => reply.contains("You added")) == 1
    expect replies.count(reply => reply.contains("Sorry: b2 already has 8 layers.")) == 2
  })
}

test "whatever fails, a change is kept whole if it's confirmed, and not at all if it's refused" {
  (one, two, three) =
    ("#1 polarizer a1 angle 0", "#2 crystal 2 b1 angle 0", "#3 polarizer c1 angle 0")
  changes: List<(Str, List<Text>)> = [
    ("add polarizer d1 after 1", [one, "#4 polarizer d1 angle 0", two, three]),
    (
      "set 2 thickness 5 angle 45 gear +1 panes b1-b2",
      [one, "#2 crystal 5 b1-b2 angle 45 gear +1", three],
    ),
    ("move 3 before 1", [three, one, two]),
    ("remove 2", [one, three]),
  ]
  (command, changed) = each(changes)
  with_server(:empty, () => {
    _ = send("ann", three_disks)
    reply = simulate(() => send("ann", command))
    kept = disks_after_power_loss()
    expect kept == changed or kept == [one, two, three]
    expect is_truthful(reply, kept == changed)
  })
}

test "whatever fails, several players' changes at once are each kept if they're confirmed" {
  commands = [
    "set 2 angle 45",
    "set 2 thickness 5",
    "move 3 before 2",
    "remove 1",
    "add polarizer d1",
    "add polarizer e1",
  ]
  with_server(:empty, () => {
    _ = send("ann", three_disks)
    for at in 0..commands.size { _ = receive("player-{at}") }
    replies =
      simulate(() => tasks.map_index(commands.size, at => send("player-{at}", commands[at])))

    kept = disks_after_power_loss()
    second = kept.find_where(line => line.starts_with("#2 crystal")) else panic("#2 is lost")
    third = kept.find("#3 polarizer c1 angle 0") else panic("#3 is lost")
    is_removed = not kept.has("#1 polarizer a1 angle 0")
    expect is_truthful(replies[0], kept[second].ends_with("angle 45"))
    expect is_truthful(replies[1], kept[second].contains("crystal 5"))
    expect is_truthful(replies[2], third < second)
    expect is_truthful(replies[3], is_removed)

    var disk_count = if is_removed { 2 } else { 3 }
    for (reply, pane) in [(replies[4], "d1"), (replies[5], "e1")] {
      copies = kept.filter(line => line.contains(pane))
      expect copies.size <= 1 and is_truthful(reply, copies.size == 1)
      if reply.contains("You added") { expect reply.contains("You added {copies[0]}\n") }
      disk_count += copies.size
    }

    expect kept.size == disk_count
  })
}

// A sync that fails can leave bytes which look saved, and which later changes then rest on.
test "after any failure, the next change is kept along with the window that it was made to" {
  with_server(:empty, () => {
    _ = send("ann", three_disks)
    _ = simulate(() => send("ann", "remove 2"))
    expect send("bob", "move 3 before 1").contains("You moved")
    shown = send("cy", "disks")
    expect disks_after_power_loss().join("\n") == shown.trim_end()
  })
}

test "a removed disk's number isn't used again, however the server restarts" {
  is_power_cut = each(true, false)
  removals = each("remove 3", "remove 1\nremove 2\nremove 3")
  with_server(:empty, () => {
    _ = send("ann", "add polarizer a1\nadd polarizer b1\nadd polarizer c1\n{removals}")
    expect send("ann", "add polarizer d1 after 3") == "Sorry: There's no disk #3.\n"
    if is_power_cut { power_loss() } else { send_sigterm() }
    start([])
    expect send("bob", "add polarizer d1") == "You added #4 polarizer d1 angle 0\n"
    expect send("bob", "remove 3") == "Sorry: There's no disk #3.\n"
  })
}

// The server wrote this folder before Window had its claims. Only its padding has been cut.
const first_layout = embed "../test/first_layout/"

test "a window that was saved in the first layout still loads" {
  paths = first_layout.map(file => "data/{file.0}")
  files = List.filled_by(paths.size, at => (paths[at][..], first_layout[at].1[..]))
  beginning = each(Beginning.all)
  before_any_server(files, () => {
    start_server(beginning)
    expect send("ann", "disks") == """
      #4 crystal 12 a3-f4 angle 345 gear -6/4
      #1 polarizer c2 angle 0
      #2 polarizer c2 angle 0 gear +1
      #3 polarizer c2 angle 90

      """
    expect send("ann", "challenge").starts_with("Challenge 2:")
    expect send("ann", "add polarizer a1") == "You added #6 polarizer a1 angle 0\n"
  })
}

test "a change that can't be saved isn't shown" {
  with_server(:empty, () => {
    set_disk_fault(:full)
    expect send("ann", "add polarizer b2").contains("Sorry: That couldn't be saved.")
    expect not send("ann", "disks").contains("b2")

    set_disk_fault(:ok)
    expect send("ann", "add polarizer b2").contains("You added")
  })
}

test "after a save that may have been made, the advice doesn't promise that `disks` settles it" {
  with_server(:first_disks, () => {
    name_ann_and_bob()
    set_disk_fault(:error)
    expect send("ann", "remove 1") == maybe_saved
    expect receive("bob") == ""
  })
}

test "a pasted change is confirmed without waiting for the ones after it" {
  with_server(:empty, () => {
    _ = receive("ann")
    set_disk_fault(:slow(2s))
    _ = send("ann", three_disks)
    wait(2s)
    expect receive("ann") == "You added #1 polarizer a1 angle 0\n"
  })
}

test "a shutdown doesn't wait for an idle player" {
  with_server(:empty, () => {
    _ = send("ann", "disks")
    since = checkpoint()
    send_sigterm()
    expect since.exit_codes() == [0]
    elapsed_ms = checkpoint().at - since.at
    expect elapsed_ms < 1000
  })
}

test "a line that's never finished doesn't keep a shutdown past its deadline" {
  with_server(:empty, () => {
    _ = write_bytes("ann", "dis", 1s)
    since = checkpoint()
    send_sigterm()
    expect since.exit_codes() == [0]
    elapsed_ms = checkpoint().at - since.at
    expect elapsed_ms <= 4000
  })
}

test "however far a shutdown lets their changes get, players are answered, and told the truth" {
  sync_time = each(100ms, 1s, 2s, 3s, 20s)
  panes = ["a1", "b1", "c1"]
  with_server(:empty, () => {
    for pane in panes { _ = receive(pane) }
    set_disk_fault(:slow(sync_time))
    replies = tasks.map(panes, pane => send(pane, "add polarizer {pane}"))
    send_sigterm()
    heard = List.filled_by(panes.size, at => replies[at] + receive(panes[at]))

    set_disk_fault(:ok)
    kept = disks_after_power_loss()
    for at, pane in panes {
      expect heard[at].count("You added") + heard[at].count("Sorry:") == 1
      expect heard[at].contains("The hall is closing.")
      expect is_truthful(heard[at], kept.any(disk => disk.contains(pane)))
    }
  })
}

// ## A new window

test "the first disks don't come back once players have removed them" {
  with_server(:first_disks, () => {
    for layer in welcome.first_window.layers { _ = send("ann", "remove {layer.id}") }
    send_sigterm()
    start([])
    expect send("bob", "disks") == "The window has no disks.\n"
  })
}

test "a window that began empty stays so when it's started without --empty" {
  with_server(:empty, () => {
    kill()
    start_server(:first_disks)
    expect send("ann", "disks") == "The window has no disks.\n"
    expect send("ann", "add polarizer a1") == "You added #1 polarizer a1 angle 0\n"
  })
}

test "a window that began with the first disks keeps them when it's started with --empty" {
  with_server(:first_disks, () => {
    start_server(:empty)
    expect listed_numbers("ann") == "1 2 3 4 5 6 7 8 9 10 11 12 13 14 15 16"
  })
}

test "no restart changes the disks or the next number, whatever its flags" {
  beginning = each(Beginning.all)
  lines = each(
    "look",
    "remove 99",
    "draft a1 empty\ninstall",
    "add polarizer a1",
    "add polarizer a1{List.filled_by(17, at => "\nremove {at + 1}").join("")}",
  )
  stop = each("shutdown", "kill", "power cut")
  restarts = each([Beginning.empty, :first_disks], [Beginning.first_disks, :empty])
  before_any_server([], () => {
    start_server(beginning)
    added = send("ann", lines).count("You added")
    disks = send("ann", "disks")
    for at, later in restarts {
      if stop == "kill" { kill() } else if stop == "power cut" { power_loss() }
      start_server(later)
      expect send("inspector-{at}", "disks") == disks
    }

    next_id = added + if beginning is :empty { 1 } else { 17 }
    expect send("bob", "add polarizer a2") == "You added #{next_id} polarizer a2 angle 0\n"
  })
}

test "whatever fails as a window begins, the disks that a player is first shown are kept" {
  set_time_limit(120s)
  beginning = each(Beginning.all)
  before_any_server([], () => {
    simulate(() => {
      start_server(beginning)
      wait(1m)  // A simulation delays the disk, and `start` returns before the server listens.
    })

    disks = send("ann", "disks")
    expect disks.count("#") == if beginning is :empty { 0 } else { 16 }

    power_loss()
    start_server(if beginning is :empty { :first_disks } else { :empty })
    expect send("bob", "disks") == disks
  })
}
