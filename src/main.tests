// Starting and stopping the server. The scenes of what players do are in scenes/, by subject.
import tasks
import server/scenarios {
  checkpoint, kill, power_loss, run_command, send_sigterm, set_disk_fault, start, wait, write_bytes,
}
import ./scenes/helpers {
  Beginning, before_any_server, disks_after_power_loss, is_truthful, listed_numbers, receive, send,
  start_server, with_server,
}

with scenarios

// ## Starting

test "the first disks don't come back once players have removed them" {
  with_server(:first_disks, () => {
    for layer in welcome.first_window.layers { _ = send("ann", "remove {layer.id}") }
    send_sigterm()
    start([])
    expect send("bob", "disks") == "The window has no disks.\n"
  })
}

test "a window that began empty stays so when it's started without --empty" {
  with_server(:empty, () => {
    kill()
    start_server(:first_disks)
    expect send("ann", "disks") == "The window has no disks.\n"
    expect send("ann", "add polarizer a1") == "You added #1 polarizer a1 angle 0\n"
  })
}

test "a window that began with the first disks keeps them when it's started with --empty" {
  with_server(:first_disks, () => {
    start_server(:empty)
    expect listed_numbers("ann") == "1 2 3 4 5 6 7 8 9 10 11 12 13 14 15 16"
  })
}

test "no restart changes the disks or the next number, whatever its flags" {
  beginning = each(Beginning.all)
  lines = each(
    "look",
    "remove 99",
    "draft a1 empty\ninstall",
    "add polarizer a1",
    "add polarizer a1{List.filled_by(17, at => "\nremove {at + 1}").join("")}",
  )
  stop = each("shutdown", "kill", "power cut")
  restarts = each([Beginning.empty, :first_disks], [Beginning.first_disks, :empty])
  before_any_server([], () => {
    start_server(beginning)
    added = send("ann", lines).count("You added")
    disks = send("ann", "disks")
    for at, later in restarts {
      if stop == "kill" { kill() } else if stop == "power cut" { power_loss() }
      start_server(later)
      expect send("inspector-{at}", "disks") == disks
    }

    next_id = added + if beginning is :empty { 1 } else { 17 }
    expect send("bob", "add polarizer a2") == "You added #{next_id} polarizer a2 angle 0\n"
  })
}

test "whatever fails as a window begins, the disks that a player is first shown are kept" {
  set_time_limit(120s)
  beginning = each(Beginning.all)
  before_any_server([], () => {
    simulate(() => {
      start_server(beginning)
      wait(1m)  // A simulation delays the storage, and `start` returns before the server listens.
    })

    disks = send("ann", "disks")
    expect disks.count("#") == if beginning is :empty { 0 } else { 16 }

    power_loss()
    start_server(if beginning is :empty { :first_disks } else { :empty })
    expect send("bob", "disks") == disks
  })
}

// The server wrote this folder before Window had its claims. Only its padding has been cut.
const first_layout = embed "../test/first_layout/"

test "a window that was saved in the first layout still loads" {
  paths = first_layout.map(file => "data/{file.0}")
  files = List.filled_by(paths.size, at => (paths[at][..], first_layout[at].1[..]))
  beginning = each(Beginning.all)
  before_any_server(files, () => {
    start_server(beginning)
    expect send("ann", "disks") == """
      #4 crystal 12 a3-f4 angle 345 gear -6/4
      #1 polarizer c2 angle 0
      #2 polarizer c2 angle 0 gear +1
      #3 polarizer c2 angle 90

      """
    expect send("ann", "challenge").starts_with("Challenge 2:")
    expect send("ann", "add polarizer a1") == "You added #6 polarizer a1 angle 0\n"
  })
}

test "a second server on the same folder exits with 3, and the first carries on" {
  with_server(:first_disks, () => {
    expect run_command("--listen 127.0.0.1:8091").exit_code == 3
    expect send("ann", "remove 3") == "You removed #3 crystal 4 a1 angle 45\n"
  })
}

test "an unknown option exits with 2" {
  before_any_server([], () => expect run_command("--listen 127.0.0.1:8091 --full").exit_code == 2)
}

// ## Shutting down

test "a shutdown doesn't wait for an idle player" {
  with_server(:empty, () => {
    _ = send("ann", "disks")
    since = checkpoint()
    send_sigterm()
    expect since.exit_codes() == [0]
    elapsed_ms = checkpoint().at - since.at
    expect elapsed_ms < 1000
  })
}

test "a line that's never finished doesn't keep a shutdown past its deadline" {
  with_server(:empty, () => {
    _ = write_bytes("ann", "dis", 1s)
    since = checkpoint()
    send_sigterm()
    expect since.exit_codes() == [0]
    elapsed_ms = checkpoint().at - since.at
    expect elapsed_ms <= 4000
  })
}

test "however far a shutdown lets their changes get, players are answered, and told the truth" {
  sync_time = each(100ms, 1s, 2s, 3s, 20s)
  panes = ["a1", "b1", "c1"]
  with_server(:empty, () => {
    for pane in panes { _ = receive(pane) }
    set_disk_fault(:slow(sync_time))
    replies = tasks.map(panes, pane => send(pane, "add polarizer {pane}"))
    send_sigterm()
    heard = List.filled_by(panes.size, at => replies[at] + receive(panes[at]))

    set_disk_fault(:ok)
    kept = disks_after_power_loss()
    for at, pane in panes {
      expect heard[at].count("You added") + heard[at].count("Sorry:") == 1
      expect heard[at].contains("The hall is closing.")
      expect is_truthful(heard[at], kept.any(disk => disk.contains(pane)))
    }
  })
}
