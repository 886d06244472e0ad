// What players hear of each other's changes, and in what order.
import tasks
import server/scenarios { set_disk_fault, wait }
import ./helpers { receive, send, with_server }

with scenarios

test "the others hear of each change once, by its author's name" {
  with_server(:empty, () => {
    expect send("ann", "name Ann") == "You are ann.\n"
    expect send("bob", "name \u{1b}[2J").starts_with("Sorry: A name is")
    _ = send("ann", "add polarizer b2\nremove 99")
    expect receive("bob") == "* ann added #1 polarizer b2 angle 0\n"
    _ = send("bob", "name bob\nremove 1")
    expect receive("ann") == "* bob removed #1 polarizer b2 angle 0\n"
    expect receive("bob") == ""
  })
}

test "a player hears of an earlier change before their own is confirmed" {
  with_server(:empty, () => {
    _ = send("ann", "name ann\nadd polarizer a1")
    _ = receive("bob")
    set_disk_fault(:slow(2s))
    _ = send("ann", "set 1 angle 15")
    _ = send("bob", "set 1 angle 30")
    wait(10s)
    expect receive("bob")
      == "* ann set #1 polarizer a1 angle 15\nYou set #1 polarizer a1 angle 30\n"
  })
}

test "disks that are added at once are announced in the order of their numbers" {
  with_server(:empty, () => {
    _ = receive("onlooker")
    _ = simulate(only: [], () => {
      tasks.map_index(4, at => send("player-{at}", "name ann\nadd polarizer a1"))
    })

    expect receive("onlooker")
      == List.filled_by(4, at => "* ann added #{at + 1} polarizer a1 angle 0\n").join("")
  })
}

// ## Any race

// Each of these can undo another, or be refused because of one.
table Change | line: Str {
  add        | "add polarizer b1"
  turn       | "set 1 angle 15"
  turn_back  | "set 1 angle 0"
  turn_added | "set 2 angle 30"
  move       | "move 1 after 2"
  remove     | "remove 2"
}

// The changes that a player named ann was told of, whether they were her own or another ann's.
fn story_in(heard: Str) -> List<Text> {
  changes = heard.lines().filter(line => not line.starts_with("Sorry:"))
  changes.map(line => "{line.trim_prefix("You ").trim_prefix("* ann ")}")
}

// The disks that a player would believe in after this story, sorted by number.
fn disks_after(story: [Text]) -> List<Text> {
  var disks: List<Text> = ["#1 polarizer a1 angle 0"]
  for line in story {
    [verb, id, ..] = line.words().list() else panic("that isn't a change")
    disks.retain(disk => not disk.starts_with("{id} "))
    if verb != "removed" { disks.push(line.trim_prefix("{verb} ")) }
  }

  disks.sorted()
}

test "however changes race, all hear one story, and it ends as the window is" (
  changes: [[Change; 2]; 4],
  sync_ms: u8,
) {
  with_server(:empty, () => {
    _ = send("builder", "add polarizer a1")
    for at in 0..changes.size { _ = send("player-{at}", "name ann") }
    set_disk_fault(:slow(Duration.from_ms(sync_ms)), optional: true)
    lines = changes.map(own => own.map(change => change.line).join("\n"))
    replies = simulate(only: [], () => {
      tasks.map_index(lines.size, at => send("player-{at}", lines[at]))
    })

    wait(5s)
    story = story_in(receive("builder"))
    for at, reply in replies { expect story_in(reply + receive("player-{at}")) == story }
    expect disks_after(story).join("\n") == send("builder", "disks").lines().sorted().join("\n")
  })
}
