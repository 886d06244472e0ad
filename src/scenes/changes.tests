// Adding, setting, moving and removing disks in the shared window.
import tasks
import server/scenarios { power_loss, send_sigterm, set_disk_fault, start, wait }
import ./helpers {
  disks_after_power_loss, is_truthful, maybe_saved, name_ann_and_bob, receive, send, three_disks,
  with_server,
}

with scenarios

test "anyone can set, move and remove a disk" {
  with_server(:empty, () => {
    _ = send("ann", "add polarizer b2")
    _ = send("ann", "add polarizer b2 angle 90")
    _ = send("ann", "add crystal 1 b2 before 2")
    expect send("bob", "set #3 thickness 6 angle 45 panes b2-c2 gear 0")
      == "You set #3 crystal 6 b2-c2 angle 45\n"
    expect send("bob", "look").contains("2  white   blue    white")

    expect send("bob", "move 3 after 2") == "You moved #3 crystal 6 b2-c2 angle 45\n"
    expect send("bob", "look").contains("2  white   black   white")

    expect send("bob", "remove 2") == "You removed #2 polarizer b2 angle 90\n"
    expect send("bob", "remove 2") == "Sorry: There's no disk #2.\n"
    expect send("bob", "move 1 after 1") == "Sorry: A disk can't go before or after itself.\n"
    expect send("bob", "set 1 angle 30 thickness 2") == "Sorry: Only a crystal has a thickness.\n"
    expect send("bob", "disks") == "#1 polarizer b2 angle 0\n#3 crystal 6 b2-c2 angle 45\n"
  })
}

test "when players race for a pane's last place, only one gets it" {
  with_server(:empty, () => {
    for _ in 0..7 { _ = send("ann", "add polarizer b2") }
    replies = simulate(only: [], () => {
      tasks.map_index(3, i => send("player-{i}", "add polarizer a2-b3"))
    })

    expect replies.count(reply => reply.contains("You added")) == 1
    expect replies.count(reply => reply.contains("Sorry: b2 already has 8 layers.")) == 2
  })
}

test "a removed disk's number isn't used again, however the server restarts" {
  is_power_cut = each(true, false)
  removals = each("remove 3", "remove 1\nremove 2\nremove 3")
  with_server(:empty, () => {
    _ = send("ann", "add polarizer a1\nadd polarizer b1\nadd polarizer c1\n{removals}")
    expect send("ann", "add polarizer d1 after 3") == "Sorry: There's no disk #3.\n"
    if is_power_cut { power_loss() } else { send_sigterm() }
    start([])
    expect send("bob", "add polarizer d1") == "You added #4 polarizer d1 angle 0\n"
    expect send("bob", "remove 3") == "Sorry: There's no disk #3.\n"
  })
}

// ## The limit on changes

test "a flood of changes is refused, and the next can be made a moment later" {
  with_server(:empty, () => {
    _ = send("ann", "add polarizer b2")
    replies = send("ann", "set 1 angle 15\n".repeat(600).trim_end())
    expect replies.count("You set") >= 499 and replies.contains("too many changes")
    wait(1s)
    expect send("ann", "set 1 angle 30").contains("You set")
  })
}

test "a second connection doesn't give an address more changes" {
  with_server(:empty, () => {
    _ = send("ann", "add polarizer b2")
    flood = "set 1 angle 15\n".repeat(300).trim_end()
    expect send("ann", flood).count("You set") == 300
    expect send("ann-again", flood).contains("too many changes")
  })
}

// ## When the storage is slow or fails

test "a pasted change is confirmed without waiting for the ones after it" {
  with_server(:empty, () => {
    _ = receive("ann")
    set_disk_fault(:slow(2s))
    _ = send("ann", three_disks)
    wait(2s)
    expect receive("ann") == "You added #1 polarizer a1 angle 0\n"
  })
}

test "a change that can't be saved isn't shown" {
  with_server(:empty, () => {
    set_disk_fault(:full)
    expect send("ann", "add polarizer b2").contains("Sorry: That couldn't be saved.")
    expect not send("ann", "disks").contains("b2")

    set_disk_fault(:ok)
    expect send("ann", "add polarizer b2").contains("You added")
  })
}

test "after a save that may have been made, the advice doesn't promise that `disks` settles it" {
  with_server(:first_disks, () => {
    name_ann_and_bob()
    set_disk_fault(:error)
    expect send("ann", "remove 1") == maybe_saved
    expect receive("bob") == ""
  })
}

test "whatever fails, a change is kept whole if it's confirmed, and not at all if it's refused" {
  (one, two, three) =
    ("#1 polarizer a1 angle 0", "#2 crystal 2 b1 angle 0", "#3 polarizer c1 angle 0")
  changes: List<(Str, List<Text>)> = [
    ("add polarizer d1 after 1", [one, "#4 polarizer d1 angle 0", two, three]),
    (
      "set 2 thickness 5 angle 45 gear +1 panes b1-b2",
      [one, "#2 crystal 5 b1-b2 angle 45 gear +1", three],
    ),
    ("move 3 before 1", [three, one, two]),
    ("remove 2", [one, three]),
  ]
  (command, changed) = each(changes)
  with_server(:empty, () => {
    _ = send("ann", three_disks)
    reply = simulate(() => send("ann", command))
    kept = disks_after_power_loss()
    expect kept == changed or kept == [one, two, three]
    expect is_truthful(reply, kept == changed)
  })
}

test "whatever fails, several players' changes at once are each kept if they're confirmed" {
  commands = [
    "set 2 angle 45",
    "set 2 thickness 5",
    "move 3 before 2",
    "remove 1",
    "add polarizer d1",
    "add polarizer e1",
  ]
  with_server(:empty, () => {
    _ = send("ann", three_disks)
    for at in 0..commands.size { _ = receive("player-{at}") }
    replies =
      simulate(() => tasks.map_index(commands.size, at => send("player-{at}", commands[at])))

    kept = disks_after_power_loss()
    second = kept.find_where(line => line.starts_with("#2 crystal")) else panic("#2 is lost")
    third = kept.find("#3 polarizer c1 angle 0") else panic("#3 is lost")
    is_removed = not kept.has("#1 polarizer a1 angle 0")
    expect is_truthful(replies[0], kept[second].ends_with("angle 45"))
    expect is_truthful(replies[1], kept[second].contains("crystal 5"))
    expect is_truthful(replies[2], third < second)
    expect is_truthful(replies[3], is_removed)

    var disk_count = if is_removed { 2 } else { 3 }
    for (reply, pane) in [(replies[4], "d1"), (replies[5], "e1")] {
      copies = kept.filter(line => line.contains(pane))
      expect copies.size <= 1 and is_truthful(reply, copies.size == 1)
      if reply.contains("You added") { expect reply.contains("You added {copies[0]}\n") }
      disk_count += copies.size
    }

    expect kept.size == disk_count
  })
}

// A sync that fails can leave bytes which look saved, and which later changes then rest on.
test "after any failure, the next change is kept along with the window that it was made to" {
  with_server(:empty, () => {
    _ = send("ann", three_disks)
    _ = simulate(() => send("ann", "remove 2"))
    expect send("bob", "move 3 before 1").contains("You moved")
    shown = send("cy", "disks")
    expect disks_after_power_loss().join("\n") == shown.trim_end()
  })
}
