// Putting back the disk that a player last removed.
import tasks
import server/scenarios { DiskFault, send_sigterm, set_disk_fault, start, wait }
import ./helpers {
  disks_after_power_loss, first_answer, has_changed, is_truthful, listed_numbers, maybe_saved,
  name_ann_and_bob, receive, send, three_disks, traced_numbers, with_server,
}

with scenarios

const nothing_to_restore = "Sorry: You have nothing to restore.\n"

const nothing_in_draft =
  "Sorry: You have nothing to restore in this draft. `install` or `discard` it first.\n"

// ## In the window

test "a disk is restored once, and that's announced and survives a restart" {
  with_server(:first_disks, () => {
    name_ann_and_bob()
    _ = send("ann", "remove 1")
    expect send("bob", "film c2").contains("c2 is always white\n")
    expect send("ann", "restore") == "You restored #17 polarizer a1-f4 angle 0\n"
    expect receive("bob") == "* ann restored #17 polarizer a1-f4 angle 0\n"
    expect listed_numbers("ann").starts_with("17 2 ")
    expect send("ann", "film c2").starts_with("c2 is always black\n")
    expect send("ann", "restore") == nothing_to_restore

    disks = send("ann", "disks")
    send_sigterm()
    start([])
    expect send("cy", "disks") == disks
  })
}

test "a restored disk has its old place and gear, and is still in step" {
  with_server(:first_disks, () => {
    name_ann_and_bob()
    film = send("ann", "film a1")
    _ = send("ann", "remove 9")
    wait(5s)
    expect send("ann", "restore") == "You restored #17 polarizer a1-f1 angle 90 gear +1\n"
    expect listed_numbers("ann").contains(" 8 17 10 ")
    expect send("ann", "film a1") == film
  })
}

test "a restored disk has its holes, and one that an install took away isn't remembered" {
  with_server(:first_disks, () => {
    name_ann_and_bob()
    _ = send("ann", "draft f1 empty\ninstall")
    expect send("ann", "restore") == nothing_to_restore
    _ = send("ann", "remove 1")
    expect send("ann", "restore") == "You restored #17 polarizer a1-f4 angle 0 except f1\n"
    expect traced_numbers("ann", "f1") == ""
  })
}

test "a restored disk follows the nearest earlier one that's left, wherever that is now" {
  with_server(:first_disks, () => {
    name_ann_and_bob()
    _ = send("ann", "remove 5")
    _ = send("bob", "remove 4\nmove 3 after 10")
    expect send("ann", "restore").ends_with("\nYou restored #17 crystal 6 c1 angle 45\n")
    expect send("bob", "restore").ends_with("\nYou restored #18 crystal 5 b1 angle 45\n")
    expect listed_numbers("ann").starts_with("1 2 6 7 8 9 10 3 18 17 11 ")
  })
}

test "a restored disk can meet the challenge" {
  with_server(:empty, () => {
    _ = send("ann", "{first_answer}\nremove 2")
    wait(20s)
    expect send("ann", "restore") == "You restored #4 polarizer c2 angle 0 gear +1\n"
    wait(12s)
    expect receive("ann").starts_with("* Challenge 1 is met!")
  })
}

test "only the last confirmed removal is remembered" {
  with_server(:first_disks, () => {
    name_ann_and_bob()
    _ = send("ann", "remove 3\nremove 4\nremove 99\nadd crystal 2 a3 after 2")
    expect send("ann", "restore") == "You restored #18 crystal 5 b1 angle 45\n"
    expect listed_numbers("ann").starts_with("1 2 18 17 5 ")
    expect send("ann", "restore") == nothing_to_restore
  })
}

test "a removal is remembered by its connection, and not by a name" {
  with_server(:first_disks, () => {
    name_ann_and_bob()
    _ = send("ann", "remove 3")
    expect send("bob", "restore").ends_with(nothing_to_restore)
    expect send("bob", "name ann\nrestore") == "You are ann.\n{nothing_to_restore}"
    _ = send("ann", "quit")
    expect send("ann-again", "name ann\nrestore") == "You are ann.\n{nothing_to_restore}"
  })
}

// ## Refusals, races and failures

test "a restore that's refused or can't be saved can be tried again" {
  with_server(:first_disks, () => {
    name_ann_and_bob()
    _ = send("ann", "remove 3{"\nadd polarizer a1".repeat(6)}")
    expect send("ann", "restore") == "Sorry: a1 already has 8 layers. Remove one first.\n"
    _ = send("bob", "remove 22")
    set_disk_fault(:full)
    expect send("ann", "remove 4\nrestore").count("Sorry: That couldn't be saved.") == 2
    set_disk_fault(:ok)
    expect send("ann", "restore") == "You restored #23 crystal 4 a1 angle 45\n"
    expect receive("bob") == "* ann restored #23 crystal 4 a1 angle 45\n"
  })
}

test "a restore counts as one change, and one that's over the limit can be tried again" {
  with_server(:first_disks, () => {
    name_ann_and_bob()

    // These refusals use up all but three changes, and take no time in which to earn more.
    replies =
      send("ann", "{"remove 99\n".repeat(497)}restore\nremove 3\nrestore\nremove 4\nrestore")
    expect replies.count("You removed") == 2 and replies.count("You restored") == 1
    expect replies.ends_with("too many changes at once. Wait a moment.\n")
    wait(1s)
    expect send("ann", "restore") == "You restored #18 crystal 5 b1 angle 45\n"
  })
}

test "when players race to remove a disk, only the one who did can restore it" {
  with_server(:empty, () => {
    _ = send("ann", three_disks)
    replies = simulate(only: [], () => {
      tasks.map_index(3, at => send("player-{at}", "remove 2\nrestore"))
    })

    expect replies.count(reply => reply.contains("You removed") and reply.contains("You restored"))
      == 1
    expect replies.count(reply => reply.contains(nothing_to_restore)) == 2
    expect listed_numbers("ann") == "1 4 3"
  })
}

test "a removal that waits its turn remembers the disk and its place as they are by then" {
  with_server(:empty, () => {
    _ = send("ann", three_disks)
    for name in ["bob", "cy"] { _ = receive(name) }
    set_disk_fault(:slow(3s))
    _ = send("bob", "set 2 angle 45")
    _ = send("cy", "move 2 after 3")
    _ = send("ann", "remove 2")
    wait(20s)
    set_disk_fault(:ok)
    expect send("ann", "restore").ends_with("\nYou restored #4 crystal 2 b1 angle 45\n")
    expect listed_numbers("ann") == "1 3 4"
  })
}

test "whatever fails, a restore is kept whole if it's confirmed, and not at all if it's refused" {
  (one, three) = ("#1 polarizer a1 angle 0", "#3 polarizer c1 angle 0")
  with_server(:empty, () => {
    _ = send("ann", "{three_disks}\nremove 2")
    reply = simulate(() => send("ann", "restore"))
    kept = disks_after_power_loss()
    expect kept == [one, three] or kept == [one, "#4 crystal 2 b1 angle 0", three]
    expect is_truthful(reply, kept.size == 3)
  })
}

test "a change that may not have been saved leaves the same disk to restore" {
  line = each("restore", "remove 3")
  with_server(:empty, () => {
    _ = send("ann", "{three_disks}\nremove 2")
    set_disk_fault(:error)
    expect send("ann", line) == maybe_saved
    set_disk_fault(:ok)
    wait(1m)
    expect send("ann", "restore") == "You restored #4 crystal 2 b1 angle 0\n"
    kept = disks_after_power_loss()
    expect kept.map(disk => disk.cut(' ').0) == ["#1", "#4", "#3"]
  })
}

test "whatever fails, trying a restore again doesn't make a second copy" {
  with_server(:empty, () => {
    _ = send("ann", "{three_disks}\nremove 2")
    replies = simulate(() => send("ann", "restore\nrestore"))
    copies = disks_after_power_loss().count(disk => disk.contains("crystal"))
    expect replies.count("You restored") <= copies <= 1
  })
}

// ## With a draft

test "a draft restores only its own disks, and the window's removal waits for a discard" {
  (ending, restored) =
    each(("discard", "You restored #17 crystal 4 a1 angle 45\n"), ("install", nothing_to_restore))
  with_server(:first_disks, () => {
    name_ann_and_bob()
    _ = send("ann", "remove 3\ndraft c2")
    _ = receive("bob")
    expect send("ann", "restore") == nothing_in_draft
    _ = send("ann", "remove 1\nremove 9")
    expect send("ann", "restore") == "Draft: You restored #3 polarizer c2 angle 0\n"
    expect send("ann", "disks") == "Draft: #3 polarizer c2 angle 0\n#2 polarizer c2 angle 90\n"
    expect send("ann", "restore") == nothing_in_draft
    expect receive("bob") == ""

    _ = send("ann", "remove 2\n{ending}")
    expect send("ann", "restore") == restored
    expect send("ann", "restore") == nothing_to_restore
    expect send("ann", "draft c2\nrestore") == "Drafting c2.\n{nothing_to_restore}"
  })
}

test "a draft's other changes, made or refused, don't make it forget its removal" {
  with_server(:first_disks, () => {
    _ = send(
      "ann",
      "draft c2\nremove 1\nadd crystal 2 c2 before 2\nset 2 angle 45\nmove 2 before 3",
    )
    expect send("ann", "add polarizer d2").starts_with("Sorry:")
    expect send("ann", "restore") == "Draft: You restored #4 polarizer c2 angle 0\n"
    expect send("ann", "disks")
      == "Draft: #4 polarizer c2 angle 0\n#2 polarizer c2 angle 45\n#3 crystal 2 c2 angle 0\n"
  })
}

test "a draft's disk is restored once, and a discard then leaves the window's to restore" {
  with_server(:first_disks, () => {
    _ = send("ann", "remove 3\ndraft c2\nremove 2\nrestore")
    expect send("ann", "restore") == nothing_in_draft
    _ = send("ann", "discard")
    expect send("ann", "restore") == "You restored #17 crystal 4 a1 angle 45\n"
  })
}

test "installing a draft in which a disk was removed forgets the window's earlier removal" {
  with_server(:first_disks, () => {
    name_ann_and_bob()
    _ = send("ann", "remove 3\ndraft c2\nremove 2")
    expect send("ann", "install") == "You installed c2: #17\n"
    _ = receive("bob")
    disks = send("bob", "disks")
    expect send("ann", "restore") == nothing_to_restore
    expect send("bob", "disks") == disks

    _ = send("ann", "remove 4")
    expect send("ann", "restore") == "You restored #18 crystal 5 b1 angle 45\n"
  })
}

test "a removal that was restored within the installed draft still forgets the window's" {
  with_server(:first_disks, () => {
    name_ann_and_bob()
    _ = send("ann", "remove 3\ndraft c2\nremove 2")
    expect send("ann", "restore") == "Draft: You restored #3 polarizer c2 angle 90\n"
    expect send("ann", "install") == "You installed c2: #17 #18\n"
    expect send("ann", "restore") == nothing_to_restore
  })
}

test "a removal that the installed draft had no room to restore still forgets the window's" {
  with_server(:first_disks, () => {
    _ = send("ann", "remove 3\ndraft c2\nremove 1{"\nadd crystal 1 c2".repeat(7)}")
    expect send("ann", "restore") == "Sorry: c2 already has 8 layers. Remove one first.\n"
    expect send("ann", "install") == "You installed c2: #17 #18 #19 #20 #21 #22 #23 #24\n"
    expect send("ann", "restore") == nothing_to_restore
  })
}

test "an install that's refused forgets no removal" {
  with_server(:first_disks, () => {
    name_ann_and_bob()
    _ = send("ann", "remove 3\ndraft c2\nremove 2")
    _ = send("bob", "set 2 angle 45")
    expect send("ann", "install").ends_with(has_changed("c2"))
    _ = send("ann", "discard")
    expect send("ann", "restore") == "You restored #17 crystal 4 a1 angle 45\n"
  })
}

test "installing a draft in which no `remove` succeeded forgets no removal" {
  with_server(:first_disks, () => {
    name_ann_and_bob()
    _ = send("ann", "remove 3\ndraft c2 empty")
    expect send("ann", "remove 9") == "Sorry: There's no disk #9.\n"
    _ = send("ann", "add polarizer c2")
    expect send("ann", "install") == "You installed c2: #17\n"
    expect send("ann", "restore") == "You restored #18 crystal 4 a1 angle 45\n"
  })
}

type FailedInstall = refused | unsaved | maybe_saved

// Has ann try to install her draft of c2, in a way that isn't confirmed.
fn fail_to_install(how: FailedInstall) {
  (fault, words) = match how {
    :refused => (DiskFault.ok, has_changed("c2"))
    :unsaved => (DiskFault.full, "That couldn't be saved.")
    :maybe_saved => (DiskFault.error, "That may not have been saved. Try `install` again.\n")
  }

  if how is :refused { _ = send("bob", "set 2 angle 0") }
  set_disk_fault(fault)
  expect send("ann", "install").contains(words)
  set_disk_fault(:ok)
  wait(10s)
}

test "however a draft goes, a removal can be restored unless a later one reached the window" {
  edits: List<Text> = ["remove 2", "remove 9", "restore", "add polarizer c2"]
  drafted = "{each(edits)}\n{each(edits)}"
  failures: List<FailedInstall?> = [none, :refused, :unsaved, :maybe_saved]
  failure = each(failures)
  ending = each("install anyway", "discard")
  with_server(:first_disks, () => {
    name_ann_and_bob()
    has_removed = send("ann", "remove 3\ndraft c2\n{drafted}").contains("Draft: You removed")
    if failure is some(how) { fail_to_install(how) }
    is_installed = send("ann", ending).starts_with("You installed")
    expect is_installed == (ending != "discard")

    // A later draft has nothing of the first one's.
    expect send("ann", "draft e3\ninstall").contains("You installed e3")
    reply = send("ann", "restore")
    if has_removed and is_installed {
      expect reply == nothing_to_restore
    } else {
      expect reply.starts_with("You restored #") and reply.ends_with(" crystal 4 a1 angle 45\n")
    }
  })
}
