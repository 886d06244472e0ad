// Putting a draft in the window.
import tasks
import server/scenarios { send_sigterm, set_disk_fault, start, wait }
import ./helpers {
  disks_after_power_loss, has_changed, is_truthful, name_ann_and_bob, receive, send, traced_numbers,
  with_server,
}

with scenarios

const first_draft = "draft c2\nadd polarizer c2 gear +1 before 2"

// ## What an install does

test "an install is announced once, meets the challenge, and its holes survive a restart" {
  with_server(:first_disks, () => {
    name_ann_and_bob()
    _ = send("ann", first_draft)
    expect send("ann", "install") == "You installed c2: #17 #18 #19\n"
    expect receive("bob") == "* ann installed c2: #17 #18 #19\n"
    disks = send("ann", "disks")
    expect disks.lines()[..2]
      == ["#1 polarizer a1-f4 angle 0 except c2", "#2 polarizer c2-d2 angle 90 except c2"]
    expect disks.lines()[16..] == [
      "#17 polarizer c2 angle 0",
      "#18 polarizer c2 angle 0 gear +1",
      "#19 polarizer c2 angle 90",
    ]
    expect traced_numbers("ann", "c2") == "#17 #18 #19"
    expect send("ann", "film d2") == "d2 is always black\n"
    wait(11s)
    expect receive("bob").starts_with("* Challenge 1 is met!")

    send_sigterm()
    start([])
    expect send("cy", "disks") == disks
  })
}

test "installs cut disks away, and a hole is only filled by `set ID panes`" {
  with_server(:first_disks, () => {
    name_ann_and_bob()
    _ = send("ann", "{first_draft}\ninstall")
    wait(12s)
    _ = send("ann", "draft d2 empty")
    expect send("ann", "install") == "You installed d2: no disks\n"
    expect send("ann", "film d2").starts_with("d2 is always white\n")
    expect send("ann", "draft f1 empty\ninstall") == "Drafting f1.\nYou installed f1: no disks\n"
    disks = send("ann", "disks")
    expect not disks.contains("#2 ") and not disks.contains("#8 ")
    expect disks.contains("#1 polarizer a1-f4 angle 0 except f1 c2 d2\n")
    expect disks.contains("#9 polarizer a1-f1 angle 90 gear +1 except f1\n")

    added = send("ann", "draft d2{"\nadd crystal 1 d2".repeat(9)}")
    expect added.count("Draft: You added") == 8
    expect added.ends_with("\nSorry: d2 already has 8 layers. Remove one first.\n")
    expect send("ann", "install") == "You installed d2: #20 #21 #22 #23 #24 #25 #26 #27\n"
    expect send("ann", "set 1 panes a1-f4").starts_with("Sorry: d2 already has 8 layers.")
    expect send("ann", "set 1 angle 15") == "You set #1 polarizer a1-f4 angle 15 except f1 c2 d2\n"
    expect send("ann", "set 1 panes a1-c4") == "You set #1 polarizer a1-c4 angle 15\n"
    expect traced_numbers("ann", "c2") == "#1 #17 #18 #19"
  })
}

test "installs in other panes don't put off a challenge, though they cut its disks" {
  is_bob_busy = each(true, false)
  with_server(:first_disks, () => {
    name_ann_and_bob()
    _ = send("ann", "add polarizer c2 gear +1 before 2")
    for (pane, posted) in [("a1", "1: make c2 show [black] > gray"), ("d2", "2: make d2")] {
      if is_bob_busy {
        expect send("bob", "draft {pane} empty\ninstall").contains("You installed")
      }

      wait(1s)
      expect send("ann", "challenge").contains("Challenge {posted}")
    }
  })
}

test "installing different disks in the challenge's pane starts it over" {
  with_server(:first_disks, () => {
    name_ann_and_bob()
    _ = send("ann", "draft c2\nadd polarizer c2 angle 45 before 2")
    wait(2s)
    expect send("ann", "challenge").contains("[black] > gray")
    _ = send("ann", "install")
    wait(20s)
    expect send("ann", "film c2").starts_with("c2 is always gray\n")
    expect send("ann", "challenge").starts_with("Challenge 1: make c2 show black > gray\n")
  })
}

// ## When the pane has changed

test "the later of two drafts of a pane is kept, and is only installed anyway" {
  with_server(:first_disks, () => {
    name_ann_and_bob()
    _ = send("ann", "draft b3\nadd crystal 4 b3")
    _ = send("bob", "draft b3\nadd crystal 9 b3")
    expect send("ann", "install") == "You installed b3: #17 #18\n"
    expect send("bob", "install") == "* ann installed b3: #17 #18\n{has_changed("b3")}"
    expect send("bob", "disks") == "Draft: #1 polarizer b3 angle 0\n#2 crystal 9 b3 angle 0\n"
    expect send("bob", "install anyway") == "You installed b3: #19 #20\n"
    expect send("bob", "disks").lines()[16..]
      == ["#19 polarizer b3 angle 0", "#20 crystal 9 b3 angle 0"]
  })
}

test "a disk's holes and panes don't count as a change to the stack" {
  with_server(:first_disks, () => {
    name_ann_and_bob()
    _ = send("ann", "draft c2")
    _ = send("bob", "draft d2 empty\ninstall\nset 1 panes a1-c4")
    expect send("ann", "install").ends_with("\nYou installed c2: #17 #18\n")
    expect not send("ann", "disks").contains("#2 ")
  })
}

test "only kinds, thicknesses, angles, gears and order stop an install" {
  changes: List<(Str, Str, Bool)> = [
    ("c2", "draft d2 empty\ninstall\nset 1 panes a1-c4\nset 1 angle 15", true),
    ("c2", "remove 2\nadd crystal 1 c2-d2 angle 90", true),
    ("a1", "set 3 thickness 5", true),
    ("a1", "set 9 gear +1/2", true),
    ("a1", "move 3 before 1", true),
    ("a1", "set 3 panes b1", true),
    ("a1", "move 3 before 2", false),
    ("a1", "draft a1\ninstall", false),
    ("a1", "set 1 angle 15\nset 1 angle 0", false),
  ]
  (pane, lines, is_refused) = each(changes)
  holding = each("", "empty")
  with_server(:first_disks, () => {
    name_ann_and_bob()
    _ = send("ann", "draft {pane} {holding}")
    expect not send("bob", lines).contains("Sorry:")
    _ = receive("ann")
    reply = send("ann", "install")
    expect if is_refused { reply == has_changed(pane) } else { reply.starts_with("You installed") }
  })
}

test "gears are compared as they were given, so 0/2 stops an install until it's 0 again" {
  with_server(:first_disks, () => {
    name_ann_and_bob()
    _ = send("ann", "draft c2")
    expect send("bob", "set 2 gear 0/2") == "You set #2 polarizer c2-d2 angle 90\n"
    _ = receive("ann")
    expect send("ann", "install") == has_changed("c2")

    _ = send("bob", "set 2 gear 0")
    _ = receive("ann")
    expect send("ann", "install") == "You installed c2: #17 #18\n"
  })
}

test "when two installs of a pane race, exactly one succeeds" {
  with_server(:first_disks, () => {
    name_ann_and_bob()
    _ = send("ann", "draft b3\nadd crystal 4 b3")
    _ = send("bob", "draft b3\nadd crystal 9 b3")
    replies = simulate(only: [], () => tasks.map(["ann", "bob"], name => send(name, "install")))
    expect replies.count(reply => reply == "You installed b3: #17 #18\n") == 1
    expect replies.count(reply => reply.ends_with(has_changed("b3"))) == 1
    thickness = if replies[0].starts_with("You ") { 4 } else { 9 }
    expect send("cy", "disks").ends_with("#18 crystal {thickness} b3 angle 0\n")
  })
}

test "an install never replaces a disk that's added at the same moment" {
  with_server(:first_disks, () => {
    name_ann_and_bob()
    _ = send("ann", "draft b3 empty")
    _ = simulate(only: [], () => {
      tasks.all(() => send("ann", "install"), () => send("bob", "add crystal 9 b3"))
    })

    expect send("cy", "disks").ends_with("#17 crystal 9 b3 angle 0\n")
  })
}

// ## The limit, and failures

test "an install counts as one change, and one that's over the limit keeps its draft" {
  with_server(:first_disks, () => {
    name_ann_and_bob()

    // These refusals use up all but one change, and take no time in which to earn more.
    replies = send("ann", "{"remove 99\n".repeat(499)}{"draft a4\ninstall\n".repeat(2)}disks")
    expect replies.count("You installed") == 1
    expect replies.contains("too many changes at once. Wait a moment.\nDraft: #1 ")
  })
}

test "an install that can't be saved keeps its draft" {
  with_server(:first_disks, () => {
    name_ann_and_bob()
    set_disk_fault(:full)
    expect send("ann", "{first_draft}\ninstall").contains("Sorry: That couldn't be saved.")
    set_disk_fault(:ok)
    expect send("ann", "install") == "You installed c2: #17 #18 #19\n"
    expect receive("bob") == "* ann installed c2: #17 #18 #19\n"
  })
}

test "whatever fails, an install is kept whole or not at all" {
  before: List<Text> = ["#1 polarizer a1-b1 angle 0", "#2 crystal 2 b1 angle 0"]
  after: List<Text> = [
    "#1 polarizer a1-b1 angle 0 except b1",
    "#3 polarizer b1 angle 0",
    "#4 crystal 5 b1 angle 0",
  ]
  with_server(:empty, () => {
    _ = send("ann", "add polarizer a1-b1\nadd crystal 2 b1\ndraft b1\nset 2 thickness 5")
    reply = simulate(() => send("ann", "install\ndiscard"))
    if reply.starts_with("Sorry:") { expect not reply.contains("no draft") }
    if reply.contains("may not have") { expect reply.contains("Try `install` again.") }

    kept = disks_after_power_loss()
    expect kept == before or kept == after
    expect is_truthful(reply.cut('\n').0, kept == after)
  })
}
