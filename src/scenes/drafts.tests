// Working in a draft, which nobody else sees.
import tasks
import server/scenarios { set_disk_fault, wait }
import ./helpers { name_ann_and_bob, receive, send, with_server }

with scenarios

test "a draft that would meet the challenge is seen by its player alone" {
  with_server(:first_disks, () => {
    name_ann_and_bob()
    expect send("ann", "draft c2") == "Drafting c2.\n"
    expect send("ann", "disks") == "Draft: #1 polarizer c2 angle 0\n#2 polarizer c2 angle 90\n"
    expect send("ann", "add polarizer c2 gear +1 before 2")
      == "Draft: You added #3 polarizer c2 angle 0 gear +1\n"
    traced = send("ann", "trace c2 at 3")
    expect traced.starts_with("Draft: c2 at beat 3,")
    expect traced.ends_with("13% line 90    13% line 90    13% line 90   gray\n")
    film = send("ann", "film c2")
    expect film.starts_with("Draft: c2 repeats")
    expect film.ends_with("\nLeft alone, c2 will meet the challenge.\n")

    wait(20s)
    expect receive("bob") == ""
    expect send("bob", "film c2").starts_with("c2 is always black\n")
    expect send("bob", "challenge").starts_with("Challenge 1:")
    for line in ["look", "watch", "watch d2", "film a1", "trace d2", "challenge", "hint"] {
      replies = tasks.map(["ann", "bob"], name => send(name, line))
      expect replies[0] == replies[1]
    }
  })
}

test "a draft keeps to its pane, and discarding it leaves no trace" {
  with_server(:first_disks, () => {
    name_ann_and_bob()
    first_disks = send("ann", "disks")
    for line in ["install", "install anyway", "discard", "draft", "draft g1", "draft a1-b2"] {
      expect send("ann", line).starts_with("Sorry: ")
    }

    _ = send("ann", "draft c2")
    drafted = send("ann", "disks")
    expect send("ann", "draft d2").starts_with("Sorry: You're already drafting c2.")
    expect send("ann", "remove 9") == "Sorry: There's no disk #9.\n"
    for line in ["add polarizer d2", "set 1 panes c2-d2", "set 1 angle 15 panes d2"] {
      expect send("ann", line) == "Sorry: A disk in this draft can only cover c2.\n"
    }

    expect send("ann", "disks") == drafted
    expect send("ann", "add crystal 1 c2-c2") == "Draft: You added #3 crystal 1 c2 angle 0\n"
    expect send("ann", "set 3 panes d2 panes c2") == "Draft: You set #3 crystal 1 c2 angle 0\n"
    expect send("ann", "move 3 before 1") == "Draft: You moved #3 crystal 1 c2 angle 0\n"
    expect send("ann", "remove 1") == "Draft: You removed #1 polarizer c2 angle 0\n"
    expect send("ann", "set 2 gear +1\n".repeat(1000).trim_end())
      == "Draft: You set #2 polarizer c2 angle 90 gear +1\n".repeat(1000)

    expect send("ann", "discard") == "Draft discarded.\n"
    expect receive("bob") == ""
    expect send("ann", "disks") == first_disks
    expect send("ann", "add polarizer a3") == "You added #17 polarizer a3 angle 0\n"
  })
}

test "a draft with no disks names its pane" {
  with_server(:first_disks, () => {
    name_ann_and_bob()
    _ = send("ann", "draft e3 empty")
    expect send("ann", "disks") == "Draft: e3 has no disks.\n"
    _ = send("bob", "draft c2\nremove 1\nremove 2")
    expect send("bob", "disks") == "Draft: c2 has no disks.\n"
  })
}

test "a draft is drawn in its player's style, and `color` shows them the shared window" {
  with_server(:first_disks, () => {
    shared_frame = send("ann", "look")
    _ = send("ann", "color on\ndraft c2")
    painted = send("ann", "trace c2 at 0")
    expect painted.starts_with("Draft: c2 at beat 0,") and painted.contains("\u{1b}[")

    frame = send("ann", "color off")
    expect frame == shared_frame and not frame.contains("Draft: ")
    plain = send("ann", "trace c2 at 0")
    expect plain.starts_with("Draft: c2 at beat 0,")
    expect (frame + plain).bytes.all(byte => byte is '\n' | ' '..='~')
  })
}

test "a drafter hears the news, which doesn't alter the draft that they watch" {
  with_server(:first_disks, () => {
    name_ann_and_bob()
    _ = send("ann", "draft c2")
    expect send("ann", "watch c2")
      == "Draft: Watching. Press Enter to stop.\nDraft: Beat 0: c2 is black\n"
    _ = send("bob", "remove 2")
    wait(1s)
    expect receive("ann")
      == "* bob removed #2 polarizer c2-d2 angle 90\nDraft: Beat 1: c2 is black\n"
  })
}

test "an empty draft needs no storage, and is lost with its connection" {
  with_server(:first_disks, () => {
    name_ann_and_bob()
    set_disk_fault(:full)
    expect send("ann", "draft c2 empty\nadd crystal 2 c2\ndisks") == """
      Drafting c2.
      Draft: You added #1 crystal 2 c2 angle 0
      Draft: #1 crystal 2 c2 angle 0

      """
    expect send("bob", "remove 1").starts_with("Sorry: That couldn't be saved.")

    _ = send("ann", "quit")
    expect send("ann-again", "name ann\ndiscard").contains("Sorry: You have no draft.")
  })
}
