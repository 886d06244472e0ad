// Looking at the window, once or at each beat.
import server/scenarios { wait, write_bytes }
import ./helpers { receive, send, with_server }

with scenarios

test "a dark layer that turns makes a black pane shine" {
  with_server(:empty, () => {
    _ = send("ann", "add polarizer b2-c2")
    _ = send("ann", "add polarizer c2 gear +1")
    _ = send("ann", "add polarizer b2-c3 angle 90")
    expect send("ann", "look") == """
      Beat 0
           a       b       c       d       e       f
        1  white   white   white   white   white   white
        2  white   black   black   white   white   white
        3  white   white   white   white   white   white
        4  white   white   white   white   white   white
      Challenge 1: make c2 show black > gray

      """

    wait(3s)
    frame = send("ann", "look")
    expect frame.contains("Beat 3\n") and frame.contains("2  white   black   gray    white")
  })
}

test "a trace of a later cycle is the same, and a film needs no waiting" {
  with_server(:empty, () => {
    _ = send("ann", "add polarizer b2 gear +1")
    _ = send("ann", "add polarizer b2 angle 90")
    expect send("ann", "trace b2 at 290")
      == send("ann", "trace b2 at 2").replace("beat 2", "beat 290")
    expect send("ann", "trace b2").starts_with("b2 at beat 0,")
    expect send("ann", "trace b2 at -1").starts_with("Sorry:")
    expect send("ann", "film b2").starts_with("b2 repeats every 12 beats\n")

    wait(2s)
    expect send("ann", "trace b2") == send("ann", "trace b2 at 2")
  })
}

test "a beat that's refused is answered with the range of beats" {
  with_server(:empty, () => {
    expect send("ann", "trace c2 at 72057594037927936").starts_with("c2 at beat 72057594037927936,")
    for beat in ["72057594037927937", "-1", "soon"] {
      expect send("ann", "trace c2 at {beat}")
        == "Sorry: A beat is a whole number, from 0 to 72057594037927936.\n"
    }
  })
}

// ## Watching

test "a watcher is shown each beat until they send a line" {
  with_server(:empty, () => {
    _ = send("ann", "add polarizer b2\nadd polarizer b2 gear +6")
    expect send("ann", "watch b2") == "Watching. Press Enter to stop.\nBeat 0: b2 is white\n"
    wait(2s)
    expect receive("ann") == "Beat 1: b2 is black\nBeat 2: b2 is white\n"

    _ = write_bytes("ann", "\n", 100ms)
    wait(2s)
    expect receive("ann") == ""
  })
}

test "a watcher sees the window repeat, and isn't dropped for saying nothing" {
  with_server(:empty, () => {
    _ = send("ann", "add polarizer a1-f4\nadd crystal 7 b2 gear -1/3\nadd polarizer b2 gear +1/4")
    _ = send("ann", "watch")
    var stream = ""
    for _ in 0..20 {
      wait(30s)
      stream.add(receive("ann"))
    }

    frames = stream.split_text("Beat ").list()[1..]
    expect frames[0].starts_with("1\n") and frames[287].starts_with("0\n")
    expect frames[..288] == frames[288..576]
  })
}

test "a painted frame is drawn over the last one, but not over the news" {
  with_server(:empty, () => {
    _ = send("ann", "add polarizer b2\nadd crystal 12 b2 angle 45\nadd polarizer b2 angle 90")
    painted = send("ann", "color on")
    expect painted.contains("48;2;0;224;0m  green   \u{1b}[0m") and painted.count("\n") == 19
    expect send("ann", "watch") == "Watching. Press Enter to stop.\n{painted}"
    wait(1s)
    expect receive("ann").starts_with("\u{1b}[19F\u{1b}[JBeat 1\n")

    _ = send("bob", "name bob\nremove 3")
    wait(500ms)
    expect receive("ann").starts_with("* bob removed #3 polarizer b2 angle 90\nBeat 2\n")
    expect not send("bob", "look").contains("\u{1b}")
  })
}

test "a watcher who stops reading doesn't hold up the window" {
  with_server(:empty, () => {
    _ = send("ann", "watch")
    wait(280s)
    expect send("bob", "look").starts_with("Beat 280\n")
  })
}
