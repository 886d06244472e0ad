// What keeps a connection open, and what closes it.
import server/scenarios { close, wait, write_bytes }
import ./helpers { before_any_server, start_server, listed_numbers, receive, send, with_server }

with scenarios

test "players share one window, and a mistake doesn't close the connection" {
  with_server(:empty, () => {
    expect send("ann", "dance") == "Sorry: I don't know that command. `help` lists them.\n"
    expect send("ann", "ADD polarizer B2-c3\r") == "You added #1 polarizer b2-c3 angle 0\n"
    _ = send("bob", "add crystal 6 c2 gear -1/2 angle -45")
    expect send("cy", "disks")
      == "#1 polarizer b2-c3 angle 0\n#2 crystal 6 c2 angle 315 gear -1/2\n"
  })
}

test "a player may fall silent at any point, even in the middle of a line" {
  typed = "\r\nname ann\r"
  pause_at = each(0..=typed.size)
  pause = each(6m, 24h)
  with_server(:empty, () => {
    _ = write_bytes("ann", typed[..pause_at], 1s)
    wait(pause)
    expect send("ann", typed[pause_at..]) == "You are ann.\n"
  })
}

// `with_server` would use up some guests' numbers, as it connects to see if the server is
// listening.
test "a guest's last line is ignored if it has no newline" {
  before_any_server([], () => {
    start_server(:first_disks)
    _ = receive("ann")
    _ = send("bob", "remove 3")
    expect receive("ann") == "* guest2 removed #3 crystal 4 a1 angle 45\n"

    _ = write_bytes("bob", "remove 4", 1s)
    close("bob")
    wait(1s)
    expect receive("ann") == ""
    expect listed_numbers("ann").starts_with("1 2 4 ")
  })
}

test "a line may have 256 bytes, and a longer one closes the connection" {
  with_server(:first_disks, () => {
    expect send("ann", "remove 3".pad_end(256)) == "You removed #3 crystal 4 a1 angle 45\n"
    goodbye = write_bytes("ann", "{"remove 4".pad_end(257)}\n", 1s)
    expect goodbye.bytes() == "Sorry: That line is too long. Goodbye.\n" and goodbye.is_closed()
    expect listed_numbers("bob").starts_with("1 2 4 ")
  })
}

test "a web page can't make a visitor's browser change the window" {
  with_server(:empty, () => {
    for path in ["/", "/".repeat(5000)] {
      request = "POST {path} HTTP/1.1\r\nHost: x\r\n\r\nadd polarizer b2\n"
      expect write_bytes("browser-{path.size}", request, 10s).is_closed()
    }

    expect not send("ann", "disks").contains("b2")
  })
}
