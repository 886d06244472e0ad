// Meeting a challenge, and moving on to the next.
import server/scenarios { power_loss, set_disk_fault, start, wait, write_bytes, write_bytes_until }
import ../challenges
import ./helpers { first_answer, receive, send, with_server }

with scenarios

test "a newcomer who follows the help meets the first challenge" {
  with_server(:first_disks, () => {
    greeting = receive("ann")
    expect greeting.starts_with("The Turning Filter Window\n")
    expect greeting.contains("1  orange  purple  blue    green   yellow  pink\n")
    expect greeting.contains("2  white   white   black   black   white   white\n")

    help = send("ann", "help")
    for word in ["draft", "install", "discard", "hole", "restore"] { expect help.contains(word) }
    (_, suggestion) = help.trim_end().cut_text("try: ")
    _ = send("ann", suggestion else panic("the help suggests nothing"))
    wait(15s)
    expect receive("ann").starts_with("* Challenge 1 is met!")

    goodbye = write_bytes("ann", "quit\nremove 1\n", 1s)
    expect goodbye.bytes() == "Goodbye.\n" and goodbye.is_closed()
  })
}

test "the example in README.md runs as shown, whenever it's typed" {
  delay = 1s * each(0..12)
  with_server(:first_disks, () => {
    wait(delay)
    expect send("ann", "add polarizer c2 gear +1 before 2\ntrace c2 at 3") == """
      You added #17 polarizer c2 angle 0 gear +1
      c2 at beat 3, from the sun to your eye
                                red            green          blue          looks
      sunlight                 100% mixed     100% mixed     100% mixed     white
      #1 polarizer at 0         50% line 0     50% line 0     50% line 0    white
      #17 polarizer at 45       25% line 45    25% line 45    25% line 45   gray
      #2 polarizer at 90        13% line 90    13% line 90    13% line 90   gray

      """

    wait(8s)
    expect receive("ann")
      == "* Challenge 1 is met! c2 showed black > gray\n* Challenge 2: make d2 show black > blue\n"

    _ = send("ann", "add crystal 6 d2 gear +1 before 2")
    wait(8s)
    expect receive("ann").starts_with("* Challenge 2 is met!")
  })
}

test "everyone hears when a challenge is met, and it stays met after a power failure" {
  with_server(:empty, () => {
    expect send("bob", "challenge").starts_with("Challenge 1: make c2 show black > gray\n")
    expect send("bob", "hint").ends_with(
      "  polarizer c2 angle 0 gear ?\n  polarizer c2 angle 90\n"
        + "To build it in private, try `draft c2 empty`.\n"
    )
    _ = send("ann", first_answer)
    expect send("ann", "film c2").ends_with("Left alone, c2 will meet the challenge.\n")
    wait(1s)
    expect send("bob", "challenge").contains("show [black] > gray\n")

    expect send("cy", "watch c2").ends_with("c2 is black ([black] > gray)\n")

    wait(1m)
    expect receive("bob") == """
      * Challenge 1 is met! c2 showed black > gray
      * Challenge 2: make d2 show black > blue

      """

    power_loss()
    start([])
    expect send("di", "challenge").contains("Challenge 2:")
  })
}

test "colors that are set by hand, or shown in another pane, don't meet a challenge" {
  with_server(:empty, () => {
    _ = send("ann", "{first_answer}\nset 2 gear 0 angle 0")
    _ = send("ann", first_answer.replace("c2", "b2"))
    wait(2s)
    expect send("ann", "challenge").contains("[black] > gray")
    _ = send("ann", "set 2 angle 45")
    wait(1m)
    expect send("ann", "film c2") == "c2 is always gray\nLeft alone, c2 won't meet the challenge.\n"
    expect send("ann", "challenge").starts_with("Challenge 1: make c2 show black > gray\n")
  })
}

test "the hint and the forecast move on with the challenge" {
  with_server(:empty, () => {
    _ = send("ann", first_answer)
    wait(5s)
    expect send("bob", "hint").contains("  crystal 6 d2 angle 0 gear ?\n")
    expect send("bob", "hint").ends_with("try `draft d2 empty`.\n")
    expect send("bob", "film d2").ends_with("Left alone, d2 won't meet the challenge.\n")
    for pane in ["c2", "d3"] { expect not send("bob", "film {pane}").contains("Left alone") }
  })
}

test "players who build each recipe meet one challenge after another" {
  with_server(:empty, () => {
    var next_id = 1
    for number in 1..=6 {
      recipe = challenges.numbered(number).recipe
      _ = send("ann", recipe.map(disk => "add {disk.describe()}").join("\n"))
      wait(50s)
      expect receive("ann").contains("* Challenge {number} is met!")

      _ = send("ann", List.filled_by(recipe.size, at => "remove {next_id + at}").join("\n"))
      next_id += recipe.size
    }
  })
}

// ## Failures

test "a challenge that's met while the storage is full is announced once it's saved" {
  with_server(:empty, () => {
    _ = send("ann", first_answer)
    set_disk_fault(:full)
    wait(20s)
    expect receive("ann") == ""

    set_disk_fault(:ok)
    wait(20s)
    expect receive("ann").count("is met!") == 1
  })
}

test "whatever fails, a challenge that's met counts just once" {
  with_server(:empty, () => {
    _ = send("ann", first_answer)
    simulate(() => wait(3s))
    wait(30s)
    expect send("bob", "challenge").contains("Challenge 2:")
  })
}

test "whatever fails, a challenge that was announced as met stays met" {
  with_server(:empty, () => {
    _ = send("ann", first_answer)
    news = simulate(() => {
      write_bytes_until("ann", "", 3s, reply => reply.bytes().contains("is met!")).bytes()
    })

    // The window can't meet it again before the first beat.
    power_loss()
    start([])
    posted = send("bob", "challenge")
    expect posted.starts_with("Challenge 1:") or posted.starts_with("Challenge 2:")
    if news.contains("is met!") { expect posted.starts_with("Challenge 2:") }
  })
}
