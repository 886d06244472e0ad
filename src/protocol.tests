test "the words that describe a disk add it again" (disk: Disk) {
  :add(added, :last) = parse("add {disk.describe()}") else panic("that isn't an add")
  gear = if disk.gear.steps == 0 { turning.still } else { disk.gear }
  expect added == Disk { ..disk, gear }
}

test "a bad change is refused" {
  line = each(
    "add",
    "add polarizer",
    "add polarizer g1",
    "add crystal c2",
    "add crystal 0 c2",
    "add crystal 13 c2",
    "add polarizer c2 angle",
    "add polarizer c2 angle 10",
    "add polarizer c2 angle 99999999999999999990",
    "add polarizer c2 gear 7",
    "add polarizer c2 spin 1",
    "add polarizer c2 before",
    "set 1",
    "set 1 angle",
    "set one angle 45",
    "set 1 thickness 13",
    "move 1 beside 2",
    "remove",
    "restore 3",
    "draft",
    "draft g1",
    "draft a1-b2",
    "draft c2 full",
    "install c2",
    "install anyway now",
  )
  expect parse(line) fails BadLine { .. }
}

test "no line makes the parser panic" (line: Text) {
  _ = parse(line) catch _ { return }
}

test "only an angle that's too large is told the range" {
  rule = "An angle is a multiple of 15 degrees"
  expect parse("set 1 angle {each("10", "1.5", "-", "steep")}") fails e and e.advice == "{rule}."
  expect parse("set 1 angle {each("", "+", "-")}9223372036854775815") fails too_large
    and too_large.advice == "{rule}, from -9223372036854775800 to 9223372036854775800."
  expect parse("set 1 angle {each("", "-")}9223372036854775800") is :set(_, _)
}

// Whether a player who read this advice would take the number to be allowed.
fn seems_allowed(number: i128, advice: Str) -> Bool {
  words = advice.words().map(word => word.trim_chars(ascii_set(",.")))
  for at in 1..words.size {
    stated = words[at].to_int() else continue
    is_ruled_out = match words[at - 1] {
      "from" => number < stated
      "to" => number > stated
      "of" => number % stated != 0
      else => false
    }

    if is_ruled_out { return false }
  }

  true
}

test "a number is only refused with a rule that it breaks" {
  line = each("trace c2 at N", "add crystal N c2", "add polarizer c2 angle N", "set 1 angle N")
  for bits in 0..=100 {
    for offset in -15..=15 {
      for sign in [1, -1] {
        number = sign * (i128(1) << bits) + offset
        _ = parse(line.replace("N", "{number}")) catch e {
          expect not seems_allowed(number, e.advice)
        }
      }
    }
  }
}
