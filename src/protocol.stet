// Reads the lines that players type.
import ./disks { Disk, Material, Setting, Thickness, max_thickness }
import ./draft { Start }
import ./paint { Style }
import ./panes { Area, Pane }
import ./player { Name, max_name_size }
import ./turning { Angle, Beat, Gear, degrees_per_step, max_beat, max_gear_beats, max_gear_steps }
import ./window { Place }

pub type Command =
  | nothing
  | look
  | watch(Pane?)
  | disks
  | trace(Pane, Beat?)
  | film(Pane)
  | challenge
  | hint
  | add(Disk, Place)
  | set(id: Int, settings: List<Setting>)
  | move(id: Int, place: Place)
  | remove(id: Int)
  | restore
  | draft(Pane, Start)
  | install(anyway: Bool)
  | discard
  | name(Name)
  | color(Style)
  | help
  | quit

// A line that isn't a command, and what to tell the player. The advice never quotes the line.
pub data BadLine { advice: Text }

fn refuse(advice: Str) -> never { fail BadLine { advice } }

pub fn parse(line: Str) -> Command {
  lowered = line.lower_ascii()
  words = lowered.words().list()
  match words {
    [] => :nothing
    ["look"] => :look
    ["watch"] => :watch(none)
    ["watch", pane] => :watch(parse_pane(pane))
    ["disks"] => :disks
    ["trace", pane] => :trace(parse_pane(pane), none)
    ["trace", pane, "at", beat] => :trace(parse_pane(pane), parse_beat(beat))
    ["trace", ..] => refuse("Try `trace c2` or `trace c2 at 5`.")
    ["film", pane] => :film(parse_pane(pane))
    ["film", ..] => refuse("Try `film c2`.")
    ["challenge"] => :challenge
    ["hint"] => :hint
    ["add", "polarizer", area, ..] => parse_add(:polarizer, area, words[3..])
    ["add", "crystal", thickness, area, ..] =>
      parse_add(:crystal(parse_thickness(thickness)), area, words[4..])
    ["add", ..] => refuse("Try `add polarizer c2` or `add crystal 6 c2 angle 45`.")
    ["set", id, _, ..] => :set(parse_id(id), parse_settings(words[2..]))
    ["set", ..] => refuse("Try `set 3 gear +1`.")
    ["move", id, "before", other] => :move(parse_id(id), :before(parse_id(other)))
    ["move", id, "after", other] => :move(parse_id(id), :after(parse_id(other)))
    ["move", ..] => refuse("Try `move 3 before 2` or `move 3 after 1`.")
    ["remove", id] => :remove(parse_id(id))
    ["remove", ..] => refuse("Try `remove 3`.")
    ["restore"] => :restore
    ["restore", ..] => refuse("Try just `restore`, which puts back the disk that you last removed.")
    ["draft", pane] => :draft(parse_pane(pane), :copies)
    ["draft", pane, "empty"] => :draft(parse_pane(pane), :empty)
    ["draft", ..] => refuse("Try `draft c2` or `draft c2 empty`.")
    ["install"] => :install(anyway: false)
    ["install", "anyway"] => :install(anyway: true)
    ["install", ..] => refuse("Try `install` or `install anyway`.")
    ["discard"] => :discard
    ["name", word] if Name.of(word) is some(name) => :name(name)
    ["name", ..] => refuse("A name is up to {max_name_size} letters and digits, as in `name ann`.")
    ["color", "on"] => :color(:painted)
    ["color", "off"] => :color(:plain)
    ["color", ..] => refuse("Try `color on` or `color off`.")
    ["help" | "?", ..] => :help
    ["quit"] => :quit
    else => refuse("I don't know that command. `help` lists them.")
  }
}

fn parse_add(material: Material, area: Str, settings: [Str]) -> Command {
  var disk = Disk { material, area: parse_area(area) }, place = Place.last
  for pair in settings.chunks(2) {
    match pair {
      ["angle", value] => disk.start = parse_angle(value)
      ["gear", value] => disk.gear = parse_gear(value)
      ["before", id] => place = :before(parse_id(id))
      ["after", id] => place = :after(parse_id(id))
      else => refuse("A new disk can have `angle 45`, `gear +1`, and `before 2` or `after 1`.")
    }
  }

  :add(disk, place)
}

fn parse_settings(words: [Str]) -> List<Setting> {
  var settings = List<Setting>()
  for pair in words.chunks(2) {
    settings.push(match pair {
      ["angle", value] => :angle(parse_angle(value))
      ["gear", value] => :gear(parse_gear(value))
      ["thickness", value] => :thickness(parse_thickness(value))
      ["panes", value] => :panes(parse_area(value))
      else => refuse("You can set `angle 45`, `gear +1`, `thickness 6` and `panes b2-c3`.")
    })
  }

  settings
}

fn parse_id(word: Str) -> Int {
  word.trim_prefix("#").to_int() else refuse("Call a disk by its number, which `disks` shows.")
}

fn parse_beat(word: Str) -> Beat {
  if word.to_int() is some(number) and Beat.of(number) is some(beat) { return beat }
  refuse("A beat is a whole number, from 0 to {max_beat}.")
}

fn parse_pane(word: Str) -> Pane {
  panes.parse_pane(word) else refuse("Name a pane from a1 to f4.")
}

fn parse_area(word: Str) -> Area {
  panes.parse_area(word) else refuse("Name a pane from a1 to f4, or a block such as b2-c3.")
}

fn parse_thickness(word: Str) -> Thickness {
  if word.to_int() is some(number) and Thickness.of(number) is some(thickness) { return thickness }
  refuse("A crystal's thickness is from 1 to {max_thickness}, as in `add crystal 6 c2`.")
}

fn parse_angle(word: Str) -> Angle {
  if turning.parse_angle(word) is some(angle) { return angle }

  largest = Int.max_value() / degrees_per_step * degrees_per_step
  range = if is_too_large(word) { ", from -{largest} to {largest}" } else { "" }
  refuse("An angle is a multiple of {degrees_per_step} degrees{range}.")
}

// Whether this is a whole number that doesn't fit in an Int.
fn is_too_large(word: Str) -> Bool {
  digits = word.strip_prefix("-") else word.trim_prefix("+")
  word.to_int() is none and not digits.is_empty() and digits.bytes.all(byte => byte.is_digit())
}

fn parse_gear(word: Str) -> Gear {
  turning.parse_gear(word) else refuse(
    "A gear is up to {max_gear_steps} steps either way, once in 1 to {max_gear_beats} beats, "
      + "such as +2 or -1/3."
  )
}
