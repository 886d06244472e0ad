// Angles, and the gears that advance them. Everything is in whole steps and whole beats, so nothing
// drifts however long the window runs.
pub const steps_per_turn = 24
pub const degrees_per_step = 15
pub const max_gear_steps = 6
pub const max_gear_beats = 4
pub const max_beat = 1 << 56

// After this many beats, every gear has made a whole number of turns.
pub const cycle = 288

pub type Angle = Int where 0 <= it < steps_per_turn
pub type Beat = Int where 0 <= it <= max_beat

// A gear turns its disk by `steps` once in every `beats`.
pub type GearSteps = Int where -max_gear_steps <= it <= max_gear_steps
pub type GearBeats = Int where 1 <= it <= max_gear_beats
pub data Gear { steps: GearSteps, beats: GearBeats = 1 }

pub const still = Gear { steps: 0 }

// The angle that's this many steps from 0, in either direction.
pub fn angle_of(steps: Int) -> Angle { steps.floor_mod(steps_per_turn) }

pub fn degrees(angle: Angle) -> Int { angle * degrees_per_step }

// All gears run off one shaft, so `start` is the angle at beat 0, whenever the disk was added.
pub fn Gear.angle_at(self, start: Angle, beat: Beat) -> Angle {
  claim if beat == 0 { result == start }

  angle_of(start + @steps * (beat / @beats))
}

// From one beat to the next, a disk turns by its gear's steps if that's due, and else stays still.
pub proof fn turns_in_whole_steps(gear: Gear, start: Angle, beat: Beat, next: Beat) {
  require next == beat + 1

  spec steps = if next % gear.beats == 0 { gear.steps } else { 0 }
  claim gear.angle_at(start, next) == (gear.angle_at(start, beat) + steps).floor_mod(24) by {
    cases gear.beats  // Each case divides by a constant.
  }
}

pub proof fn angle_repeats(gear: Gear, start: Angle, beat: Beat, later: Beat) {
  require later == beat + cycle

  claim gear.angle_at(start, later) == gear.angle_at(start, beat) by { cases gear.beats }
}

pub fn Gear.name(self) -> Text {
  sign = if @steps > 0 { "+" } else { "" }
  if @beats == 1 { "{sign}{@steps}" } else { "{sign}{@steps}/{@beats}" }
}

// Reads a gear such as "+2" or "-1/3".
pub fn parse_gear(word: Str) -> Gear? {
  (steps, beats) = word.cut('/')
  Gear {
    steps: try GearSteps.of(try steps.to_int()),
    beats: try GearBeats.of(try (beats else "1").to_int()),
  }
}

// Reads a number of degrees, which has to be a whole number of steps.
pub fn parse_angle(word: Str) -> Angle? {
  number = try word.to_int()
  if number % degrees_per_step == 0 { angle_of(number / degrees_per_step) } else { none }
}

expect parse_gear(each("7", "-7", "1/0", "1/5", "1/", "/2", "1.5", "")) is none
expect parse_angle("-45") == 21 and parse_angle("360") == 0 and parse_angle("50") is none

test "a gear's name reads back" (gear: Gear) { expect parse_gear(gear.name()) == gear }

test "a slow gear waits between its steps" {
  gear = Gear { steps: -2, beats: 3 }
  expect List.filled_by(7, beat => degrees(gear.angle_at(1, beat)))
    == [15, 15, 15, 345, 345, 345, 315]
}
