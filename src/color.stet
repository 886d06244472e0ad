// How the light that leaves a pane looks, and what its color is called.
import ./beams { Beam }
import ./disks { Disk }
import ./light { Power, full_power }
import ./turning { cycle }

pub type Color = black | gray | white | red | orange | yellow | green | cyan | blue | purple | pink

pub type Level = Int where 0 <= it <= 255

// A color as a screen shows it. Names go by this too, so that they match what a player sees.
pub data Shade { red: Level, green: Level, blue: Level }

const black_below = 32
const white_from = 200
const min_saturation_percent = 35

// The first polarizer takes half of the light, so this curve brightens what's left, as an eye does.
fn level(power: Power) -> Level {
  claim if power == 0 { result == 0 }

  lost = (full_power - power) / 1000
  255 - 255 * lost * lost * lost / 1_000_000_000
}

pub fn shade_of(beam: Beam) -> Shade {
  Shade { red: level(beam.red.power), green: level(beam.green.power), blue: level(beam.blue.power) }
}

// Less light is never painted brighter, so no layer even seems to add any.
pub proof fn less_light_looks_no_brighter(dim: Beam, bright: Beam) {
  require dim.is_no_brighter_than(bright)

  claim shade_of(dim).red <= shade_of(bright).red
  claim shade_of(dim).green <= shade_of(bright).green
  claim shade_of(dim).blue <= shade_of(bright).blue

  // One curve gives the level of red
  level_keeps_order(dim.red.power, bright.red.power)
  level_keeps_order(dim.green.power, bright.green.power)  // and green
  level_keeps_order(dim.blue.power, bright.blue.power)    // and blue
}

proof fn level_keeps_order(less: Power, more: Power) {
  require less <= more

  claim level(less) <= level(more)
}

pub fn color_of(beam: Beam) -> Color {
  claim if beam.is_dark() { result == :black }

  shade_of(beam).color()
}

// The stack's color at each beat of a cycle.
pub fn film_of(stack: [Disk]) -> List<Color> {
  claim result.size == 288
  claim every beat in 0..288 { result[beat] == color_of(beams.shine(stack, beat)) }

  List.filled_by(cycle, beat => color_of(beams.shine(stack, beat)))
}

pub fn Shade.color(self) -> Color {
  high = max(@red, max(@green, @blue))
  spread = high - min(@red, min(@green, @blue))
  if high < black_below { return :black }
  if 100 * spread < min_saturation_percent * high {
    return if high >= white_from { :white } else { :gray }
  }

  hue = if high == @red {
    60 * (@green - @blue) / spread
  } else if high == @green {
    120 + 60 * (@blue - @red) / spread
  } else {
    240 + 60 * (@red - @green) / spread
  }

  color_at(hue.floor_mod(360))
}

type Hue = Int where 0 <= it < 360

table color_at(hue: Hue) -> Color {
  15..=47   => :orange
  48..=71   => :yellow
  72..=159  => :green
  160..=194 => :cyan
  195..=254 => :blue
  255..=284 => :purple
  285..=339 => :pink
  else      => :red
}

test "familiar shades have their usual names" {
  (red, green, blue, name) = each(
    (31, 0, 20, "black"),
    (84, 84, 84, "gray"),
    (223, 215, 190, "white"),
    (200, 0, 10, "red"),
    (200, 10, 0, "red"),
    (255, 128, 0, "orange"),
    (200, 200, 0, "yellow"),
    (0, 60, 0, "green"),
    (0, 200, 200, "cyan"),
    (0, 0, 255, "blue"),
    (100, 0, 200, "purple"),
    (255, 105, 180, "pink"),
  )
  expect Shade { red, green, blue }.color().name == name
}
