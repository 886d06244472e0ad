// What polarizers and crystals do to light of one color.
//
// A ray is a Stokes vector in whole numbers. It's measured along the axis of the last disk that it
// passed, so only the angle between two disks matters, and crossed polarizers cancel exactly.
import ./turning { Angle, angle_of, steps_per_turn }

// The power of each color as it reaches the window.
pub const full_power = 1_000_000

pub type Power = Int where 0 <= it <= full_power
type Lean = Int where -full_power <= it <= full_power

// Each Lean says how much more of the ray vibrates in one way than in the opposite way.
pub type Ray {
  pub readonly power: Power,
  axis: Angle,
  along: Lean,     // along the axis, rather than across it
  diagonal: Lean,  // at 45 degrees to the axis, rather than at 135
  circling: Lean,  // in a circle one way round, rather than the other
}
  // No more than all of a ray is polarized. This is why a polarizer can't brighten it.
  claim @along * @along + @diagonal * @diagonal + @circling * @circling <= @power * @power

// Sunlight vibrates in every direction alike.
pub const sunlight = Ray { power: full_power, axis: 0, along: 0, diagonal: 0, circling: 0 }

pub fn Ray.through_polarizer(self, axis: Angle) -> Ray {
  claim result.power <= @power

  power = (@power + @measured_along(axis).along) / 2
  Ray { power, axis, along: power, diagonal: 0, circling: 0 }
}

// A crystal holds back the vibration across its axis by `delay`, which is a part of one wave.
pub fn Ray.through_crystal(self, axis: Angle, delay: Angle) -> Ray {
  claim result.power == @power

  ray = @measured_along(axis)
  (diagonal, circling) = rotate(ray.diagonal, ray.circling, delay)
  Ray { ..ray, diagonal, circling }
}

// Whether two axes are at right angles.
pub spec fn are_crossed(one: Angle, other: Angle) -> Bool {
  ((one - other) * 15).floor_mod(180) == 90
}

pub proof fn crossed_polarizers_pass_nothing(ray: Ray, first: Angle, second: Angle) {
  require are_crossed(first, second)

  claim ray.through_polarizer(first).through_polarizer(second).power == 0
}

// An axis that turns halfway round is the same axis, so the leans turn twice as fast as it does.
fn Ray.measured_along(self, axis: Angle) -> Ray {
  claim result.power == @power

  (along, diagonal) = rotate(@along, @diagonal, angle_of(2 * (axis - @axis)))
  Ray { ..self, axis, along, diagonal }
}

// ## Describing a ray

// The figure that a ray's vibration draws. A line and an oval have a slant, from 0 to 179 degrees.
pub type Vibration = dark | mixed | line(Int) | oval(Int) | circle

// This is approximate, and only for players to read.
pub fn Ray.vibration(self) -> Vibration {
  if @power < full_power / 10_000 { return :dark }
  if @along == 0 and @diagonal == 0 and @circling == 0 { return :mixed }

  roundness_percent = 100 * @circling.abs() / @power
  if roundness_percent >= 98 { return :circle }

  from_axis = (F64(@diagonal).atan2(F64(@along)).to_degrees() / 2.0).round()
  offset = from_axis.to_int(-90, 90) else panic("atan2 is within half a turn")
  slant = (turning.degrees(@axis) + offset).floor_mod(180)
  if roundness_percent < 5 { :line(slant) } else { :oval(slant) }
}

// ## Rotating in whole numbers

const unit = 1_000_000

type Ratio = Int where -unit <= it <= unit

// These are rounded toward 0, as the results of `rotate` are, so that rounding never adds light.
const cosines: [Ratio; steps_per_turn] = [
  1_000_000, 965_925, 866_025, 707_106, 500_000, 258_819,
  0, -258_819, -500_000, -707_106, -866_025, -965_925,
  -1_000_000, -965_925, -866_025, -707_106, -500_000, -258_819,
  0, 258_819, 500_000, 707_106, 866_025, 965_925,
]

fn cosine_and_sine(angle: Angle) -> (Ratio, Ratio) {
  claim result.0 * result.0 + result.1 * result.1 <= unit * unit

  (cosines[angle], cosines[angle_of(angle - steps_per_turn / 4)])
}

// Returns the point (x, y), as measured along axes that have turned by `angle`.
fn rotate(x: Lean, y: Lean, angle: Angle) -> (Int, Int) {
  claim result.0 * result.0 + result.1 * result.1 <= x * x + y * y

  (cosine, sine) = cosine_and_sine(angle)
  new_x = cosine * x + sine * y
  new_y = cosine * y - sine * x

  // Rotating scales a length by that of (cosine, sine), and dividing only rounds it toward 0.
  prove new_x * new_x + new_y * new_y == (cosine * cosine + sine * sine) * (x * x + y * y)
  proof nearer_zero_has_smaller_square(new_x / unit * unit, new_x)
  proof nearer_zero_has_smaller_square(new_y / unit * unit, new_y)
  (new_x / unit, new_y / unit)
}

proof fn nearer_zero_has_smaller_square(near: Int, far: Int) {
  require 0 <= near <= far or far <= near <= 0

  claim near * near <= far * far
}
