// Follows red, green and blue light through a stack of disks.
import ./disks { Disk }
import ./light { Ray, are_crossed, sunlight }
import ./turning { Angle, Beat, angle_of, cycle }

// How many steps of a wave each unit of a crystal's thickness holds a color back by. Shorter waves
// lose more. These are right for waves of 675, 540 and 450 nm, and a delay of 112.5 nm.
const red_delay = 4
const green_delay = 5
const blue_delay = 6

pub data Beam { red: Ray, green: Ray, blue: Ray }

pub const daylight = Beam { red: sunlight, green: sunlight, blue: sunlight }

pub spec fn Beam.is_no_brighter_than(self, other: Beam) -> Bool {
  @red.power <= other.red.power
    and @green.power <= other.green.power
    and @blue.power <= other.blue.power
}

pub spec fn Beam.is_dark(self) -> Bool {
  @red.power == 0 and @green.power == 0 and @blue.power == 0
}

fn Beam.through(self, disk: Disk, angle: Angle) -> Beam {
  claim result.is_no_brighter_than(self)

  match disk.material {
    :polarizer => Beam {
      red: @red.through_polarizer(angle),
      green: @green.through_polarizer(angle),
      blue: @blue.through_polarizer(angle),
    }
    :crystal(thickness) => Beam {
      red: @red.through_crystal(angle, angle_of(thickness * red_delay)),
      green: @green.through_crystal(angle, angle_of(thickness * green_delay)),
      blue: @blue.through_crystal(angle, angle_of(thickness * blue_delay)),
    }
  }
}

// Returns the light that enters the stack, and then the light that leaves each of its disks.
pub fn follow(stack: [Disk], beat: Beat) -> List<Beam> {
  claim is_path(result, stack, beat) and result.size == stack.size + 1

  // No layer ever adds light, in any of the three colors.
  claim every at in 0..stack.size { result[at + 1].is_no_brighter_than(result[at]) }

  // Nor does a crystal take any away.
  claim every at in 0..stack.size {
    if stack[at].material is :crystal(_) { result[at].is_no_brighter_than(result[at + 1]) }
  }

  var path: List<Beam> = [daylight]
  for at, disk in stack { path.push(path[at].through(disk, disk.angle_at(beat))) }

  path
}

spec fn is_path(path: [Beam], stack: [Disk], beat: Beat) -> Bool {
  1 <= path.size <= stack.size + 1 and path[0] == daylight and every at in 0..path.size - 1 {
    path[at + 1] == path[at].through(stack[at], stack[at].angle_at(beat))
  }
}

// Returns the light that comes out of the stack.
pub fn shine(stack: [Disk], beat: Beat) -> Beam { follow(stack, beat)[stack.size] }

// Whether the disk at this place and the next one are polarizers at right angles.
pub spec fn has_crossed_pair(stack: [Disk], at: Int, beat: Beat) -> Bool {
  0 <= at < stack.size - 1
    and stack[at].material == :polarizer
    and stack[at + 1].material == :polarizer
    and are_crossed(stack[at].angle_at(beat), stack[at + 1].angle_at(beat))
}

pub proof fn crossed_polarizers_are_dark(stack: [Disk], at: Size, beat: Beat) {
  require has_crossed_pair(stack, at, beat)

  claim shine(stack, beat).is_dark()

  spec path = follow(stack, beat)
  spec first = stack[at].angle_at(beat)
  spec second = stack[at + 1].angle_at(beat)

  // The pair stops each color, and no later layer can bring one back.
  light.crossed_polarizers_pass_nothing(path[at].red, first, second)
  light.crossed_polarizers_pass_nothing(path[at].green, first, second)  // and green
  light.crossed_polarizers_pass_nothing(path[at].blue, first, second)   // and blue
  prove every later in at + 2..path.size { path[later].is_dark() }
}

pub proof fn light_repeats(stack: [Disk], beat: Beat, later: Beat) {
  require later == beat + cycle

  claim follow(stack, later) == follow(stack, beat)

  prove every at in 0..stack.size { stack[at].angle_at(later) == stack[at].angle_at(beat) } by {
    turning.angle_repeats(stack[at].gear, stack[at].start, beat, later)
  }

  spec path = follow(stack, beat)
  spec later_path = follow(stack, later)
  prove every at in 0..=stack.size { later_path[at] == path[at] }
}
