import math { tau }
import ./disks { Material }
import ./light { full_power }
import ./panes { Area, Pane }

// ## A plain model
// This is the textbook's Jones calculus in floats. It follows the wave's field, where the real code
// follows powers, and it shares none of that code.

data Complex { re: F64, im: F64 = 0.0 }

fn mix(a: F64, x: Complex, b: F64, y: Complex) -> Complex {
  Complex { re: a * x.re + b * y.re, im: a * x.im + b * y.im }
}

fn Complex.turned(self, by: F64) -> Complex {
  Complex { re: @re * by.cos() - @im * by.sin(), im: @re * by.sin() + @im * by.cos() }
}

fn Complex.power(self) -> F64 { @re * @re + @im * @im }

fn model_wave(stack: [Disk], beat: Int, nanometers: F64, field: (F64, F64)) -> F64 {
  var x = Complex { re: field.0 }, y = Complex { re: field.1 }
  for disk in stack {
    angle = F64(15 * (disk.start + disk.gear.steps * (beat / disk.gear.beats))).to_radians()
    along = mix(angle.cos(), x, angle.sin(), y)
    across = match disk.material {
      :polarizer => Complex { re: 0.0 }
      :crystal(thickness) =>
        mix(-angle.sin(), x, angle.cos(), y).turned(tau * 112.5 * F64(thickness) / nanometers)
    }

    x = mix(angle.cos(), along, -angle.sin(), across)
    y = mix(angle.sin(), along, angle.cos(), across)
  }

  x.power() + y.power()
}

// Daylight is half one wave and half another at right angles to it.
fn model_power(stack: [Disk], beat: Int, nanometers: F64) -> F64 {
  (
    model_wave(stack, beat, nanometers, (1.0, 0.0))
      + model_wave(stack, beat, nanometers, (0.0, 1.0))
  ) / 2.0
}

// ## Tests

const corner = Pane { column: 0, row: 0 }

fn disk(material: Material, degrees: Int) -> Disk {
  Disk { material, area: Area { first: corner, last: corner }, start: degrees / 15 }
}

fn powers(stack: [Disk]) -> [Int; 3] {
  beam = shine(stack, 0)
  [beam.red.power, beam.green.power, beam.blue.power]
}

test "a full stack agrees with the textbook" (stack: [Disk; 8], beat: u16) {
  for at, beam in follow(stack, beat) {
    for (ray, nanometers) in [(beam.red, 675.0), (beam.green, 540.0), (beam.blue, 450.0)] {
      expected = model_power(stack[..at], beat, nanometers)
      expect (F64(ray.power) / F64(full_power) - expected).abs() < 0.0001
    }
  }
}

test "a third polarizer lets light through a crossed pair, but only from between them" {
  (first, slanted, last) = (disk(:polarizer, 0), disk(:polarizer, 45), disk(:polarizer, 90))
  expect powers([first]) == [500_000; 3]
  expect powers([first, last]) == [0; 3]
  expect powers([first, slanted, last]) == [125_000; 3]
  expect powers([slanted, first, last]) == [0; 3]
  expect powers([first, last, slanted]) == [0; 3]
}

test "a crystal shows its color only between polarizers" {
  crystal = disk(:crystal(12), 45)
  expect powers([crystal]) == [full_power; 3]
  expect powers([disk(:polarizer, 0), crystal, disk(:polarizer, 90)]) == [0, 500_000, 0]
  expect powers([disk(:polarizer, 0), crystal, disk(:polarizer, 0)]) == [500_000, 0, 500_000]
}
