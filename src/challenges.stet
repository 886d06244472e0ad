// The endless series of challenges. Each comes with a stack of disks that meets it.
import random
import ./attempt { Attempt, Sequence, ends_in_order }
import ./color { Color, film_of }
import ./disks { Disk, Material, max_thickness }
import ./panes { Pane }
import ./turning { Angle, Gear, cycle, still }
import ./window { max_layers }

pub type Number = Int where it >= 1

pub type Challenge {
  pub readonly pane: Pane,
  pub readonly colors: Sequence,
  pub readonly recipe: List<Disk>,
  pub readonly tip: Text?,
}
  claim @recipe.size <= max_layers and meets(@recipe, @colors)
  claim every part in @recipe { part.lies_over(@pane) }

// Whether a stack that's left to turn shows these colors in order.
pub fn meets(stack: [Disk], colors: Sequence) -> Bool {
  claim result == any count in 0..=2 * cycle {
    ends_in_order((film_of(stack) + film_of(stack))[..count], colors, colors.size)
  }

  film = film_of(stack)
  two_cycles = film + film
  var trial = Attempt(colors)
  for at, color in two_cycles {
    invariant trial.wanted == colors and trial.seen == two_cycles[..at]
    invariant every count in 0..=at { not ends_in_order(two_cycles[..count], colors, colors.size) }

    trial.see(color)
    if trial.is_met() { return true }
  }

  false
}

// This is the only way that a challenge is made.
fn checked(pane: Pane, colors: List<Color>, recipe: List<Disk>, tip: Text? = none) -> Challenge? {
  sequence = try Sequence.of(colors)
  fits = recipe.size <= max_layers and recipe.all(part => part.area.covers(pane))
  if not fits or not meets(recipe, sequence) { return none }
  Challenge { pane, colors: sequence, recipe, tip }
}

// A number always gives the same challenge, so only the number has to be saved.
pub fn numbered(number: Number) -> Challenge {
  if number <= lessons.size { return lessons[number - 1] }

  var rng = random.new(number)
  loop {
    if invent(edit rng, pane_for(number), length_for(number)) is some(challenge) {
      return challenge
    }
  }
}

fn disk(pane: Pane, material: Material, start: Angle = 0, gear: Gear = still) -> Disk {
  Disk { material, area: pane.area(), start, gear }
}

// ## The first challenges, which teach the game

const c2 = Pane { column: 2, row: 1 }
const d2 = Pane { column: 3, row: 1 }
const c3 = Pane { column: 2, row: 2 }
const slanted: Angle = 3
const crossed: Angle = 6
const forward = Gear { steps: 1 }

const lessons: List<Challenge> = [
  checked(
    c2,
    [:black, :gray],
    [disk(c2, :polarizer), disk(c2, :polarizer, gear: forward), disk(c2, :polarizer, crossed)],
    "Crossed polarizers are black. Turn a third one between them.",
  ),
  checked(
    d2,
    [:black, :blue],
    [disk(d2, :polarizer), disk(d2, :crystal(6), gear: forward), disk(d2, :polarizer, crossed)],
    "Turn a crystal between crossed polarizers. Its thickness picks the color.",
  ),
  checked(
    c3,
    [:green, :pink],
    [disk(c3, :polarizer), disk(c3, :crystal(12), slanted), disk(c3, :polarizer, gear: forward)],
    "A polarizer that turns after a crystal shows a color and then its opposite.",
  ),
].map(lesson => lesson else panic("a lesson's recipe doesn't meet it"))

// ## The rest, which are invented

// Challenges visit each pane of the middle two rows, and leave the others for players' own designs.
fn pane_for(number: Number) -> Pane {
  at = number % 12 * 7 % 12
  Pane { column: at % 6, row: 1 + at / 6 }
}

type Length = Int where 3 <= it <= 5

fn length_for(number: Number) -> Length {
  if number < 10 { 3 } else if number < 20 { 4 } else { 5 }
}

// A recipe uses no other gears.
pub const gears = [
  still,
  forward,
  Gear { steps: -1 },
  Gear { steps: 2 },
  Gear { steps: 1, beats: 2 },
]

// Builds a stack at random, and asks for the first few hues that it shows.
fn invent(edit rng: random.Rng, pane: Pane, length: Length) -> Challenge? {
  var recipe: List<Disk> = [disk(pane, :polarizer)]
  crystal_count = if length == 5 { 3 } else { 2 }
  for _ in 0..crystal_count {
    recipe.push(random_disk(edit rng, pane, :crystal(rng.between(1, max_thickness))))
  }

  recipe.push(random_disk(edit rng, pane, :polarizer))

  var hues = List<Color>()
  for color in film_of(recipe) {
    if color is not :black | :gray | :white { hues.push_unique(color) }
  }

  if hues.size < length { return none }
  hues.truncate(length)
  checked(pane, hues, recipe)
}

fn random_disk(edit rng: random.Rng, pane: Pane, material: Material) -> Disk {
  disk(pane, material, rng.below(turning.steps_per_turn / 2), gears[rng.below(gears.size)])
}
