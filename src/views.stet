// Draws the window as text. Each view is whole lines.
import ./beams { Beam }
import ./challenges { Challenge }
import ./color { Color, color_of, film_of }
import ./disks { Disk }
import ./draft { Draft }
import ./light { Ray, full_power }
import ./paint { Style, centered }
import ./panes { Pane }
import ./round { Round }
import ./turning { Beat, cycle, degrees }
import ./window { Window }

const cell_width = 8
const tile_width = 10
const tile_gap = "  "
const film_width = 6
const min_label_width = 25
const ray_width = 15

// Every pane's color at one beat, and how the challenge stands.
pub fn frame(window: Window, beat: Beat, round: Round, style: Style) -> Text {
  letters = List.filled_by(panes.columns, column => panes.column_name(column))
  var text = "Beat {beat}\n"
  text.add(match style {
    :plain => row_line("", letters.map(letter => letter.pad_end(cell_width)))
    :painted => row_line("", letters.map(letter => "{centered(letter, tile_width)}{tile_gap}"))
  })

  for row in 0..panes.rows {
    lights = List.filled_by(panes.columns, column => window.light_at(Pane { column, row }, beat))
    text.add(match style {
      :plain => row_line("{row + 1}", lights.map(beam => paint.label(beam, style, cell_width)))
      :painted => tile_row("{row + 1}", lights)
    })
  }

  "{text}{round.summary()}\n"
}

// Each pane is three lines high, with its color's name in the middle.
fn tile_row(label: Str, lights: [Beam]) -> Text {
  edge = row_line("", lights.map(beam => tile_line(beam, "")))
  middle = row_line(label, lights.map(beam => tile_line(beam, color_of(beam).name)))
  "{edge}{middle}{edge}\n"
}

fn tile_line(beam: Beam, text: Str) -> Text {
  "{paint.on_shade(beam, centered(text, tile_width))}{tile_gap}"
}

fn row_line(label: Str, cells: [Text]) -> Text {
  line = "{label.pad_start(3)}  {cells.join("")}"
  "{line.trim_end()}\n"
}

pub fn disk_list(window: Window) -> Text {
  if window.layers.is_empty() { return "The window has no disks.\n" }
  window.layers.map(layer => "{layer.describe()}\n").join("")
}

// ## One pane

// One line for each beat that a player watches a pane.
pub fn glance(window: Window, pane: Pane, beat: Beat, style: Style) -> Text {
  "{color_at(window, pane, beat, style)}\n"
}

// The same, with the challenge's progress if this is its pane.
pub fn judged_glance(window: Window, pane: Pane, beat: Beat, round: Round, style: Style) -> Text {
  progress = if pane == round.challenge.pane { " ({round.progress()})" } else { "" }
  "{color_at(window, pane, beat, style)}{progress}\n"
}

fn color_at(window: Window, pane: Pane, beat: Beat, style: Style) -> Text {
  "Beat {beat}: {pane.name()} is {paint.label(window.light_at(pane, beat), style)}"
}

// The light after each of a pane's layers.
pub fn light_trace(window: Window, pane: Pane, beat: Beat, style: Style) -> Text {
  var labels: List<Text> = ["sunlight"], width: Int = min_label_width
  for layer in window.stack(pane) {
    label = "#{layer.id} {layer.disk.material.label()} at {degrees(layer.disk.angle_at(beat))} "
    width = max(width, label.size)
    labels.push(label)
  }

  var text = "{pane.name()} at beat {beat}, from the sun to your eye\n"
  text.add(trace_line(" ".repeat(width), [" red", " green", " blue"], "looks"))
  for at, beam in beams.follow(window.disks_at(pane), beat) {
    text.add(beam_line(labels[at].pad_end(width), beam, style))
  }

  text
}

fn beam_line(label: Str, beam: Beam, style: Style) -> Text {
  trace_line(label, [beam.red, beam.green, beam.blue].map(describe_ray), paint.label(beam, style))
}

fn trace_line(label: Str, rays: [Text], look: Str) -> Text {
  "{label}{rays.map(ray => ray.pad_end(ray_width)).join("")}{look}\n"
}

fn describe_ray(ray: Ray) -> Text {
  percent = "{(100 * ray.power + full_power / 2) / full_power}%"
  vibration = match ray.vibration() {
    :dark => ""
    :mixed => "mixed"
    :line(slant) => "line {slant}"
    :oval(slant) => "oval {slant}"
    :circle => "circle"
  }

  "{percent.pad_start(4)} {vibration}"
}

// A pane's colors from beat 0 until they repeat.
pub fn film(window: Window, pane: Pane, style: Style) -> Text {
  colors = film_of(window.disks_at(pane))
  length = shortest_repeat(colors)
  if length == 1 { return "{pane.name()} is always {colors[0].name}\n" }

  var text = "{pane.name()} repeats every {length} beats\n"
  for first in 0..length by film_width {
    names = List.filled_by(min(film_width, length - first), at => {
      paint.label(window.light_at(pane, first + at), style, cell_width)
    })

    text.add(row_line("{first}", names))
  }

  text
}

// `colors` is a whole cycle.
fn shortest_repeat(colors: [Color]) -> Size {
  for length in 1..cycle {
    if cycle % length == 0 and colors[length..] == colors[..cycle - length] { return length }
  }

  cycle
}

// ## Drafts

// Marks a view of a draft, so that it isn't taken for the shared window.
pub fn of_draft(view: Str) -> Text { "Draft: {view}" }

pub fn draft_disk_list(draft: Draft) -> Text {
  if draft.window.layers.is_empty() { return of_draft("{draft.pane.name()} has no disks.\n") }
  of_draft(disk_list(draft.window))
}

// ## Challenges

pub fn challenge(round: Round) -> Text {
  tip = round.challenge.tip
    else "Other colors may come between, but one of these out of turn starts it over."
  "{round.summary()}\n{tip}\n"
}

// Says whether the challenge will be met if nobody touches its pane, which saves a player the wait.
pub fn forecast(window: Window, posted: Challenge) -> Text {
  will_meet = challenges.meets(window.disks_at(posted.pane), posted.colors)
  "Left alone, {posted.pane.name()} {if will_meet { "will" } else { "won't" }} meet the challenge.\n"
}

// This gives away all of the recipe but its gears.
pub fn hint(posted: Challenge) -> Text {
  parts = posted.recipe.map(disk => {
    gear = if disk.gear == turning.still { "" } else { " gear ?" }
    "  {Disk { ..disk, gear: turning.still }.describe()}{gear}\n"
  })

  choices = challenges.gears.filter(gear => gear != turning.still).map(gear => gear.name())
  "One way is a stack of just these, where each ? is one of {choices.join(" ")}\n{parts.join("")}"
    + "To build it in private, try `draft {posted.pane.name()} empty`.\n"
}
