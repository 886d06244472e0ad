import codec
import sha256
import ./color { color_of }
import ./round { Round }
import ./window { Window }

// This plays the recipe in a real window, and reads its colors without the judge's help.
test "a challenge's recipe shows its colors in its pane" {
  challenge = numbered(each(1..=40))
  expect challenge.recipe.all(part => gears.has(part.gear))
  var window = Window(), shown = List<Color>()
  for part in challenge.recipe { _ = window.add(part) }
  for beat in 0..576 {
    color = color_of(window.light_at(challenge.pane, beat))
    if challenge.colors.has(color) { shown.push(color) }
  }

  shown.dedup()
  expect List
    .filled_by(shown.size, at => shown[at..].first_items(challenge.colors.size) == challenge.colors)
    .has(true)
}

// A recipe is only checked from beat 0, but players may finish building it at any beat.
test "the judge passes any challenge's recipe, whenever it's built" (number: Number, start: u16) {
  var posted = Round(number), window = Window()
  for part in posted.challenge.recipe { _ = window.add(part) }
  for elapsed in 0..2 * cycle { posted.observe(window, (start + elapsed) % cycle) }
  expect posted.attempt.is_met()
}

test "any number gives a challenge, and always the same one" (number: Number) {
  expect numbered(number) == numbered(number)
}

test "challenges vary, get longer and move about" {
  series = List.filled_by(30, at => numbered(at + 1))
  expect [1, 4, 10, 20].map(number => series[number - 1].colors.size) == [2, 3, 4, 5]
  expect Set.of(series.map(challenge => challenge.colors)).size >= 25
  expect Set.of(series.map(challenge => challenge.pane.name())).size == 12
  for at in 1..series.size { expect series[at].pane != series[at - 1].pane }
}

test "a challenge that its recipe doesn't meet is never made" {
  expect checked(c2, [:black, :red], numbered(1).recipe) is none
  expect checked(d2, [:black, :gray], numbered(1).recipe) is none
  expect checked(c2, [:black, :gray], numbered(1).recipe) is not none
}

// ## What a saved number means
// Only a challenge's number is saved, so an edit that changes these answers would swap the
// challenge that a server's players are working on. The optics and the names of colors affect them
// too. If one of these tests fails, mend the edit, and don't copy in the new answers.

fn summary(number: Number) -> Text {
  challenge = numbered(number)
  "{challenge.pane.name()} {challenge.colors.map(color => color.name).join(" ")}"
}

test summary {
  1               => "c2 black gray"
  2               => "d2 black blue"
  3               => "c3 green pink"
  4               => "e2 green yellow cyan"
  5               => "f3 orange pink yellow"
  9               => "d2 yellow blue pink"
  10              => "e3 pink yellow green cyan"
  19              => "b2 green pink blue cyan"
  20              => "c3 pink purple green cyan blue"
  1000            => "e2 yellow pink green cyan blue"
  4_294_967_300   => "c3 pink orange red purple blue"
  Int.max_value() => "b2 pink purple orange blue green"
}

test "the first 300 challenges are the ones that they've always been" {
  series = List.filled_by(300, at => summary(at + 1)).join("\n")
  expect codec.hex(sha256.sha256(series))
    == "9867d4195325f4f7398e5371a0a3849b48e0a22358e6a550af84fdd50fead1e0"
}
