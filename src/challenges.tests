import ./color { color_of }
import ./window { Window }

// This plays the recipe in a real window, and reads its colors without the judge's help.
test "a challenge's recipe shows its colors in its pane" {
  challenge = numbered(each(1..=40))
  expect challenge.recipe.all(part => gears.has(part.gear))
  var window = Window(), shown = List<Color>()
  for part in challenge.recipe { _ = window.add(part) }
  for beat in 0..576 {
    color = color_of(window.light_at(challenge.pane, beat))
    if challenge.colors.has(color) { shown.push(color) }
  }

  shown.dedup()
  expect List
    .filled_by(shown.size, at => shown[at..].first_items(challenge.colors.size) == challenge.colors)
    .has(true)
}

test "any number gives a challenge, and always the same one" (number: Number) {
  expect numbered(number) == numbered(number)
}

test "challenges vary, get longer and move about" {
  series = List.filled_by(30, at => numbered(at + 1))
  expect [1, 4, 10, 20].map(number => series[number - 1].colors.size) == [2, 3, 4, 5]
  expect Set.of(series.map(challenge => challenge.colors)).size >= 25
  expect Set.of(series.map(challenge => challenge.pane.name())).size == 12
  for at in 1..series.size { expect series[at].pane != series[at - 1].pane }
}

test "a challenge that its recipe doesn't meet is never made" {
  expect checked(c2, [:black, :red], numbered(1).recipe) is none
}
