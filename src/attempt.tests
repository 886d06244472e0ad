fn matched_after(seen: [Color]) -> Size {
  var attempt = Attempt([:red, :green, :blue])
  for color in seen { attempt.see(color) }
  attempt.matched
}

expect matched_after([]) == 0
expect matched_after([:red, :red, :gray, :green, :black, :green, :blue]) == 3
expect matched_after([:red, :green, :red]) == 1
expect matched_after([:red, :blue, :green, :blue]) == 0

test "colors that go round the wrong way never meet a challenge" {
  var attempt = Attempt([:red, :green, :blue])
  for _ in 0..5 {
    for color in [Color.red, :blue, :green] {
      attempt.see(color)
      expect not attempt.is_met()
    }
  }
}

// The model drops the other colors and the repeats, and looks at how what's left ends.
test "every history of seven beats agrees with a plain model" {
  palette = [Color.red, :green, :blue, :gray]
  for number in 0..(4).pow(7) {
    seen = List.filled_by(7, beat => palette[number / (4).pow(beat) % 4])
    var changes = seen.filter(color => color != :gray)
    changes.dedup()
    expect (matched_after(seen) == 3) == (changes.last_items(3) == palette[..3])
  }
}
