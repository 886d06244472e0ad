// The challenge that's posted, and how far the window has come with it.
import ./attempt { Attempt }
import ./challenges { Challenge, Number }
import ./color { color_of }
import ./disks { Disk }
import ./turning { Beat }
import ./window { Window }

pub type Round {
  pub readonly number: Number,
  pub readonly challenge: Challenge,
  pub readonly attempt: Attempt,
  pub readonly stack: List<Disk> = [],  // the disks that have shown the attempt's colors
}
  claim @challenge == challenges.numbered(@number)
  claim @attempt.wanted == @challenge.colors

pub fn Round.new(number: Number) -> Round {
  claim result.number == number and result.attempt.seen.is_empty()

  challenge = challenges.numbered(number)
  Round { number, challenge, attempt: Attempt(challenge.colors) }
}

// Call this once for each beat. A change to the pane's disks starts the attempt over, so that the
// gears have to play the colors, and players can't set them one by one. A round that's met stays
// so.
pub fn Round.observe(edit self, window: Window, beat: Beat) {
  claim @number == old @number and @challenge == old @challenge
  claim @follows(old self, window, beat)

  if @attempt.is_met() { return }
  stack = window.disks_at(@challenge.pane)
  if stack != @stack {
    @stack = stack
    @attempt = Attempt(@challenge.colors)
  }

  @attempt.see(color_of(window.light_at(@challenge.pane, beat)))
}

// Whether the judge has seen just one more color, which is the pane's at this beat, and remembers
// only what its present disks have shown. A round that was already met has to be as it was.
pub spec fn Round.follows(self, earlier: Round, window: Window, beat: Beat) -> Bool {
  if earlier.attempt.is_met() { return identical(self, earlier) }

  pane = earlier.challenge.pane
  shown = color_of(window.light_at(pane, beat))
  @stack == window.disks_at(pane)
    and @attempt.seen
      == if @stack == earlier.stack { earlier.attempt.seen + [shown] } else { [shown] }
}

// The colors that have appeared so far are in brackets.
pub fn Round.progress(self) -> Text {
  var names = List<Text>()
  for at, wanted in @challenge.colors {
    names.push(if at < @attempt.matched { "[{wanted.name}]" } else { "{wanted.name}" })
  }

  names.join(" > ")
}

pub fn Round.summary(self) -> Text {
  "Challenge {@number}: make {@challenge.pane.name()} show {@progress()}"
}
