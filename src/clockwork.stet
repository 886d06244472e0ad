// The task that turns the gears, and moves on to the next challenge when one is met.
import shared_state
import tasks
import server/rules
import ./attempt { Attempt }
import ./challenges { Number }
import ./round { Round }
import ./stage { Live }
import ./state { database }

const beat_length = 1s

// Runs until the server stops. Beats are counted and not read from a clock, so the judge misses
// none when the machine is slow.
pub fn run() {
  // The next challenge is posted only when the judge says that this one is met.
  claim before post_challenge(_) { last Attempt.is_met returned true }

  while tasks.sleep(beat_length) is :woke {
    window = database.state().window
    shared_state.change(Live, (now, tx) => now.advance(edit tx, window))

    current = stage.current_round()
    if current.attempt.is_met() { post_challenge(current.number + 1) }
  }
}

// Players only hear that a challenge is met once that's on disk. If it can't be saved, the round
// stays met, and the next beat tries again.
fn post_challenge(number: Number) {
  database.change(rules.no_caller(), (state, _) => state.challenge = number) catch e {
    return Log.line("can't save that a challenge was met: {e}")
  }

  next = Round(number)
  shared_state.change(Live, (now, tx) => now.begin_round(edit tx, next))
}
