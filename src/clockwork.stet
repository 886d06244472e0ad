// The task that turns the gears, and moves on to the next challenge when one is met.
import shared_state
import tasks
import server/rules
import server/saved_state
import ./challenges { Number }
import ./round { Round }
import ./stage { Live, Stage }
import ./state { State, database }

const beat_length = 1s

// Runs until the server stops. Beats are counted and not read from a clock, so the judge misses
// none when the machine is slow.
pub fn run() {
  // A challenge is only saved as met if it's the posted one, and its own attempt is met.
  claim never uses State.pass_challenge except [post_challenge_after]
  claim before post_challenge_after(number) {
    last stage.current_round returned posted and posted.attempt.is_met() and number == posted.number
  }

  // The round that's posted next is the following one, with none of its colors seen.
  claim before Stage.begin_round(_, _, next) {
    last stage.current_round returned posted
      and posted.attempt.is_met()
      and next.number == posted.number + 1
      and next.attempt.seen.is_empty()
  }

  // Its number is the one that has just been saved.
  claim before Stage.begin_round(_, _, next) {
    last saved_state.Database<State>.change<Number> returned saved and next.number == saved
  }

  // The judge is shown the saved window.
  claim before Stage.advance(_, _, shown) {
    last saved_state.Database<State>.state returned saved and shown == saved.window
  }

  while tasks.sleep(beat_length) is :woke {
    window = database.state().window
    shared_state.change(Live, (now, tx) => now.advance(edit tx, window))

    current = stage.current_round()
    if current.attempt.is_met() { post_challenge_after(current.number) }
  }
}

// Players only hear that a challenge is met once that's saved. If it can't be saved, the round
// stays met, and the next beat tries again.
fn post_challenge_after(met: Number) {
  claim before State.pass_challenge(_, number) { number == met }

  saved = database.change(rules.no_caller(), (state, _) => state.pass_challenge(met)) catch e {
    return Log.line("can't save that a challenge was met: {e}")
  }

  next = Round(saved)
  shared_state.change(Live, (now, tx) => now.begin_round(edit tx, next))
}
