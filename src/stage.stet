// What's happening now, which all connections share. None of it is saved.
import shared_state { SharedState }
import tasks
import ./turning { Beat, cycle }

const beat_length = 1s

pub shared port Live = SharedState<Stage>

pub type Stage { pub readonly beat: Beat = 0 }

pub fn new() -> SharedState<Stage> { shared_state.new(Stage {}) }

pub fn current_beat() -> Beat { shared_state.read(Live, stage => stage.beat) }

// Turns the gears until the server stops. Beats are counted and not read from a clock, so none is
// skipped when the machine is slow. Every disk is back at its start after a cycle, so the count can
// begin again there.
pub fn keep_time() {
  while tasks.sleep(beat_length) is :woke {
    shared_state.change(Live, (stage, _) => stage.beat = (stage.beat + 1) % cycle)
  }
}
