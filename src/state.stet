// What's saved on disk.
import server/saved_state
import server/store
import ./challenges { Number }
import ./window { Window }

// The window is saved whole, since the limit on each pane's layers keeps it small.
pub type State {
  pub window: Window = Window(),
  pub readonly challenge: Number = 1,  // the first one that hasn't been met
  began_empty: Bool = false,
}

pub State is store.Tables

// Whether the window has still to get its first disks, or none.
pub fn State.is_new(self) -> Bool { @window.is_new() and not @began_empty }

// Gives a new window these disks, which may be none. A window only begins once.
pub fn State.begin(edit self, first: Window) {
  claim not @is_new()
  claim if (old self).is_new() { @window == first } else { identical(self, old self) }
  claim @challenge == old @challenge

  if not @is_new() { return }
  @window = first
  @began_empty = first.is_new()
}

// Returns the next challenge's number. A save that seemed to fail may have been made, so calling
// this again for the same challenge changes nothing more.
pub fn State.pass_challenge(edit self, met: Number) -> Number {
  claim @challenge == met + 1 and result == @challenge and @window == old @window

  @challenge = met + 1
  @challenge
}

pub const database = saved_state.Database<State>.new()

pub State is saved_state.Stored {
  fn rules(before: State, after: State, edit tx: saved_state.Tx) {
    in_turn = before.challenge <= after.challenge and after.challenge - before.challenge <= 1
    tx.guard_rule("no challenge is skipped or posted again", in_turn)

    are_numbers_fresh = after.window.reuses_no_number_of(before.window)
    kept_numbers_fresh = tx.keeps_rule("no disk's number is used again", are_numbers_fresh)
    proved require kept_numbers_fresh
  }
}
