// What's saved in the data folder.
import server/saved_state
import server/store
import ./challenges { Number }
import ./window { Window }

// The window is saved whole, since the limit on each pane's layers keeps it small.
pub type State {
  pub window: Window = Window(),
  pub readonly challenge: Number = 1,  // the first one that hasn't been met
  // A window that began with disks shows that by having had one, so only an empty beginning needs a
  // record. Leaving this unset otherwise lets a build from before this field open those folders.
  began_empty: Bool = false,
}

pub State is store.Tables

// Whether the window has been given its first disks, or has been left empty on purpose.
pub fn State.has_begun(self) -> Bool { @window.has_had_a_disk() or @began_empty }

// Gives the window its first disks, which may be none. This does nothing if it has already begun,
// so that no caller can replace what players have built.
pub fn State.begin(edit self, first: Window) {
  claim @has_begun()
  claim if (old self).has_begun() { identical(self, old self) } else { @window == first }
  claim @challenge == old @challenge

  if @has_begun() { return }
  @window = first
  @began_empty = not first.has_had_a_disk()
}

// Returns the next challenge's number. A save that seemed to fail may have been made, so calling
// this again for the same challenge changes nothing more.
pub fn State.pass_challenge(edit self, met: Number) -> Number {
  claim @challenge == met + 1 and result == @challenge and @window == old @window

  @challenge = met + 1
  @challenge
}

pub const database = saved_state.Database<State>.new()

pub State is saved_state.Stored {
  fn rules(before: State, after: State, edit tx: saved_state.Tx) {
    in_turn = before.challenge <= after.challenge and after.challenge - before.challenge <= 1
    tx.guard_rule("no challenge is skipped or posted again", in_turn)

    are_numbers_fresh = after.window.reuses_no_number_of(before.window)
    kept_numbers_fresh = tx.keeps_rule("no disk's number is used again", are_numbers_fresh)
    proved require kept_numbers_fresh
  }
}
