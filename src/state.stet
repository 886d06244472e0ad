// What's saved on disk.
import server/saved_state
import server/store
import ./challenges { Number }
import ./window { Window }

// The window is saved whole, since the limit on each pane's layers keeps it small.
pub type State {
  pub window: Window = Window(),
  pub challenge: Number = 1,  // the first one that hasn't been met
}

pub State is store.Tables

pub const database = saved_state.Database<State>.new()

pub State is saved_state.Stored {
  fn rules(before: State, after: State, edit tx: saved_state.Tx) {
    in_turn = before.challenge <= after.challenge and after.challenge - before.challenge <= 1
    tx.guard_rule("no challenge is skipped or posted again", in_turn)

    are_numbers_fresh = after.window.reuses_no_number_of(before.window)
    kept_numbers_fresh = tx.keeps_rule("no disk's number is used again", are_numbers_fresh)
    proved require kept_numbers_fresh
  }
}
