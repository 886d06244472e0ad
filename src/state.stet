// What's saved on disk.
import server/saved_state
import server/store
import ./window { Window }

// The window is saved whole, since the limit on each pane's layers keeps it small.
pub type State { pub window: Window = Window() }

pub State is store.Tables

pub const database = saved_state.Database<State>.new()

pub State is saved_state.Stored {
  fn rules(_before: State, _after: State, edit _tx: saved_state.Tx) {}
}
