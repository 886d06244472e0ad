// Carries out players' commands. A change gets its reply only once it's safely on disk.
import error
import server/rules
import ./protocol { Command }
import ./state { database }
import ./window { Layer, Refusal, Window, max_layers }

// Returns the reply, which is whole lines.
pub fn run(command: Command) -> Text {
  match command {
    :disks => list_disks(database.state().window)
    :add(disk) => change("added", window => window.add(disk))
  }
}

fn list_disks(window: Window) -> Text {
  if window.layers.is_empty() { return "The window has no disks.\n" }
  window.layers.map(layer => "#{layer.id} {layer.disk.describe()}\n").join("")
}

fn change(verb: Str, apply: pure fn(edit Window) -> Layer fails Refusal uses nothing) -> Text {
  layer = database.change(rules.no_caller(), (state, _) => apply(edit state.window)) catch e {
    match e {
      Refusal(refusal) => return "Sorry: {explain(refusal)}\n"
      error.Error(failure) => {
        Log.line("can't save a change: {failure}")
        if failure.had_no_effect() { return "Sorry: That couldn't be saved. Try again later.\n" }
        return "Sorry: That may not have been saved. Check with `disks`.\n"
      }
    }
  }

  "You {verb} #{layer.id} {layer.disk.describe()}\n"
}

fn explain(refusal: Refusal) -> Text {
  match refusal {
    :pane_full(pane) => "{pane.name()} already has {max_layers} layers. Remove one first."
  }
}
