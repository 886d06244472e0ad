// Carries out players' commands. A change gets its reply only once it's safely on disk.
import error
import semaphore { Semaphore }
import server/rate
import server/rules
import server/saved_state
import ./player { Player, Watch }
import ./protocol { Command }
import ./stage
import ./state { database }
import ./views
import ./welcome
import ./window { Layer, Refusal, Window, max_layers }

// Each change is written to disk and told to everyone, so one address can't make them without end.
const change_pace = rate.Rate { name: "changes", n: 10, per: 1s, burst: 500 }

const not_saved: Str = "Sorry: That couldn't be saved. Try again later.\n"

// A change holds the one permit from its save to its announcement, so that the news is in the order
// that the changes were made.
pub shared port Turn = Semaphore

// Returns the reply, which is whole lines.
pub fn run(edit player: Player, command: Command) -> Text {
  match command {
    :nothing => ""
    :look => look(player)
    :watch(pane) => {
      player.watch = Watch { pane }
      "Watching. Press Enter to stop.\n"
    }
    :disks => views.disk_list(database.state().window)
    :trace(pane, beat) =>
      views.light_trace(database.state().window, pane, beat else stage.current_beat(), player.style)
    :film(pane) => {
      shown = database.state().window
      posted = stage.current_round().challenge
      film = views.film(shown, pane, player.style)
      if pane == posted.pane { film + views.forecast(shown, posted) } else { film }
    }
    :challenge => views.challenge(stage.current_round())
    :hint => views.hint(stage.current_round().challenge)
    :add(disk, place) => change(player, "added", window => window.add(disk, place))
    :set(id, settings) => change(player, "set", window => window.adjust(id, settings))
    :move(id, place) => change(player, "moved", window => window.move(id, place))
    :remove(id) => change(player, "removed", window => window.remove(id))
    :name(name) => {
      player.name = name
      "You are {name}.\n"
    }
    :color(style) => {
      player.style = style
      look(player)
    }
    :help => welcome.help
    :quit => "Goodbye.\n"
  }
}

pub fn look(player: Player) -> Text {
  views.frame(database.state().window, stage.current_beat(), stage.current_round(), player.style)
}

fn change(
  player: Player,
  verb: Str,
  apply: pure fn(edit Window) -> Layer fails Refusal uses nothing,
) -> Text {
  // Nobody is told of a change until the store has said that it's on disk, and then its author is.
  claim result.starts_with("You ") == (saved_state.Database.change returned _)
  claim before stage.announce(_, _) { saved_state.Database.change returned _ }
  claim saved_state.Database.change.calls.size <= 1

  if not rate.spend(change_pace, "{player.address}", 1) {
    return "Sorry: That's too many changes at once. Wait a moment.\n"
  }

  semaphore.with_permit(Turn, () => save_and_announce(player, verb, apply)) catch _ { not_saved }
}

fn save_and_announce(
  player: Player,
  verb: Str,
  apply: pure fn(edit Window) -> Layer fails Refusal uses nothing,
) -> Text {
  claim result.starts_with("You ") == (saved_state.Database.change returned _)

  layer = database.change(rules.no_caller(), (state, _) => apply(edit state.window)) catch e {
    match e {
      Refusal(refusal) => return "Sorry: {explain(refusal)}\n"
      error.Error(failure) => {
        Log.line("can't save a change: {failure}")
        if failure.had_no_effect() { return not_saved }
        return "Sorry: That may not have been saved. Check with `disks`.\n"
      }
    }
  }

  stage.announce("{player.title()} {verb} {layer.describe()}", author: player.id)
  "You {verb} {layer.describe()}\n"
}

fn explain(refusal: Refusal) -> Text {
  match refusal {
    :pane_full(pane) => "{pane.name()} already has {max_layers} layers. Remove one first."
    :no_such_disk(id) => "There's no disk #{id}."
    :beside_itself => "A disk can't go before or after itself."
    :not_a_crystal => "Only a crystal has a thickness."
  }
}
