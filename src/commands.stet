// Carries out players' commands. A change gets its reply only once it's safely saved.
import error
import semaphore { Semaphore }
import server/rate
import server/rules
import server/saved_state
import ./draft { Draft, Start }
import ./panes { Pane }
import ./player { Player, Watch }
import ./protocol { Command }
import ./stage
import ./state { database }
import ./turning { Beat }
import ./views
import ./welcome
import ./window { Layer, Refusal, Window, max_layers }

// Each change is saved and told to everyone, so one address can't make them without end.
const change_pace = rate.Rate { name: "changes", n: 10, per: 1s, burst: 500 }

const nothing_to_restore: Str = "Sorry: You have nothing to restore.\n"
const no_draft: Str = "Sorry: You have no draft. Try `draft c2`.\n"

// A change holds the one permit from its save to its announcement, so that the news is in the order
// that the changes were made.
pub shared port Turn = Semaphore

// Returns the reply, which is whole lines.
pub fn run(edit player: Player, command: Command) -> Text {
  // Only an install takes anything from a draft to the saved window or the news.
  claim if old player.draft is not none and command is not :install(_) {
    saved_state.Database.change never called and stage.announce never called
  }

  // A player reads that their change to the shared window is made just if it has been saved.
  claim if command is :add(_, _) | :set(_, _) | :move(_, _) | :remove(_) | :restore | :install(_) {
    result.starts_with("You ") == (saved_state.Database.change returned _)
  }

  // No command alters which of the window's disks a player can restore, unless its change is saved.
  claim saved_state.Database.change returned _
    or identical(player.last_removal, old player.last_removal)

  match command {
    :nothing => ""
    :look => look(player)
    :watch(pane) => {
      player.watch = Watch { pane }
      reply = "Watching. Press Enter to stop.\n"
      if pane is some(watched) { show_pane(player, watched, (_, _) => reply) } else { reply }
    }
    :disks => match player.draft {
      some(draft) => views.draft_disk_list(draft)
      none => views.disk_list(database.state().window)
    }
    :trace(pane, at) => {
      beat = at else stage.current_beat()
      show_pane(player, pane, (window, _) => views.light_trace(window, pane, beat, player.style))
    }
    :film(pane) => show_pane(player, pane, (window, _) => {
      posted = stage.current_round().challenge
      film = views.film(window, pane, player.style)
      if pane == posted.pane { film + views.forecast(window, posted) } else { film }
    })
    :challenge => views.challenge(stage.current_round())
    :hint => views.hint(stage.current_round().challenge)
    :add(disk, place) => change_disk(edit player, "added", window => window.add(disk, place))
    :set(id, settings) => change_disk(edit player, "set", window => window.adjust(id, settings))
    :move(id, place) => change_disk(edit player, "moved", window => window.move(id, place))
    :remove(id) => remove(edit player, id)
    :restore => restore(edit player)
    :draft(pane, start) => begin_draft(edit player, pane, start)
    :install(anyway) => install(edit player, anyway)
    :discard => if player.draft.take() is none { no_draft } else { "Draft discarded.\n" }
    :name(name) => {
      player.name = name
      "You are {name}.\n"
    }
    :color(style) => {
      player.style = style
      look(player)
    }
    :help => welcome.help
    :quit => "Goodbye.\n"
  }
}

pub fn look(player: Player) -> Text {
  views.frame(database.state().window, stage.current_beat(), stage.current_round(), player.style)
}

// What a player who watches one pane is shown at each beat.
pub fn glance(player: Player, pane: Pane, beat: Beat) -> Text {
  show_pane(player, pane, (window, source) => match source {
    :shared => views.judged_glance(window, pane, beat, stage.current_round(), player.style)
    :draft => views.glance(window, pane, beat, player.style)  // A draft has no progress to show.
  })
}

// Which window a view is given.
type Source = shared | draft

// Every view of one pane goes through this. It draws the player's draft, and marks it as such, if
// that's of this pane, and otherwise draws the shared window.
fn show_pane(player: Player, pane: Pane, view: fn(Window, Source) -> Text) -> Text {
  if player.draft is some(draft) and draft.pane == pane {
    return views.of_draft(view(draft.window, :draft))
  }

  view(database.state().window, :shared)
}

fn begin_draft(edit player: Player, pane: Pane, start: Start) -> Text {
  if player.draft is some(draft) {
    return "Sorry: You're already drafting {draft.pane.name()}. `install` or `discard` it first.\n"
  }

  player.draft = Draft(database.state().window, pane, start)
  "Drafting {pane.name()}.\n"
}

// ## Changes
// Only `remove`, `restore` and `install` touch a player's last removal from the window, and only
// once their change is saved. A draft keeps its own, so no disk crosses between a draft and the
// window.

// Changes the player's draft if they have one, and otherwise the shared window.
fn change_disk(
  edit player: Player,
  verb: Str,
  apply: pure fn(edit Window) -> Layer fails Refusal uses nothing,
) -> Text {
  if edit player.draft is some(draft) { return reply_in_draft(verb, () => draft.change(apply)) }

  reply_to(change(player, apply, layer => "{verb} {layer.describe()}"))
}

fn remove(edit player: Player, id: Int) -> Text {
  if edit player.draft is some(draft) { return reply_in_draft("removed", () => draft.remove(id)) }

  outcome =
    change(player, window => window.remove(id), removal => "removed {removal.layer.describe()}")
  if outcome is :saved(removal, _) { player.last_removal = removal }
  reply_to(outcome)
}

fn restore(edit player: Player) -> Text {
  if edit player.draft is some(draft) {
    if draft.last_removal is not none { return reply_in_draft("restored", () => draft.restore()) }
    if player.last_removal is none { return nothing_to_restore }
    return "Sorry: You have nothing to restore in this draft. `install` or `discard` it first.\n"
  }

  removal = player.last_removal else return nothing_to_restore
  outcome =
    change(player, window => window.restore(removal), layer => "restored {layer.describe()}")
  if outcome is :saved(_, _) { player.last_removal = none }
  reply_to(outcome)
}

fn install(edit player: Player, anyway: Bool) -> Text {
  // The draft ends once the store has said that it's installed, and is otherwise kept.
  claim if saved_state.Database.change returned _ {
    player.draft is none
  } else {
    identical(player.draft, old player.draft)
  }

  // A removal in the draft then supersedes the last one from the window, which is otherwise kept.
  spec has_removed = (old player).draft is some(drafted) and drafted.has_removed
  claim if has_removed and saved_state.Database.change returned _ { player.last_removal is none }
  claim saved_state.Database.change returned _ or identical(player, old player)
  claim has_removed or identical(player.last_removal, old player.last_removal)

  draft = player.draft else return no_draft
  outcome = change(
    player,
    window => draft.install(edit window, anyway),
    ids => "installed {describe_stack(draft.pane, ids)}",
  )

  if outcome is :saved(_, _) {
    player.draft = none
    if draft.has_removed { player.last_removal = none }
  }

  // The draft is kept if the save is in doubt, and `disks` would then only show the draft.
  reply_to(outcome, if_in_doubt: "Try `install` again.")
}

fn describe_stack(pane: Pane, ids: [Int]) -> Text {
  if ids.is_empty() { return "{pane.name()}: no disks" }
  "{pane.name()}: {ids.map(id => "#{id}").join(" ")}"
}

// ## Saving

// How a change to the shared window ended. A saved one has what the change returned, and the words
// for it that follow its author's name.
type Outcome<T> = saved(value: T, deed: Text) | refused(Refusal) | over_limit | not_saved | in_doubt

// Changes the shared window, and tells the other players.
fn change<T: Copy + Owned>(
  player: Player,
  apply: pure fn(edit Window) -> T fails Refusal uses nothing,
  describe: pure fn(T) -> Text uses nothing,
) -> Outcome<T> {
  // Nobody is told of a change until the store has said that it's saved, and then its author is.
  claim (result is :saved(_, _)) == (saved_state.Database.change returned _)
  claim before stage.announce(_, _) { saved_state.Database.change returned _ }
  claim saved_state.Database.change.calls.size <= 1

  if not rate.spend(change_pace, "{player.address}", 1) { return :over_limit }
  semaphore.with_permit(Turn, () => save_and_announce(player, apply, describe)) catch _ {
    :not_saved
  }
}

fn save_and_announce<T: Copy + Owned>(
  player: Player,
  apply: pure fn(edit Window) -> T fails Refusal uses nothing,
  describe: pure fn(T) -> Text uses nothing,
) -> Outcome<T> {
  claim (result is :saved(_, _)) == (saved_state.Database.change returned _)

  value = database.change(rules.no_caller(), (state, _) => apply(edit state.window)) catch e {
    match e {
      Refusal(refusal) => return :refused(refusal)
      error.Error(failure) => {
        Log.line("can't save a change: {failure}")
        return if failure.had_no_effect() { :not_saved } else { :in_doubt }
      }
    }
  }

  deed = describe(value)
  stage.announce("{player.title()} {deed}", author: player.id)
  :saved(value, deed)
}

// ## Replies to changes

// While the storage is broken, it may hold a change that `disks` doesn't show.
const check_disks = "Check with `disks`, and again if the server restarts."

fn reply_to<T>(outcome: Outcome<T>, if_in_doubt: Str = check_disks) -> Text {
  match outcome {
    :saved(_, deed) => "You {deed}\n"
    :refused(refusal) => "Sorry: {explain(refusal)}\n"
    :over_limit => "Sorry: That's too many changes at once. Wait a moment.\n"
    :not_saved => "Sorry: That couldn't be saved. Try again later.\n"
    :in_doubt => "Sorry: That may not have been saved. {if_in_doubt}\n"
  }
}

fn reply_in_draft(verb: Str, change_draft: fn() -> Layer fails Refusal) -> Text {
  layer = change_draft() catch refusal { return "Sorry: {explain(refusal)}\n" }
  views.of_draft("You {verb} {layer.describe()}\n")
}

fn explain(refusal: Refusal) -> Text {
  match refusal {
    :pane_full(pane) => "{pane.name()} already has {max_layers} layers. Remove one first."
    :no_such_disk(id) => "There's no disk #{id}."
    :beside_itself => "A disk can't go before or after itself."
    :not_a_crystal => "Only a crystal has a thickness."
    :outside_draft(pane) => "A disk in this draft can only cover {pane.name()}."
    :pane_changed(pane) =>
      "{pane.name()} has changed since you began. `install anyway` replaces it."
  }
}
