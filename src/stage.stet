// What's happening now, which all connections share. None of it is saved.
import shared_state { Queue, SharedState, Tx, Visitor }
import tasks
import ./panes { Pane }
import ./player { Player }
import ./round { Round }
import ./turning { Beat, cycle }
import ./window { Window, an_untouched_window_repeats }

const max_notices = 200

// This is woken whenever there may be something to send to a player.
pub const changed = tasks.Notify.new()

pub shared port Live = SharedState<Stage>

// A line of news, for every player but the one who caused it.
data Notice { text: Text, author: Int? = none }

// All players read the same notices, each at their own pace, so a slow one holds up nobody.
pub type Stage {
  pub readonly round: Round,
  pub readonly beat: Beat = 0,
  pub readonly notice_count: Int = 0,
  latest_notices: Queue<Notice> = Queue(),
  player_count: Int = 0,
}
  claim @beat < cycle
  // Nothing else turns the gears or touches the judge, so it sees each beat once.
  claim every method except [advance] { @beat == old @beat }
  claim every method except [advance, begin_round] { identical(@round, old @round) }

fn Stage.visit_tables(edit self, edit visitor: Visitor) { @latest_notices.visit(edit visitor) }

pub fn new(take round: Round) -> SharedState<Stage> {
  shared_state.new(Stage { round }, Stage.visit_tables)
}

pub fn current_beat() -> Beat { shared_state.read(Live, stage => stage.beat) }

pub fn current_round() -> Round { shared_state.read(Live, stage => stage.round) }

// ## News

pub fn admit(address: u64) -> Player {
  shared_state.change(Live, (stage, _) => {
    stage.player_count += 1
    Player { id: stage.player_count, address, next_notice: stage.notice_count }
  })
}

pub fn announce(text: Str, author: Int? = none) {
  shared_state.change(Live, (stage, tx) => stage.post(edit tx, Notice { text, author }))
}

fn Stage.post(edit self, edit tx: Tx, take notice: Notice) {
  @latest_notices.push_back(notice)
  @notice_count += 1
  if @latest_notices.size() > max_notices { _ = @latest_notices.pop_front() }
  tx.wake_all(changed)
}

// The notices that this player hasn't been sent yet, as whole lines.
pub fn Stage.news_for(self, player: Player) -> Text {
  oldest = @notice_count - @latest_notices.size()
  var news: Text = if player.next_notice < oldest { "* You missed some news.\n" } else { "" }
  for number in max(player.next_notice, oldest)..@notice_count {
    notice = @latest_notices.get(number - oldest) else panic("the latest notices are kept")
    if notice.author != player.id { news.add("* {notice.text}\n") }
  }

  news
}

// ## Time

// Turns the gears by one beat. Every disk is back at its start after a cycle, so the count can
// begin again there.
pub fn Stage.advance(edit self, edit tx: Tx, window: Window) {
  claim @beat == if old @beat == 287 { 0 } else { old @beat + 1 }
  claim @round.number == old @round.number and @round.follows(old @round, window, @beat)

  // No pane jumps where the count begins again. Each shows what it would if the count went on.
  claim every pane: Pane {
    window.light_at(pane, @beat) == window.light_at(pane, old @beat + 1)
  } by {
    an_untouched_window_repeats(window, pane, 0, cycle)
  }

  @beat = (@beat + 1) % cycle
  @round.observe(window, @beat)
  tx.wake_all(changed)
}

pub fn Stage.begin_round(edit self, edit tx: Tx, take next: Round) {
  // clockwork.run proves this of the round that it read, but a proof can't see inside the port.
  require @round.attempt.is_met() and next.number == @round.number + 1

  claim identical(@round, next)

  met = @round.challenge
  colors = met.colors.map(color => color.name).join(" > ")
  @post(edit tx, Notice {
    text: "Challenge {@round.number} is met! {met.pane.name()} showed {colors}",
  })

  @post(edit tx, Notice { text: next.summary() })
  @round = next
}
