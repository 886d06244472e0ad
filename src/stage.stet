// What's happening now, which all connections share. None of it is saved.
import shared_state { Queue, SharedState, Tx, Visitor }
import tasks
import ./player { Player }
import ./turning { Beat, cycle }

const beat_length = 1s
const max_notices = 200

// This is woken whenever there may be something to send to a player.
pub const changed = tasks.Notify.new()

pub shared port Live = SharedState<Stage>

// A line of news, for every player but the one who caused it.
data Notice { text: Text, author: Int? }

// All players read the same notices, each at their own pace, so a slow one holds up nobody.
pub type Stage {
  pub readonly beat: Beat = 0,
  pub readonly notice_count: Int = 0,
  latest_notices: Queue<Notice> = Queue(),
  player_count: Int = 0,
}

fn Stage.visit_tables(edit self, edit visitor: Visitor) { @latest_notices.visit(edit visitor) }

pub fn new() -> SharedState<Stage> { shared_state.new(Stage {}, Stage.visit_tables) }

pub fn current_beat() -> Beat { shared_state.read(Live, stage => stage.beat) }

// ## News

pub fn admit(address: u64) -> Player {
  shared_state.change(Live, (stage, _) => {
    stage.player_count += 1
    Player { id: stage.player_count, address, next_notice: stage.notice_count }
  })
}

pub fn announce(text: Str, author: Int? = none) {
  shared_state.change(Live, (stage, tx) => stage.post(edit tx, Notice { text, author }))
}

fn Stage.post(edit self, edit tx: Tx, take notice: Notice) {
  @latest_notices.push_back(notice)
  @notice_count += 1
  if @latest_notices.size() > max_notices { _ = @latest_notices.pop_front() }
  tx.wake_all(changed)
}

// The notices that this player hasn't been sent yet, as whole lines.
pub fn Stage.news_for(self, player: Player) -> Text {
  oldest = @notice_count - @latest_notices.size()
  var news: Text = if player.next_notice < oldest { "* You missed some news.\n" } else { "" }
  for number in max(player.next_notice, oldest)..@notice_count {
    notice = @latest_notices.get(number - oldest) else panic("the latest notices are kept")
    if notice.author != player.id { news.add("* {notice.text}\n") }
  }

  news
}

// ## Time

// Turns the gears until the server stops. Beats are counted and not read from a clock, so none is
// skipped when the machine is slow. Every disk is back at its start after a cycle, so the count can
// begin again there.
pub fn keep_time() {
  while tasks.sleep(beat_length) is :woke {
    shared_state.change(Live, (stage, _) => stage.beat = (stage.beat + 1) % cycle)
  }
}
