// Handles one connection: it replies to each line, and sends news and frames in between.
import net
import shared_state
import tasks
import server/listener
import ./commands
import ./paint { Style }
import ./player { Player, Watch }
import ./protocol
import ./stage { Live }
import ./state { database }
import ./turning { Beat }
import ./views
import ./welcome

const max_line_size = 256

pub const options: listener.Options = listener.Options {
  idle_timeout: forever,    // A player may only watch. TCP keepalive drops one who has gone.
  evict_when_full: :never,  // Nor does a player have to type anything to keep their place.
  shutdown_timeout: 4s,
  files_per_connection: 0,
  memory_per_connection: 64 << 10,
  limits: tasks.Limits { cpu: :per_slice(10s), memory: 4 << 20 },
}

pub fn handle_connection(edit connection: listener.Connection) {
  // A command may wait for a save, so nothing that the player should hear is held back behind it.
  claim before commands.run(_, _) {
    after listener.Connection.send(_, _) returned _ { listener.Connection.flush returned _ }
  }

  var player = stage.admit(connection.source())
  connection.send(welcome.greeting + commands.look(player))
  loop {
    connection.send(take_updates(edit player))
    connection.flush()
    connection.mark_idle()  // A shutdown doesn't wait for a connection that is between requests.
    line =
      connection.read_line_or(max_line_size, stage.changed, () => has_updates(player)) else continue
    player.watch = none

    // People type these lines, so a mistake doesn't close the connection. The listener itself
    // closes one that a browser was tricked into making.
    command = protocol.parse(line.utf8_lossy()) catch e {
      connection.send("Sorry: {e.advice}\n")
      continue
    }

    // Others' changes may be saved while this one waits, and those have to be heard of first.
    reply = commands.run(edit player, command)
    connection.send(take_news(edit player) + reply)
    if command is :quit { return }
  }
}

fn has_updates(player: Player) -> Bool {
  shared_state.read(Live, now => {
    is_frame_due = { player.watch is some(watch) and watch.last_shown != now.beat }
    is_frame_due or now.notice_count > player.next_notice
  })
}

// Returns what the player should be sent without asking, and counts it as sent. A watcher who
// falls behind skips to the latest beat.
fn take_updates(edit player: Player) -> Text {
  news = take_news(edit player)
  beat = stage.current_beat()
  style = player.style
  edit watch = player.watch else return news
  if not news.is_empty() { watch.lines_to_erase = 0 }  // The news has to stay on the screen.
  if watch.last_shown == beat { return news }
  watch.last_shown = beat
  if watch.pane is some(pane) { return news + commands.glance(player, pane, beat) }
  news + next_frame(edit watch, beat, style)
}

fn take_news(edit player: Player) -> Text {
  (news, notice_count) = shared_state.read(Live, now => (now.news_for(player), now.notice_count))
  player.next_notice = notice_count
  news
}

fn next_frame(edit watch: Watch, beat: Beat, style: Style) -> Text {
  frame = views.frame(database.state().window, beat, stage.current_round(), style)
  if style is :plain { return frame }
  stale = replace(edit watch.lines_to_erase, frame.count("\n"))
  if stale == 0 { frame } else { paint.erase_lines(stale) + frame }
}

// The listener calls this whenever a connection ends, unless handle_connection returned normally.
pub fn send_goodbye(socket: net.Conn, reason: listener.EndReason) {
  match reason {
    :full => _ = Net.write(socket, "Sorry: The hall is full. Try again later.\n")
    :too_long => _ = Net.write(socket, "Sorry: That line is too long. Goodbye.\n")
    :draining => _ = Net.write(socket, "The hall is closing. Goodbye.\n")
    :idle | :stopped(_) | :closed | :aborted => {}
  }
}
