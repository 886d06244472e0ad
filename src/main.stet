// window --listen HOST:PORT [--data DIR] [--empty]
//
// The Turning Filter Window, a game for any line-by-line client. README.md says how to play.
import cli
import net
import semaphore { Semaphore }
import system
import tasks
import server/listener
import server/rules
import server/saved_state
import ./clockwork
import ./commands { Turn }
import ./round { Round }
import ./stage { Live, Stage }
import ./state { State, database }
import ./talk
import ./welcome
import ./window { Window }

// Only the clockwork turns the gears or moves on to another challenge, so its claims cover them
// all.
claim never uses Stage.advance except [clockwork.run]
claim never uses Stage.begin_round except [clockwork.run]
claim never uses State.pass_challenge except [clockwork.run]

// A change is only announced in the turn that saved it.
claim before stage.announce(_, _) inside semaphore.with_permit {
  saved_state.Database.change returned _
}

data Options is cli.Cli {
  listen: net.Address,  // where players connect
  data: cli.File?,      // the folder that the window is saved in (data by default)
  empty: Bool,          // start a new window with no disks in it
}

fn serve(address: net.Address) {
  has_listened = listener.serve(
    address.host,
    address.port,
    talk.options,
    port => Console.line("listening on {address.line_with_port(port)}"),
    connection => talk.handle_connection(edit connection),
    talk.send_goodbye,
    background: clockwork.run,
  )
  if not has_listened { tasks.quit(1) }
}

// The exit code is 2 for a bad option, 3 if the data is in use, 4 if it's damaged, and 1 for any
// other failure.
fn main() {
  // The server begins with the saved challenge, and with none of its colors seen.
  claim before stage.new(first) {
    last saved_state.Database<State>.state returned saved
      and first.number == saved.challenge
      and first.attempt.seen.is_empty()
  }

  system.private_file_modes()  // so that this machine's other users can't read what it saves
  options = cli.read<Options>("window")
  folder: Path = options.data?.path() else "data"
  with saved_state.Store = database.open_in(folder, saved_state.Options {}) {
    // `begin` is safe without this test, which spares each later start a change to the store.
    if not database.state().has_begun() {
      first = if options.empty { Window() } else { welcome.first_window }
      database.change(rules.no_caller(), (state, _) => state.begin(first))
    }

    with Live = stage.new(Round(database.state().challenge)), Turn = Semaphore(1) {
      database.upkeep().run(() => serve(options.listen))
    }
  }
}
