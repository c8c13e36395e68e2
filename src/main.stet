// hearings --listen HOST:PORT --tokens FILE [--data DIR]
//
// Delivers court recordings in pieces, with their sealed passages silenced. README.md has the
// protocol.
import cli
import net
import system
import tasks
import server/config
import server/listener
import server/saved_state
import server/saved_state_disk
import ./file_limit
import ./seats { Seating, Seats }
import ./secrecy
import ./state { database }
import ./talk
import ./tokens_file { LatestReading, Readings }
import ./commands
import ./delivery
import ./waveform

// Every change to the store goes through `commands.save`. The other three only read and maintain
// it.
claim never uses saved_state.Store except [
  commands.save,
  saved_state.Database.state,
  saved_state.Database.upkeep,
  saved_state.Database.attend,
]

// Audio is read only for GET, REPAIR and PEAKS, and nothing is saved or run but a caller's request.
claim never uses state.State.piece except [
  delivery.fetch,
  delivery.find_replacements,
  waveform.draw,
]

claim never uses state.State.fingerprint except [delivery.find_replacements]
claim never uses commands.save except [commands.run]
claim never uses commands.run except [talk.respond]

// The only tokens are those that were last read from the file.
claim never uses Readings.record except [tokens_file.read_again]

data Options is cli.Cli {
  listen: net.Address,  // where clients connect
  tokens: cli.File,     // who may sign in, with a line of `NAME ROLE TOKEN` for each
  data: cli.File?,      // the folder that holds the recordings (data by default)
}

fn run_listener(options: Options) {
  has_listened = listener.serve(
    options.listen.host,
    options.listen.port,
    talk.options(),
    port => Console.line("listening on {options.listen.line_with_port(port)}"),
    connection => talk.handle_connection(edit connection),
    talk.send_goodbye,
    background: () => tokens_file.follow(options.tokens.path()),
  )
  if not has_listened { tasks.quit(1) }
}

// The exit code is 2 for a bad option, 3 if the data is in use, 4 if it's damaged, and 1 for any
// other failure.
fn main() {
  system.private_file_modes()  // so that this machine's other users can't read the recordings
  options = cli.read<Options>("hearings")
  data: Path = options.data?.path() else "data"
  _ = config.tokens_from_file(options.tokens.path())  // It doesn't start with a bad file.
  with saved_state.Store = saved_state_disk.open_in(database, data) {
    file_limit.check_at_start()
    with Readings = LatestReading(), Seats = Seating(talk.options().effective_max_connections()) {
      database.upkeep().run(() => run_listener(options))
    }
  }
}
