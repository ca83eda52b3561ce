// The Sea Makes Copies: a game for plain line-by-line TCP clients. README.md says how to play.
import cli
import net
import system
import tasks
import server/listener
import server/saved_state
import ./archive { database }
import ./fairness
import ./moon
import ./secrecy
import ./shore { Shared, Shore }
import ./talk
import ./visitor { Visitor }

// **Secrecy.** Apart from a goodbye, a player is only told anything in these ways, each of which
// secrecy.stet covers.
claim never uses Visitor.tell except [
  Shore.arrive,
  Shore.obey,
  Shore.hold_back,
  Shore.flood,
  Shore.show,
  Shore.ebb,
  Shore.call_off,
]

type Beat = Duration where 1ms <= it <= 1m

data Options is cli.Cli {
  listen: net.Address,  // where players connect
  data: cli.File?,      // the folder that holds recorded play (data by default)
  beat: Beat = 1500ms,  // how long each action takes
}

// The exit code is 2 for a bad option, 3 if the data is in use, 4 if it's damaged, and 1 for any
// other failure.
fn main() {
  system.private_file_modes()
  options = cli.read<Options>("sea")
  data: Path = options.data?.path() else "data"
  with saved_state.Store = database.open_in(data), Shared = shore.new(options.beat) {
    database.upkeep().run(() => serve(options.listen, options.beat))
  }
}

fn serve(address: net.Address, beat: Beat) {
  has_listened = listener.serve(
    address.host,
    address.port,
    talk.options(beat),
    port => Console.line("listening on {address.line_with_port(port)}"),
    connection => talk.handle_connection(edit connection),
    talk.send_goodbye,
    background: () => moon.run(beat),
  )
  if not has_listened { tasks.quit(1) }
}
