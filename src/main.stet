// The Sea Makes Copies: a game for plain line-by-line TCP clients. README.md says how to play.
import cli
import net
import tasks
import server/listener
import ./moon
import ./shore { Shared }
import ./talk

type Beat = Duration where 1ms <= it <= 1m

data Options is cli.Cli {
  listen: net.Address,  // where players connect
  beat: Beat = 1500ms,  // how long each action takes
}

// The exit code is 2 for a bad option, and 1 for any other failure.
fn main() {
  Options { listen: address, beat } = cli.read<Options>("sea")
  with Shared = shore.new(beat) {
    has_listened = listener.serve(
      address.host,
      address.port,
      talk.options,
      port => Console.line("listening on {address.line_with_port(port)}"),
      connection => talk.handle_connection(edit connection),
      talk.send_goodbye,
      background: () => moon.run(beat),
    )
    if not has_listened { tasks.quit(1) }
  }
}
