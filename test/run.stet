// Fills the built server with players over real sockets. slow/full_sea.stet does the same when the
// sea's memory is full too. The test runner sets PROGRAM and PORT.
import exec
import net
import settings
import tasks
import unix

const players = 200
const plan = "wave wait bow wait ".repeat(19) + "\n"

fn read_until(client: net.Conn, marker: Str) -> Text {
  var text = ""
  while not text.contains(marker) {
    text.add((client.next() else panic("the server hung up before {marker}")).utf8_lossy())
  }

  text
}

fn play_tide(client: net.Conn) -> Text {
  flood = read_until(client, "@ you")
  client.add(plan.bytes)

  // This trusts everyone in sight who has an initial of their own, and pledges to the last.
  for initial in "abcdefghijklmnopqrstuvwxyz".chars {
    client.add("pledge {initial}\nwhere {initial}\n".bytes)
  }

  flood + read_until(client, " of {players}.\n")
}

fn name_in(transcript: Str) -> Text {
  (transcript.cut_text("Your name is ").1 else panic("no name was given")).cut('.').0
}

// The best of the tide, with the reader's name in place of YOU.
fn best_in(transcript: Str) -> Text {
  standing = transcript.cut_text("Best of the tide: ").1 else panic("no standing was given")
  standing.cut('.').0.replace("YOU", name_in(transcript))
}

fn main() { play(earlier_tides: 0) }

// Checks two tides, after this many others.
pub fn play(earlier_tides: Int) {
  program = Env.get("PROGRAM") else panic("PROGRAM isn't set")
  port = settings.port("PORT") else panic("PORT isn't set")
  command = exec.any_program(program, ["--listen", "127.0.0.1:{port}", "--beat", "100ms"])
  :started(server) = exec.start(command, exec.Start { output: :pipe, error: :inherit })
    else panic("the server didn't start")
  if Exec.stream(server, :output)?.next() is none { panic("the server didn't start") }

  var clients = List<net.Conn>()
  for _ in 0..players {
    client = net.connect("127.0.0.1", port)
    _ = read_until(client, "The next tide")
    clients.push(client)
  }

  _ = read_until(net.connect("127.0.0.1", port), "The beach is full")

  for _ in 0..earlier_tides {
    _ = tasks.map_index(players, index => play_tide(clients[index]))
  }

  first = tasks.map_index(players, index => play_tide(clients[index]))
  second = tasks.map_index(players, index => play_tide(clients[index]))
  for index in 0..players {
    if name_in(first[index]) == name_in(second[index]) { panic("a player kept their name") }
    if best_in(second[index]) != best_in(second[0]) { panic("two ebbs disagree on the standing") }
    directions = second[index].count("Look for ") + second[index].count("You last saw ")
    if directions != second[index].count("You pledge yourself to ") {
      panic("where and pledge disagree on who has been met")
    }
  }

  if not second.any(text => text.contains("(tide ")) { panic("no copy borrowed from real play") }
  if not (first + second).any(text => text.contains("to each other")) { panic("no pledge paid") }

  // On Windows, :term is a kill.
  stopped = exec.stop(server, :term, 10s)
  if stopped is not :exited(0) and Process.system() is not :windows {
    panic("the server didn't stop cleanly")
  }
}
