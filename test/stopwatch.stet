// The server can't answer anyone while it plays a beat, so a player can time one. That mustn't tell
// them how many of the others are copies. This is a script because time is simulated in tests.
import /src/memory { Memory }
import /src/seeds
import /src/tide { Headcount, Luck, Tide }

const trials = 300

fn time_a_beat(people: Headcount, memory: Memory) -> Duration {
  var current = Tide(people, 1, memory, Luck { scenery: 1, secrets: 2 })
  started = Clock.monotonic()
  current.advance(List.filled(people, none))
  Clock.monotonic() - started
}

fn main() {
  memory = Memory { recordings: seeds.recordings() }

  // A busy machine only adds time, so the quickest trial is the one to compare.
  var alone = forever, in_company = forever
  for _ in 0..trials {
    alone = min(alone, time_a_beat(1, memory))
    in_company = min(in_company, time_a_beat(5, memory))
  }

  Console.print("a beat takes {alone} with seven copies, and {in_company} with three")
  if max(alone, in_company) * 2 > min(alone, in_company) * 3 { panic("that counts the copies") }
}
