import random
import system { FakeDisk }
import ./actions { Action }
import ./memory { Trace }
import ./recorder { Recorder }
import ./staging { stage }
import ./view { View }

with Fs, Disk, FileInfo, FileControl = FakeDisk.new()

// Ann waves eight times, waits at beats 9 to 58, and bows.
fn visit_with_a_long_pause() -> Recording {
  var beach = stage(["A"])
  var recorder = Recorder(View(beach, 0))
  plan =
    List.filled(8, Action.gesture(:wave)) + List.filled(50, Action.rest) + [Action.gesture(:bow)]
  for action in plan {
    beach.advance([action])
    recorder.note(View(beach, 0))
  }

  recorder.finish(:visit(1, "Ann")) else panic("it wasn't recorded")
}

fn expect_fifty_waits(memory: Memory) {
  var rng = random.new(1)
  last_wait = Trace { recording: memory.recordings.size - 1, beat: 57 }
  now = memory.fragment(last_wait).situation
  expect memory.recall(now, last_wait, 49, [:rest], edit rng) == last_wait
  expect memory.fragment(memory.recall(now, last_wait, 50, [:rest], edit rng)).action != :rest
}

test "a pause of 50 beats lends a 50th wait and not a 51st, also after a restart" {
  with saved_state.Store = database.open_in("data") {
    save(1, [visit_with_a_long_pause()])
    expect_fifty_waits(database.state().memory())
    database.close()
  }

  with saved_state.Store = database.open_in("data") {
    expect_fifty_waits(database.state().memory())
  }
}
