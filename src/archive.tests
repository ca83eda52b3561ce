import random
import system { FakeDisk }
import ./actions { Action }
import ./memory { Bookmark, Origin }
import ./staging { memory_of_only, play_out, record_ann }
import ./tide { Luck, Tide }

with Fs, Disk, FileInfo, FileControl = FakeDisk.new()

// Ann waves eight times, waits at beats 9 to 58, and bows.
fn visit_with_a_long_pause() -> Recording {
  plan =
    List.filled(8, Action.gesture(:wave)) + List.filled(50, Action.rest) + [Action.gesture(:bow)]
  record_ann(plan) else panic("it wasn't recorded")
}

fn expect_fifty_waits(memory: Memory) {
  var rng = random.new(1)
  last_wait = Bookmark { recording: memory.recordings.size - 1, beat: 57 }
  now = memory.fragment(last_wait).situation
  expect memory.recall(now, last_wait, 49, [:rest], edit rng) == last_wait
  expect memory.fragment(memory.recall(now, last_wait, 50, [:rest], edit rng)).action != :rest
}

test "a pause of 50 beats lends a 50th wait and not a 51st, also after a restart" {
  with saved_state.Store = database.open_in("data") {
    save_recordings(1, [visit_with_a_long_pause()])
    expect_fifty_waits(database.state().memory())
    database.close()
  }

  with saved_state.Store = database.open_in("data") {
    expect_fifty_waits(database.state().memory())
  }
}

fn visits_in(archive: Archive) -> List<Origin> {
  archive.memory().recordings.map(kept => kept.origin).filter(origin => origin is :visit(_, _))
}

// Saves this many visits as tide 1, as a server could before there was a limit for one tide.
fn save_old_visits(count: Size) {
  fragments = memory_of_only(:gesture(:nod)).recordings[0].fragments
  database.change(rules.no_caller(), (archive, _) => {
    archive.last_tide = 1
    for index in 0..count {
      archive.recordings.insert((1, index), Recording { origin: :visit(1, "{index}"), fragments })
    }
  })
}

test "a tide of 200 dancers adds 10 recordings, and only the oldest make way for them" {
  (had, forgotten) = each((30, 0), (200, 10))
  with saved_state.Store = database.open_in("data") {
    save_old_visits(had)
    database.close()
  }

  var earlier = List<Origin>()
  with saved_state.Store = database.open_in("data") {
    earlier = visits_in(database.state().value)
    expect earlier.size == had

    var crowded = Tide(200, 2, memory_of_only(:rest), Luck { scenery: 1, secrets: 2 })
    _ = play_out(edit crowded, _ => List.filled(200, Action.gesture(:dance)))
    save_recordings(2, crowded.ebb(2).1)
    database.close()
  }

  with saved_state.Store = database.open_in("data") {
    visits = visits_in(database.state().value)
    expect visits.count(origin => origin is :visit(2, _)) == 10
    expect visits.filter(origin => origin is :visit(1, _)) == earlier[forgotten..]
  }
}
