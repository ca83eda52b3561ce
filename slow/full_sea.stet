// Plays test/run.stet's game with the sea's memory full, which is the most work that a tide can be.
// It's too slow for the gate. After `stet build`, run it in an empty folder, with PROGRAM and PORT
// set.
import server/saved_state
import /src/archive { database }
import /src/memory { Recording }
import /src/seeds
import /test/run

// Saves tides 1 to 20, with 10 long visits each. The seeded examples stand in for their play.
fn fill_the_sea() {
  examples = seeds.recordings()
  for tide in 1..=20 {
    archive.save(tide, List.filled_by(10, index => Recording {
      ..examples[(tide * 10 + index) % examples.size],
      origin: :visit(tide, "Visitor {index}"),
    }))
  }
}

fn visits_by_tide() -> Map<Int, Int> {
  var counts = Map<Int, Int>()
  for kept in database.state().memory().recordings {
    if kept.origin is :visit(tide, _) { counts.increment(tide) }
  }

  counts
}

fn main() {
  with saved_state.Store = database.open_in("data") {
    fill_the_sea()
    database.close()
  }

  run.play_two_tides()

  with saved_state.Store = database.open_in("data") {
    counts = visits_by_tide()
    if counts.values() != List.filled(20, 10) or counts.keys()[0] != 3 {
      panic("each tide didn't replace the oldest 10 recordings: {counts}")
    }
  }
}
