// What the sea remembers from one tide to the next, and across restarts.
import server/rules
import server/saved_state
import server/store
import ./memory { Fragment, Memory, Recording }
import ./season { Season }
import ./seeds

// All of these are searched for every figure on every beat, so the oldest are forgotten.
pub const max_recordings = 200

pub type Archive {
  pub readonly last_tide: Int = 0,
  pub readonly last_season: Int = 0,
  recordings: store.Table<(Int, Int), Recording> = store.Table(),  // by tide, oldest first
}

pub Archive is store.Tables

pub Archive is saved_state.Stored {
  fn rules(before: Archive, after: Archive, edit tx: saved_state.Tx) {
    // Otherwise a trace could mean either of two recordings.
    tx.guard_rule("tides are saved in order", after.last_tide >= before.last_tide)
  }
}

pub const database = saved_state.Database<Archive>.new()

pub fn Archive.next_season(self) -> Season {
  Season { number: @last_season + 1, first_tide: @last_tide + 1 }
}

// The seeded examples are never forgotten, so a copy always has something to go on.
pub fn Archive.memory(self) -> Memory {
  Memory { recordings: seeds.recordings() + @recordings.all().values() }
}

fn Archive.add(edit self, tide: Int, recordings: [Recording]) {
  // **Recordings.** No one tide can crowd out the others.
  proved require recordings.size <= 10

  @last_tide = tide  // Saving it at the flood may have failed.
  for index, recording in recordings { @recordings.insert((tide, index), recording) }

  excess = max(@recordings.size() - max_recordings, 0)
  for key in @recordings.all().limit(excess).keys() { @recordings.remove(key) }
}

// ## Saves

// Saves a season with the number of its first tide. Returns false if that tide has to be held back.
pub fn begin_season(season: Season) -> Bool {
  claim if result { saved_state.Database.change returned _ }

  database.change(rules.no_caller(), (archive, _) => {
    archive.last_season = season.number
    archive.last_tide = season.first_tide
  }) catch e {
    Log.line("tide {season.first_tide} is held back, since it may not have been saved: {e}")
    return false
  }

  true
}

// Saves the number of one of a season's later tides. The tide goes on if this fails.
pub fn save_number(tide: Int) {
  database.change(rules.no_caller(), (archive, _) => archive.last_tide = tide) catch e {
    Log.line("tide {tide} may not have been saved: {e}")
  }
}

// The game goes on if this fails, with the recordings that it already had.
pub fn save_recordings(tide: Int, recordings: [Recording]) {
  proved require recordings.size <= 10

  database.change(rules.no_caller(), (archive, _) => archive.add(tide, recordings)) catch e {
    Log.line("tide {tide} may not have been saved: {e}")
  }
}

test "the oldest visits are forgotten, and the seeded examples aren't" {
  var archive = Archive {}
  seeded = seeds.recordings()
  for tide in 1..=205 {
    fragments: List<Fragment> = [seeded[0].fragments[0]]
    archive.add(tide, [Recording { origin: :visit(tide, "Ann"), fragments }])
  }

  origins = archive.memory().recordings.map(recording => recording.origin)
  expect origins.size == seeded.size + 200
  expect origins.has(:visit(6, "Ann")) and not origins.has(:visit(5, "Ann"))
}
