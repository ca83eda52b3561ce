// Brings the tides in and out. This task owns the Tide, and gives the shore only what each person
// sees, so no connection can reach the secret.
import shared_state
import tasks
import ./archive { Archive, database }
import ./season { Season }
import ./shore { Party, Shared, Shore }
import ./tide { Luck, Tide }

// Beats fall at fixed times. If each began when the last one's work was done, the copies' searches
// would add up over a tide, and a stopwatch could count them.
type Pulse { started: MonotonicTime, beat: Duration }

// Returns false if the server is shutting down.
fn Pulse.wait_for_beat(self) -> Bool {
  elapsed = Clock.monotonic() - @started
  tasks.sleep(elapsed.round_down(@beat) + @beat - elapsed) is :woke
}

pub fn run(beat: Duration) {
  // **Names.** No tide is played until its season has been saved, or a restart could use that
  // season's names again.
  claim before play_tide(played, _, _, _) { archive.begin_season(played) returned true }

  pulse = Pulse { started: Clock.monotonic(), beat }
  season = database.state().next_season()
  var number = season.first_tide
  while wait_out_low_water(pulse) {
    if number == season.first_tide and not archive.begin_season(season) {
      shared_state.change(Shared, (state, tx) => state.hold_back(edit tx))
      continue
    }

    // This comes after that save, so that anyone who arrives during it is in the party.
    party = shared_state.read(Shared, state => state.everyone())
    is_running = tasks.isolated(() => play_tide(season, number, party, pulse)) catch why {
      Log.line("tide {number} was stopped: {why}")
      shared_state.change(Shared, (state, tx) => state.call_off(edit tx, party))
      true
    }

    if not is_running { return }
    number += 1
  }
}

// Waits for the beat on which a tide is due. Returns false if the server is shutting down.
fn wait_out_low_water(pulse: Pulse) -> Bool {
  while pulse.wait_for_beat() {
    if shared_state.change(Shared, (state, _) => state.count_down()) { return true }
  }

  false
}

// Returns false if the server is shutting down.
fn play_tide(season: Season, number: Int, party: Party, pulse: Pulse) -> Bool {
  // **Seats.** The tide and the shore always deal with the same party, and views and choices pass
  // between them unchanged.
  claim before Tide.new(people, batch, _, _) {
    people == party.size and batch == season.batch_for(number)
  }

  claim before Shore.flood(_, _, announced, seated, views) {
    announced == number and seated == party and last Tide.views returned latest and latest == views
  }

  claim before Shore.take_choices(_, seated) { seated == party }
  claim before Tide.advance(_, choices) {
    last Shore.take_choices returned latest and latest == choices
  }

  claim before Shore.show(_, _, seated, views, beats_left) {
    seated == party
      and last Tide.views(viewed) returned latest
      and latest == views
      and viewed.beats_left == beats_left
  }

  claim before Shore.ebb(_, _, seated, ebb) {
    seated == party and last Tide.ebb returned (revealed, _) and revealed == ebb.value
  }

  // **Secrecy.** The scenery and the lots each get a draw of their own, unchanged, so that neither
  // seed says anything about the other.
  claim before Tide.new(_, _, _, seeds) {
    new_seed.calls.size == 2
      and new_seed.calls[0].result == seeds.scenery
      and new_seed.calls[1].result == seeds.secrets
  }

  // **Sight.** Copies are given all that the sea remembers, whatever the party's size.
  claim before Tide.new(_, _, memory, _) {
    last Archive.memory returned remembered and identical(remembered, memory)
  }

  luck = Luck { scenery: new_seed(), secrets: new_seed() }
  var tide = Tide(party.size, season.batch_for(number), database.state().memory(), luck)
  first_views = tide.views()
  shared_state.change(Shared, (state, tx) => state.flood(edit tx, number, party, first_views))

  // This keeps a restart from using the number again, even if the tide is cut off. The first
  // tide's number was saved with its season.
  if number != season.first_tide { archive.save_number(number) }

  // This goes on even if everyone leaves, or those who are waiting would know that they had.
  while tide.beats_left > 0 {
    if not pulse.wait_for_beat() { return false }
    choices = shared_state.change(Shared, (state, _) => state.take_choices(party))
    tide.advance(choices)
    views = tide.views()
    beats_left = tide.beats_left
    shared_state.change(Shared, (state, tx) => state.show(edit tx, party, views, beats_left))
  }

  (revealed, recordings) = tide.ebb(number)
  archive.save_recordings(number, recordings)
  ebb = Frozen.of(revealed)
  shared_state.change(Shared, (state, tx) => state.ebb(edit tx, party, ebb))
  true
}

fn new_seed() -> u64 {
  // **Secrecy.** A seed is eight fresh bytes from the system.
  claim last Random.bytes(8) returned drawn and drawn.le64(0) == result

  Random.bytes(8).load_le64(0)
}
