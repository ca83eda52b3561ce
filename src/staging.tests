// Helpers that tests share, for setting up beaches, tides and recordings.
import ./actions { Action }
import ./beach { Beach, Figure }
import ./ground { Ground, Thing }
import ./memory { Fragment, Memory, Origin, Recording }
import ./recorder { Recorder }
import ./sand { Offset, Spot, Stretches }
import ./season { Season }
import ./seeds
import ./situation { Situation }
import ./tide { beats_per_tide, Tide }
import ./view { View }

// ## Beaches

pub const cast: List<Text> = ["Ann", "Bob", "Cat", "Dan", "Eve", "Una", "Vera", "Wyn"]

// Builds a beach from a picture of its north-west corner, where the cast go by their initials.
pub fn stage(rows: [Str]) -> Beach {
  var figures = List<Figure>(), things = Map<Spot, Thing>()
  for y, row in rows {
    for x, symbol in row.bytes {
      at = Spot { x, y }
      for name in cast {
        if name[0] == symbol { figures.push(Figure { name, at }) }
      }

      for thing in Thing.all {
        if thing.symbol[0] == symbol { things[at] = thing }
      }
    }
  }

  Beach.arranged(Ground.calm(things), figures.sorted_by(figure => figure.name))
}

// A beach on which these figures all stand together, so that each has met all of the others.
pub fn huddle(names: [Text]) -> Beach {
  Beach.arranged(Ground.calm(Map()), names.map(name => Figure { name, at: Spot { x: 0, y: 0 } }))
}

// Moves everything on a staged beach this many paces east, onto a beach of this width.
pub fn moved(beach: Beach, east: Int, stretches: Stretches) -> Beach {
  shift = Offset { east, south: 0 }
  var things = Map<Spot, Thing>()
  for x in 0..sand.stretch_width {
    for y in 0..sand.depth {
      spot = Spot { x, y }
      if beach.ground.at(spot) is some(thing) { things[spot.plus(shift)] = thing }
    }
  }

  figures = beach.figures.map(figure => Figure { ..figure, at: figure.at.plus(shift) })
  Beach.arranged(Ground.calm(things, stretches), figures)
}

// ## Tides

pub const first_season = Season { number: 1, first_tide: 1 }

// Plays a new tide to its end. Before each beat, `choose` gets the beat's number, from 0, and
// returns each seat's choice. The result has a track for each figure: how it was after each beat.
pub fn play_out(edit tide: Tide, choose: fn(Size) -> List<Action?>) -> List<List<Figure>> {
  var tracks = List.filled(tide.beach.figures.size, List<Figure>())
  while tide.beats_left > 0 {
    tide.advance(choose(tide.beach.beat))
    for index, figure in tide.beach.figures { tracks[index].push(figure) }
  }

  tracks
}

// What a figure was seen to do.
pub fn deeds_on(track: [Figure]) -> List<Action> { track.map(figure => figure.did) }

// ## Recordings

// Records Ann as she tries these things in the north-west corner. If there's something for Bob to
// do, he stands beside her and does it on every beat.
pub fn record_ann(attempts: [Action], bob: Action? = none) -> Recording? {
  var beach = stage([if bob is none { "A" } else { "AB" }])
  var recorder = Recorder(View(beach, 0))
  for hers in attempts {
    beach.advance([some(hers), bob].filter_map(action => action))
    recorder.note(View(beach, 0))
  }

  recorder.finish(:visit(1, "Ann"))
}

pub fn recording_of(
  moments: [(Situation, Action)],
  origin: Origin = :visit(1, "Eve"),
) -> Recording {
  fragments = moments.map(((situation, action)) => Fragment { situation, action })
  Recording { origin, fragments }
}

// A sea that remembers just one visit.
pub fn memory_of(moments: [(Situation, Action)]) -> Memory {
  Memory { recordings: [recording_of(moments)] }
}

// The visit lasts a whole tide. A shorter one wouldn't let a copy wait for that long.
pub fn memory_of_only(action: Action) -> Memory {
  memory_of(List.filled(beats_per_tide, (Situation {}, action)))
}

pub fn seeded() -> Memory { Memory { recordings: seeds.recordings() } }

pub fn actions_in(recording: Recording) -> List<Action> {
  recording.fragments.map(fragment => fragment.action)
}

// ## Pauses

// How many waits in a row these actions end with.
pub fn final_pause(done: [Action]) -> Int {
  done.size - 1 - (done.find_last_where(action => action is not :rest) else -1)
}

pub fn longest_pause(done: [Action]) -> Int {
  List.filled_by(done.size, beat => final_pause(done[..beat + 1])).max() else 0
}

pub fn longest_pause_in(memory: Memory) -> Int {
  memory.recordings.map(recording => longest_pause(actions_in(recording))).max() else 0
}
