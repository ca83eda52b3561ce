import ./actions { Gesture }
import ./situation { Situation }
import ./staging {
  actions_in, deeds_on, final_pause, memory_of_only, play_out, recording_of, seeded,
}

test "a new beach looks the same, whoever is on it" (scenery: u64, secrets: u64) {
  alone = Tide(1, 1, seeded(), Luck { scenery, secrets: 0 })
  expect Tide(each(0..=5), 1, seeded(), Luck { scenery, secrets }).beach.figures
    == alone.beach.figures
}

test "a person is as likely to get one figure as another" {
  var counts = [0; 8]
  for secrets in 0..800 {
    counts[
      Tide(2, 1, memory_of_only(:rest), Luck { scenery: 1, secrets: u64(secrets) }).seats[0]
    ] += 1
  }

  expect counts.all(count => 70 <= count <= 130)
}

test "there are always copies, whatever the headcount" {
  people = each(0, 1, 5, 6, 199, 200)
  tide = Tide(people, 1, seeded(), Luck { scenery: 1, secrets: 2 })
  expect tide.minds.count(mind => mind is :person(_, _, _)) == people
  expect 8 * tide.minds.count(mind => mind is :mimic(_)) >= 3 * tide.minds.size
}

test "a sea that has only seen dancing makes copies that only dance" {
  var tide = Tide(1, 1, memory_of_only(:gesture(:dance)), Luck { scenery: 1, secrets: 2 })
  tracks = play_out(edit tide, _ => [none])
  for beat in 0..beats_per_tide {
    expect tracks.count(track => track[beat].did == :gesture(:dance)) == 7
  }
}

test "on a new beach, copies comb, build, gesture and work together" {
  var counts = Map<Action, Int>(), feats = 0
  for seed in 0..4 {
    var tide = Tide(1, 1, seeded(), Luck { scenery: u64(seed + 100), secrets: 7 })
    for action in play_out(edit tide, _ => [none]).flat_map(deeds_on) { counts.increment(action) }
    feats += tide.beach.feats.size
  }

  for action in actions.all { expect counts.has(action) }
  expect (counts.get(:stack) else 0) >= 60 and feats >= 4
}

// Lists what each copy is seen to do on so many new beaches, each with one person who stands still.
fn copies_on_new_beaches(count: Int) -> List<List<Action>> {
  memory = seeded()
  var rng = random.new(1), copies = List<List<Action>>()
  for _ in 0..count {
    var tide = Tide(1, 1, memory, Luck { scenery: rng.next(), secrets: rng.next() })
    var witnessed = play_out(edit tide, _ => [:rest]).map(deeds_on)
    _ = witnessed.remove(tide.seats[0])
    copies.append(witnessed)
  }

  copies
}

// Lists each run of this many gestures in a row.
fn gesture_runs(done: [Action], length: Size) -> List<List<Action>> {
  List
    .filled_by(done.size - length + 1, beat => copy done[beat..beat + length])
    .filter(run => run.all(action => action is :gesture(_)))
}

test "on a new beach, making gestures in a row doesn't mark a person" {
  set_time_limit(180s)
  copies = copies_on_new_beaches(100)
  pairs = copies.map(done => gesture_runs(done, 2))
  expect pairs.count(made => made.any(pair => pair[0] == pair[1])) >= 70
  expect pairs.count(made => made.any(pair => pair[0] != pair[1])) >= 70

  // Whichever two a person makes, alike or not, some copy makes them too.
  for first in Gesture.all {
    for second in Gesture.all {
      expect pairs.any(made => made.has([:gesture(first), :gesture(second)]))
    }
  }

  expect copies.any(done => not gesture_runs(done, 3).is_empty())
  expect copies.sum(done => gesture_runs(done, 1).size) <= 700 * 80 / 5
}

test "the ebb traces all that each copy was seen to do" {
  memory = seeded()
  var tide = Tide(2, 1, memory, Luck { scenery: each(1, 2, 3), secrets: 4 })
  people = tide.views().map(seen => seen.me.name)
  tracks = play_out(edit tide, _ => [:gesture(:wave), none])

  for index, figure in tide.ebb(1).0.figures {
    expect (figure.truth is :person) == people.has(figure.name)
    :mimic(borrowings) = figure.truth else continue
    expect borrowings.size == beats_per_tide
    for beat, loan in borrowings {
      sources = memory.recordings.filter(recording => recording.origin == loan.origin)
      expect sources.size == 1
      witnessed = tracks[index][beat]
      was_refused = witnessed.refusal is not none
      expect witnessed.did
        == if was_refused { :rest } else { sources[0].fragments[loan.beat].action }
    }
  }
}

test "each person's recording has their own deeds under their own name, and no copy has one" {
  var tide = Tide(3, 1, seeded(), Luck { scenery: 1, secrets: each(1, 2, 3) })
  names = tide.views().map(seen => seen.me.name)
  _ = play_out(edit tide, _ => [:gesture(:wave), none, :gesture(:bow)])

  deeds = Map.of(tide.ebb(7).1, kept => (kept.origin, actions_in(kept)))
  expect deeds.size == 2
  expect deeds.get(:visit(7, names[0])) == List.filled(80, Action.gesture(:wave))
  expect deeds.get(:visit(7, names[2])) == List.filled(80, Action.gesture(:bow))
}

// Plays a tide in which each person nods this many times. Returns the seats that were recorded.
fn recorded_seats(deeds: [Int], luck: Luck) -> List<Int> {
  var tide = Tide(deeds.size, 1, memory_of_only(:rest), luck)
  seated = tide.views().map(seen => seen.me.name)
  _ = play_out(edit tide, beat => deeds.map(count => if beat < count {
    :gesture(:nod)
  } else {
    :rest
  }))

  (revealed, recordings) = tide.ebb(1)
  recorded = revealed.figures.filter(figure => figure.was_recorded).map(figure => figure.name)
  expect recordings.size == recorded.size
  expect recorded.all(name => recordings.any(kept => kept.origin == :visit(1, name)))
  recorded.map(name => seated.find(name) else panic("a copy was recorded")).sorted()
}

test "those who did too little take none of the 10 places" (luck: Luck) {
  deeds = List.filled(15, 7) + List.filled(10, 8)
  expect recorded_seats(deeds, luck) == List.filled_by(10, index => 15 + index)
}

type Few = Int where 0 <= it <= 25

test "whoever plays, all the visits that qualify are recorded, up to 10" (
  idle: Few,
  busy: Few,
  luck: Luck,
) {
  var deeds =
    List.filled_by(idle, index => index % 8) + List.filled_by(busy, index => 8 + 3 * index)
  var rng = random.new(luck.scenery)
  rng.shuffle(edit deeds)
  seats = recorded_seats(deeds, luck)
  expect seats.size == min(busy, 10) and seats.all(seat => deeds[seat] >= 8)
}

test "each of 20 visits is kept about half of the time, whenever it began and however long it was" {
  set_time_limit(120s)
  deeds = List.filled_by(20, seat => 8 + seat)
  var counts = [0; 20]
  for secrets in 0..200 {
    for seat in recorded_seats(deeds, Luck { scenery: 1, secrets: u64(secrets) }) {
      counts[seat] += 1
    }
  }

  expect counts.all(count => 75 <= count <= 125)
}

type Pause = Int where 0 <= it <= 20
type Habits = List<(Pause, Action)> where it.size <= 4
type Visits = List<Habits> where 1 <= it.size <= 3

// A visitor who nods, and then pauses before each action. Their longest pause may come last.
fn visit_with(habits: Habits, number: Int) -> Recording {
  var done: List<Action> = [:gesture(:nod)]
  for (pause, action) in habits { done += List.filled(pause, Action.rest) + [action] }

  moments = List.filled_by(done.size, beat => {
    (Situation { latest_age: min(final_pause(done[..beat]), situation.a_while) }, done[beat])
  })

  recording_of(moments, :visit(number, "Eve"))
}

test "whatever was recorded, no copy waits on once it has stood still for as long as its lender" (
  visits: Visits,
  luck: Luck,
) {
  recordings = List.filled_by(visits.size, number => visit_with(visits[number], number))
  var tide = Tide(0, 1, Memory { recordings }, luck)
  witnessed = play_out(edit tide, _ => []).map(deeds_on)

  for index, figure in tide.ebb(1).0.figures {
    :mimic(borrowings) = figure.truth else panic("nobody played")
    for beat, loan in borrowings {
      if loan.fragment.action is not :rest { continue }
      :visit(number, _) = loan.origin else panic("there are no seeded examples")
      expect final_pause(witnessed[index][..beat + 1])
        <= final_pause(actions_in(recordings[number])[..loan.beat + 1])
    }
  }
}
