// Tries what secrecy.stet proves, on whole tides.
import random
import ./actions { Action }
import ./ebb { Unmasked }
import ./shore { Rig }
import ./staging { first_season, memory_of_only, seeded }
import ./tide { beats_per_tide }

// What each figure tries on each beat, by its name.
type Script = Map<Text, List<Action>>

type Session {
  transcript: Text = "",  // all that I was sent, but for the ebbs
  tried: Script = Map(),
}

// I play two tides. If there's a script, the other people act it out, and others come and go.
fn play(people: tide.Headcount, seed: Int, memory: Memory, script: Script?) -> Session {
  var rig = Rig.empty(), rng = random.new(seed), session = Session {}
  if script is not none {
    rig.arrive("passer-by")
    rig.leave("passer-by")
  }

  rig.arrive("me")
  for number in 1..=2 {
    others = List.filled_by(people - 1, index => "player {index}")
    for other in others { rig.arrive(other) }
    while not rig.count_down() { rig.obey("me", ["look"]) }

    luck = Luck { scenery: rng.next(), secrets: rng.next() }
    var current = Tide(people, first_season.batch_for(number), memory, luck)
    rig.flood(number, ["me"] + others, current.views())
    rig.host(edit current, (host, now) => {
      if script is some(parts) { bustle(edit host, now, others, parts) }
      session.transcript.add(probe(edit host, now, actions.all[rng.below(actions.all.size)]))
    })

    session.transcript.add(probe(edit rig, current, :rest))
    (revealed, _) = current.ebb(number)
    expect revealed.figures.count(figure => figure.truth is :person) == people
    expect rig.ebb(revealed)["me"].starts_with("\nTHE EBB")
    for figure in revealed.figures { session.tried[figure.name] = part_of(figure) }
  }

  session
}

// Without a script, the other people stand still.
fn part_of(figure: Unmasked) -> List<Action> {
  match figure.truth {
    :mimic(borrowings) => borrowings.map(loan => loan.fragment.action)
    :person => List.filled(beats_per_tide, Action.rest)
  }
}

// I type an action, and then everything that gets a reply. Returns all that I've been sent.
fn probe(edit rig: Rig, current: Tide, action: Action) -> Text {
  rig.obey("me", ["stop", action.word(), "look", "who", "where", "hlep", "n 80"])
  for figure in current.beach.figures {
    for verb in ["trust", "doubt", "pledge", "where", "trace"] {
      rig.obey("me", ["{verb} {figure.name}"])
    }
  }

  rig.sent_to("me")
}

// `others` have the seats after mine.
fn bustle(edit rig: Rig, current: Tide, others: [Text], script: Script) {
  (beat, views) = (current.beach.beat, current.views())
  rig.arrive("onlooker")
  rig.obey("onlooker", ["wave"])
  if beat % 10 != 0 { rig.leave("onlooker") }

  // They type a beat at a time, since one refused action would end a longer plan. At some point,
  // each leaves if there's only standing still left to do.
  for index, other in others {
    if not rig.is_here(other) { continue }
    seat = index + 1
    part = script[views[seat].me.name]
    verb = ["doubt", "trust", "pledge"][(beat + seat) % 3]
    rig.obey(other, [part[beat].word(), "{verb} {views[0].me.name}"])
    if beat >= 8 * seat and part[beat..].all(action => action is :rest) { rig.leave(other) }
  }
}

test "a player is sent the same bytes whether it's copies or people who do the same things" {
  set_time_limit(120s)
  seed = each(0..10)
  (few, many) = each((1, 5), (6, 10))

  // Copies that never stir are like people who have left.
  memory = if each(false, true) { memory_of_only(:rest) } else { seeded() }
  quiet = play(few, seed, memory, none)
  busy = play(many, seed, memory, quiet.tried)
  expect quiet.transcript == busy.transcript
  expect quiet.transcript.count("The tide is turning. It ebbs in 15 seconds.") == 2
}
