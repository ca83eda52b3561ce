import random
import ./sand { Spot }
import ./staging { memory_of_only, seeded, stage }
import ./tide { Luck, Tide }

// What the first of the party was sent before the ebb, and what each figure tried on each beat.
type Game { transcript: Text, attempts: Map<Text, List<Action>> }

// The first of the party types a line each beat. The rest play from `script`, by their names.
fn play(
  people: tide.Headcount,
  luck: Luck,
  lines: [Text],
  script: Map<Text, List<Action>>,
) -> Game {
  var shore = Shore { beat: 1s }, tx = Tx.for_test()
  party = List.filled_by(people, _ => shore.arrive())
  var current = Tide(people, [], seeded(), luck)
  shore.flood(edit tx, 1, party, current.views())

  for beat, line in lines {
    // They type a beat at a time, since one refused action would end a longer plan.
    for seat, seen in current.views() {
      if script.get(seen.me.name) is some(part) { shore.obey(party[seat], part[beat].word()) }
    }

    for probe in [line, "look", "who"] { shore.obey(party[0], probe) }
    for figure in current.beach.figures {
      for probe in ["trust", "doubt", "trace"] { shore.obey(party[0], "{probe} {figure.name}") }
    }

    current.advance(shore.take_choices(party))
    shore.show(edit tx, party, current.views(), current.beats_left)
  }

  var attempts = Map<Text, List<Action>>()
  for figure in current.ebb(1).0.figures {
    if figure.truth is :mimic(borrowings) {
      attempts[figure.name] = borrowings.map(loan => loan.fragment.action)
    }
  }

  outbox = shore.take_outbox(party[0])
  expect not outbox.is_last
  Game { transcript: outbox.text, attempts }
}

test "a player is sent the same bytes whether it's copies or people who do the same things" {
  seed = each(0..10)
  var rng = random.new(seed)
  lines = List.filled_by(60, _ => actions.all[rng.below(actions.all.size)].word())
  luck = Luck { scenery: rng.next(), secrets: rng.next() }

  with_seven_copies = play(1, luck, lines, Map())
  with_three_copies = play(5, luck, lines, with_seven_copies.attempts)
  expect with_seven_copies.attempts.size == 7 and with_three_copies.attempts.size == 3
  expect with_seven_copies.transcript == with_three_copies.transcript
}

test "a tide that's called off sends its party back to wait for the next" {
  var shore = Shore { beat: 1s }, tx = Tx.for_test()
  ann = shore.arrive()
  shore.flood(edit tx, 1, [ann], [View(stage(["A"]), 0)])
  shore.call_off(edit tx, [ann])
  shore.obey(ann, "look")
  expect shore.take_outbox(ann).text.ends_with("waiting for the tide.\n")

  for _ in 1..ebb_beats { expect shore.count_down() is none }
  expect shore.count_down() is some(party) and party == [ann]
}

fn first_boulder(current: Tide) -> Spot {
  for x in 0..sand.stretch_width {
    for y in 0..sand.depth {
      if current.beach.ground.at(Spot { x, y }) == :boulder { return Spot { x, y } }
    }
  }

  panic("there's no boulder")
}

fn route(from: Spot, to: Spot) -> Text {
  across = if to.x > from.x { "e " } else { "w " }
  down = if to.y > from.y { "s " } else { "n " }
  across.repeat((to.x - from.x).abs()) + down.repeat((to.y - from.y).abs())
}

test "two people who find each other are paid at each ebb" {
  var shore = Shore { beat: 1s }, tx = Tx.for_test()
  party = [shore.arrive(), shore.arrive()]
  for number in 1..=2 {
    var current = Tide(2, [], memory_of_only(:rest), Luck { scenery: u64(number), secrets: 1 })
    shore.flood(edit tx, number, party, current.views())
    for seat, seen in current.views() {
      shore.obey(party[seat], route(seen.me.at, first_boulder(current)) + "lift")
    }

    while current.beats_left > 0 {
      current.advance(shore.take_choices(party))
      shore.show(edit tx, party, current.views(), current.beats_left)
    }

    names = current.views().map(seen => seen.me.name)
    shore.obey(party[0], "trust {names[1]}")
    shore.obey(party[1], "doubt {names[0]}")
    shore.ebb(edit tx, party, Frozen.of(current.ebb(number).0))
    expect shore.take_outbox(party[0]).text.contains("score is 13, which makes {13 * number} ")
    expect shore.take_outbox(party[1]).text.contains("score is 5, which makes {5 * number} ")
  }
}
