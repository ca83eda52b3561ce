const widow = Origin.seeded(2, "the Widow")
const eve = Origin.visit(4, "Eve")

fn loan(origin: Origin, beat: Size, action: Action, cue: Gesture? = none) -> Borrowing {
  Borrowing { origin, beat, fragment: Fragment { situation: Situation { cue }, action } }
}

const cat = Unmasked {
  name: "Cat",
  truth: :mimic([
    loan(eve, 0, :step(:east)),
    loan(widow, 10, :step(:east)),
    loan(widow, 11, :step(:north)),
    loan(widow, 12, :gesture(:bow)),
    loan(eve, 30, :gesture(:bow), cue: :wave),
  ]),
}

test "the ebb names everyone, and credits the mannerisms of the copies that were met" {
  figures: List<Unmasked> = [
    Unmasked { name: "Ann", truth: :person },
    Unmasked { name: "Bob", truth: :person },
    cat,
    Unmasked { ..cat, name: "Dan" },
    Unmasked { name: "Fay", truth: :person },
  ]
  expect Ebb { tide: 5, figures }.who_was_who(Poll {}, "Ann", ["Bob", "Cat"], [eve]).lines() == [
    "THE EBB of tide 5",
    "Bob was a person.",
    "Cat was a copy.",
    "  its walk: 2 of 3 steps from the Widow (seed 2)",
    "  its bow: from YOU (as Eve, tide 4) and 1 more",
    "People you never met: Fay.",
    "Copies you never met: Dan.",
    "Type trace NAME to see where a copy got each thing that it did.",
  ]
}

test "a trace has a line for every beat" {
  lines = cat.trace([]).lines()
  expect lines.size == 6
  expect lines[2] == "   2 east    the Widow (seed 2) at beat 11, all alone"
  expect lines[5] == "   5 bow     Eve (tide 4) at beat 31, after someone's wave"
}

fn account_of(borrowings: [Borrowing], own: [Origin] = []) -> List<Text> {
  figure = Unmasked { name: "Cat", truth: :mimic(borrowings) }
  Ebb { tide: 5, figures: [figure] }.who_was_who(Poll {}, "Ann", ["Cat"], own)
    .lines()
    .map(line => line)
}

test "a walk that's pieced together from many visits isn't put down to one" {
  walkers = [eve, Origin.visit(1, "Fay"), widow, Origin.visit(2, "Gil"), widow]
  expect account_of(walkers.map(origin => loan(origin, 0, :step(:east))))
    .has("  its walk: 2 of 5 steps from the Widow (seed 2)")
}

fn nods_from(origins: [Origin]) -> List<Borrowing> {
  origins.map(origin => loan(origin, 0, :gesture(:nod)))
}

test "a gesture is put down to one source, which is the reader's own if it can be" {
  (poet, mason) = (Origin.seeded(5, "the Poet"), Origin.seeded(1, "the Mason"))
  nods = nods_from([poet, widow, widow, mason])
  expect account_of(nods).has("  its nod: from the Widow (seed 2) and 2 more")
  expect account_of(nods[..2]).has("  its nod: from the Poet (seed 5) and 1 more")
  expect account_of(nods[..1]).has("  its nod: from the Poet (seed 5)")

  alava = Origin.visit(5, "Alava")
  with_mine = nods_from([poet, widow, widow, alava])
  expect account_of(with_mine, [alava]).has("  its nod: from YOU (as Alava, tide 5) and 2 more")
  expect account_of(with_mine, [eve]).has("  its nod: from the Widow (seed 2) and 2 more")
}

type Lender = Int where 0 <= it <= 3

// A plain model of what follows "from", for a gesture that came from these tides in this order.
fn model_credit(tides: [Lender], mine: [Lender]) -> Text {
  is_mine = tides.any(tide => mine.has(tide))
  candidates = tides.filter(tide => mine.has(tide) or not is_mine)
  var best = candidates[0]
  for tide in candidates {
    if tides.count(used => used == tide) > tides.count(used => used == best) { best = tide }
  }

  others = [0, 1, 2, 3].count(tide => tide != best and tides.any(used => used == tide))
  named = if is_mine { "YOU (as Eve, tide {best})" } else { "Eve (tide {best})" }
  if others == 0 { named } else { "{named} and {others} more" }
}

test "whatever a copy borrowed, the ebb's account of it is true" (
  loans: List<(Lender, Action)>,
  nods: List<Lender>,  // so that one gesture often has several sources
  mine: List<Lender>,
) {
  borrowed = loans + nods.map(tide => (tide, Action.gesture(:nod)))
  account = account_of(
    borrowed.map(((tide, action)) => loan(:visit(tide, "Eve"), 0, action)),
    mine.map(tide => Origin.visit(tide, "Eve")),
  )
  for gesture in Gesture.all {
    lines = account.filter(text => text.starts_with("  its {gesture.name}:"))
    tides = borrowed.filter(((_, action)) => action == :gesture(gesture)).map(((tide, _)) => tide)
    expect lines.size == min(tides.size, 1)
    for line in lines {
      expect line == "  its {gesture.name}: from {model_credit(tides, mine)}"
    }
  }

  steps = loans.filter(((_, action)) => action is :step(_))
  shares = List.filled_by(4, tide => steps.count(((lender, _)) => lender == tide))
  walks = account.filter(text => text.starts_with("  its walk:"))
  expect walks.size == min(steps.size, 1)
  for line in walks {
    tide = line.last_bytes(2).first_bytes(1).to_int() else panic("no visit is credited")
    expect line.contains(" {shares[tide]} of {steps.size} step") and shares.max() == shares[tide]
  }
}
