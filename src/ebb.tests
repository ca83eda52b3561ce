const widow = Origin.seeded(2, "the Widow")
const eve = Origin.visit(4, "Eve")

fn loan(origin: Origin, beat: Size, action: Action, cue: Gesture? = none) -> Borrowing {
  Borrowing { origin, beat, fragment: Fragment { situation: Situation { cue }, action } }
}

const cat = Unmasked {
  name: "Cat",
  truth: :mimic([
    loan(eve, 0, :step(:east)),
    loan(widow, 10, :step(:east)),
    loan(widow, 11, :step(:north)),
    loan(widow, 12, :gesture(:bow)),
    loan(eve, 30, :gesture(:bow), cue: :wave),
  ]),
}

test "the ebb names everyone, and credits the mannerisms of the copies that were met" {
  figures: List<Unmasked> = [
    Unmasked { name: "Ann", truth: :person },
    Unmasked { name: "Bob", truth: :person },
    cat,
    Unmasked { ..cat, name: "Dan" },
    Unmasked { name: "Fay", truth: :person },
  ]
  expect Ebb { tide: 5, figures }.who_was_who("Ann", ["Bob", "Cat"], [eve]).lines() == [
    "THE EBB of tide 5",
    "Bob was a person.",
    "Cat was a copy.",
    "  its walk: 2 of 3 steps from the Widow (seed 2)",
    "  its bow: from the Widow (seed 2), YOU (as Eve, tide 4)",
    "People you never met: Fay.",
    "Copies you never met: Dan.",
    "Type trace NAME to see where a copy got each thing that it did.",
  ]
}

test "a trace has a line for every beat" {
  lines = cat.history([]).lines()
  expect lines.size == 6
  expect lines[2] == "   2 east    the Widow (seed 2) at beat 11, all alone"
  expect lines[5] == "   5 bow     Eve (tide 4) at beat 31, after someone's wave"
}

fn account_of(borrowings: [Borrowing]) -> List<Text> {
  figure = Unmasked { name: "Cat", truth: :mimic(borrowings) }
  Ebb { tide: 5, figures: [figure] }.who_was_who("Ann", ["Cat"], []).lines().map(line => line)
}

test "a walk that's pieced together from many visits isn't put down to one" {
  walkers = [eve, Origin.visit(1, "Fay"), widow, Origin.visit(2, "Gil"), widow]
  expect account_of(walkers.map(origin => loan(origin, 0, :step(:east))))
    .has("  its walk: 2 of 5 steps from the Widow (seed 2)")
}

type Lender = Int where 0 <= it <= 3

test "whatever a copy borrowed, the ebb's account of it is true" (loans: List<(Lender, Action)>) {
  account = account_of(loans.map(((tide, action)) => loan(:visit(tide, "Eve"), 0, action)))
  for gesture in Gesture.all {
    line = account.first_where(text => text.starts_with("  its {gesture.name}:")) else ""
    for tide in 0..=3 {
      expect line.contains("Eve (tide {tide})") == loans.has((tide, Action.gesture(gesture)))
    }
  }

  steps = loans.filter(((_, action)) => action is :step(_))
  shares = List.filled_by(4, tide => steps.count(((lender, _)) => lender == tide))
  walks = account.filter(text => text.starts_with("  its walk:"))
  expect walks.size == min(steps.size, 1)
  for line in walks {
    tide = line.last_bytes(2).first_bytes(1).to_int() else panic("no visit is credited")
    expect line.contains(" {shares[tide]} of {steps.size} step") and shares.max() == shares[tide]
  }
}
