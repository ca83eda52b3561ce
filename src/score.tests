const ann = Unmasked { name: "Ann", truth: :person, stacked: 4, partners: ["Bob", "Cat", "Bob"] }

const revealed = Ebb {
  tide: 1,
  figures: [
    ann,
    Unmasked { name: "Bob", truth: :person },
    Unmasked { name: "Cat", truth: :mimic([]) },
    Unmasked { name: "Dan", truth: :mimic([]) },
    Unmasked { name: "Eve", truth: :person },
  ],
}

test "a score counts shells, partners and guesses" {
  var guesses = Map<Text, Guess>()
  for name in ["Bob", "Cat"] { guesses[name] = :trust }
  for name in ["Dan", "Eve"] { guesses[name] = :doubt }

  score = Score(revealed, ann, guesses)
  expect score.points() == 15
  expect score.lines() == [
    "   +4  You stacked 4 shells.",
    "  +20  The sea spares what you did with Bob, Bob.",
    "   -5  The sea takes back what you did with Cat.",
    "   +6  You were right about Bob, Dan.",
    "  -10  You were wrong about Cat, Eve.",
  ]
}

expect Score(revealed, revealed.figures[4], Map()).lines() == []
