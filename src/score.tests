import ./ballot { Ballot }

const ann = Unmasked { name: "Ann", truth: :person, stacked: 4, partners: ["Bob", "Cat", "Bob"] }

const revealed = Ebb {
  tide: 1,
  figures: [
    ann,
    Unmasked { name: "Bob", truth: :person },
    Unmasked { name: "Cat", truth: :mimic([]) },
    Unmasked { name: "Dan", truth: :mimic([]) },
    Unmasked { name: "Eve", truth: :person },
  ],
}

// Scores a player in a tide in which nobody else guessed.
fn score_for(tide: Ebb, player: Unmasked, guesses: Map<Text, Guess>) -> Score {
  var ballot = Ballot()
  for name, guess in guesses { ballot.guess(name, guess) }
  Score(tide, player, Poll { ballots: Map.of_pairs([(player.name, ballot)]) })
}

test "a score counts shells, partners and guesses" {
  var guesses = Map<Text, Guess>()
  for name in ["Bob", "Cat"] { guesses[name] = :trust }
  for name in ["Dan", "Eve"] { guesses[name] = :doubt }

  score = score_for(revealed, ann, guesses)
  expect score.points() == 19
  expect score.lines() == [
    "   +4  You stacked 4 shells.",
    "  +20  The sea spares what you did with Bob, Bob.",
    "   -5  The sea takes back what you did with Cat.",
    "  +10  You were right about Bob, Dan.",
    "  -10  You were wrong about Cat, Eve.",
  ]
}

expect Score(revealed, revealed.figures[4], Poll {}).lines() == []

// A tide with this many people, who come first, and the copies that make up its crowd.
fn crowd_of(people: Size) -> Ebb {
  figures = List.filled_by(people.ceil_div(5) * 8, index => Unmasked {
    name: "Figure {index}",
    truth: if index < people { :person } else { :mimic([]) },
  })

  Ebb { tide: 1, figures }
}

fn guessing_alike(people: Size, guess: Guess) -> Score {
  crowd = crowd_of(people)
  score_for(crowd, crowd.figures[0], Map.of(crowd.figures[1..], figure => (figure.name, guess)))
}

test "doubting or trusting everyone on sight doesn't pay in a small crowd" {
  (people, doubting, trusting) = each((1, 0, -7), (2, -3, -4), (5, -5, -2))
  expect guessing_alike(people, :doubt).points() == doubting
  expect guessing_alike(people, :trust).points() == trusting
}

test "the same guess about everyone earns nothing, whatever the headcount" {
  guess = each(Guess.all)
  for people in 1..=200 { expect guessing_alike(people, guess).points() <= 0 }
}

test "right guesses have their line even if they earn nothing" {
  expect guessing_alike(1, :doubt).lines()[0].starts_with("    0  You were right about Figure 1, ")
}

test "a guess pays by the odds" {
  (people, guess, of_person, of_copy) = each(
    (6, Guess.trust, 6, -4),
    (6, Guess.doubt, -7, 3),
    (200, Guess.trust, 3, -7),
    (200, Guess.doubt, -4, 6),
  )
  crowd = crowd_of(people)
  for (figure, points) in [(1, of_person), (people, of_copy)] {
    guesses = Map.of_pairs([(crowd.figures[figure].name, guess)])
    expect score_for(crowd, crowd.figures[0], guesses).points() == points
  }
}
