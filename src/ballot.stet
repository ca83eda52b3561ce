// What each person privately makes of the other figures in a tide.

pub table Guess | noun: Str {
  trust         | "a person"
  doubt         | "a copy"
}

// Figures go by their names.
pub type Ballot {
  pub readonly guesses: Map<Text, Guess> = Map(),
  pub readonly pledged: Text? = none,
}
  // **Pledges.** Nobody can hedge, by doubting the figure that they're pledged to.
  claim if @pledged is some(name) { @guesses.get(name) == :trust }

pub fn Ballot.new() -> Ballot {
  claim result.guesses.is_empty() and result.pledged is none

  Ballot {}
}

pub fn Ballot.guess(edit self, name: Text, guess: Guess) {
  claim has_only_guessed(old self, self, name, guess)

  // **Pledges.** Doubting the pledged figure withdraws the pledge, and no other guess affects it.
  claim if guess is :doubt and old @pledged == name {
    @pledged is none
  } else {
    @pledged == old @pledged
  }

  @guesses[name] = guess
  if guess is :doubt and @pledged == name { @pledged = none }
}

pub fn Ballot.pledge(edit self, name: Text) {
  // **Pledges.** This replaces any earlier one, whose figure stays trusted.
  claim @pledged == name and has_only_guessed(old self, self, name, :trust)

  @guesses[name] = :trust
  @pledged = name
}

spec fn has_only_guessed(before: Ballot, after: Ballot, name: Text, guess: Guess) -> Bool {
  after.guesses.get(name) == guess and every other: Text {
    other == name or after.guesses.get(other) == before.guesses.get(other)
  }
}

// A ballot, and the name of the person whose it is.
pub data SignedBallot { name: Text, ballot: Ballot }

// The final ballots of a tide, by their owners' names. Someone who left just as it came in has
// none.
pub data Poll { ballots: Map<Text, Ballot> = Map() }

pub fn Poll.ballot(self, owner: Text) -> Ballot { @ballots.get(owner) else Ballot() }

pub fn Poll.guess(self, guesser: Text, figure: Text) -> Guess? {
  (try @ballots.get(guesser)).guesses.get(figure)
}

pub fn Poll.has_pledged(self, pledger: Text, figure: Text) -> Bool {
  @ballots.get(pledger) is some(ballot) and ballot.pledged == figure
}

pub fn Poll.count_trusting(self, figure: Text) -> Int {
  @ballots.count((_, ballot) => ballot.guesses.get(figure) == :trust)
}
