// Scores one player's tide. That waits for the ebb, since a score would unmask a partner.
import ./ballot { Guess, Poll }
import ./ebb { Ebb, Unmasked }

const per_shell = 1
const per_task_with_person = 10
const per_task_with_copy = -5
const guess_stake = 10  // how far apart a right guess and a wrong one are, before rounding

// How many of a tide's figures are people and how many are copies, not counting the guesser's.
pub data Odds { people: Size, copies: Size }

pub spec fn others(revealed: Ebb, name: Text) -> [Unmasked] {
  revealed.figures.filter(figure => figure.name != name)
}

pub fn Odds.new(revealed: Ebb, guesser: Text) -> Odds {
  claim result.people == others(revealed, guesser).count(figure => figure.truth is :person)
  claim result.people + result.copies == others(revealed, guesser).size

  Odds {
    people: revealed.figures.count(figure => figure.name != guesser and figure.truth is :person),
    copies: revealed.figures.count(figure => figure.name != guesser and figure.truth is :mimic(_)),
  }
}

// This is the table in README.md.
pub spec fn worth(is_trusted: Bool, was_person: Bool, odds: Odds) -> Int {
  crowd = max(odds.people + odds.copies, 1)
  match (is_trusted, was_person) {
    (true, true) => 10 * odds.copies / crowd
    (true, false) => min((-10 * odds.people).floor_div(crowd), -1)
    (false, false) => 10 * odds.people / crowd
    (false, true) => min((-10 * odds.copies).floor_div(crowd), -1)
  }
}

// The likelier a guess was to be right, the less it pays and the more it costs.
pub fn Odds.points(self, guess: Guess, is_right: Bool) -> Int {
  require @people + @copies > 0
  claim result == worth(guess is :trust, is_right == (guess is :trust), self)

  share = match (guess, is_right) {
    (:trust, true) => @copies
    (:trust, false) => -@people
    (:doubt, true) => @people
    (:doubt, false) => -@copies
  }

  points = (guess_stake * share).floor_div(@people + @copies)
  if is_right { points } else { min(points, -1) }
}

// A guess about this figure, and what it earned.
pub data Marked { name: Text, is_right: Bool, points: Int }

pub table Fate | points: Int {
  returned     | 15
  unreturned   | 0
  to_a_copy    | -5
}

// A pledge to this figure, and what came of it.
pub data Pledge { name: Text, fate: Fate }

// A partner is listed once for each task.
pub data Score {
  stacked: Int,
  real_partners: List<Text>,
  false_partners: List<Text>,
  guesses: List<Marked>,
  pledge: Pledge?,
}

pub spec fn is_person_in(revealed: Ebb, name: Text) -> Bool {
  any figure in revealed.figures { figure.name == name and figure.truth is :person }
}

pub spec fn total_worth(guesses: Map<Text, Guess>, revealed: Ebb, odds: Odds) -> Int {
  guesses.keys().sum(name => worth(guesses.get(name) == :trust, is_person_in(revealed, name), odds))
}

pub spec fn Score.for_guesses(self) -> Int { @guesses.sum(marked => marked.points) }

pub fn Score.new(revealed: Ebb, player: Unmasked, poll: Poll) -> Score {
  spec guesses = poll.ballot(player.name).guesses

  // **Tasks.** A task pays if the partner was a person, and never otherwise. Every task counts
  // once, even several with the same partner.
  claim result.real_partners == player.partners.filter(name => is_person_in(revealed, name))
  claim result.false_partners == player.partners.filter(name => not is_person_in(revealed, name))

  // **Guesses.** So does every guess. It's right if it trusts a person or doubts a copy.
  claim result.guesses.map(marked => marked.name) == guesses.keys()
  claim every marked in result.guesses {
    marked.is_right == ((guesses.get(marked.name) == :trust) == is_person_in(revealed, marked.name))
  }

  claim result.stacked == player.stacked

  // Each is paid by the odds among all of the other figures.
  claim result.for_guesses() == total_worth(guesses, revealed, Odds(revealed, player.name))

  // **Pledges.** One is returned if it's to a person whose own pledge is to me.
  claim result.pledge?.name == poll.ballot(player.name).pledged
  claim if result.pledge is some(pledge) {
    (pledge.fate is :to_a_copy) == not is_person_in(revealed, pledge.name)
      and (pledge.fate is :returned)
        == (is_person_in(revealed, pledge.name) and poll.ballot(pledge.name).pledged == player.name)
  }

  ballot = poll.ballot(player.name)
  odds = Odds(revealed, player.name)
  Score {
    stacked: player.stacked,
    real_partners: player.partners.filter(name => revealed.was_person(name)),
    false_partners: player.partners.filter(name => not revealed.was_person(name)),
    guesses: ballot.guesses.keys().map(name => mark(revealed, odds, name, ballot.guesses[name])),
    pledge: ballot.pledged.map(name => Pledge {
      name,
      fate: fate(revealed, poll, player.name, name),
    }),
  }
}

fn mark(revealed: Ebb, odds: Odds, name: Text, guess: Guess) -> Marked {
  is_right = guess == right_guess(revealed, name)
  Marked { name, is_right, points: odds.points(guess, is_right) }
}

fn fate(revealed: Ebb, poll: Poll, pledger: Text, chosen: Text) -> Fate {
  if not revealed.was_person(chosen) { return :to_a_copy }
  if poll.has_pledged(chosen, pledger) { :returned } else { :unreturned }
}

fn right_guess(revealed: Ebb, name: Str) -> Guess {
  if revealed.was_person(name) { :trust } else { :doubt }
}

pub fn Score.points(self) -> Int {
  claim result
    == @stacked
      + 10 * @real_partners.size
      - 5 * @false_partners.size
      + @for_guesses()
      + 15 * Int(@pledge?.fate == :returned)
      - 5 * Int(@pledge?.fate == :to_a_copy)

  @stacked * per_shell
    + @real_partners.size * per_task_with_person
    + @false_partners.size * per_task_with_copy
    + total(@guesses)
    + (@pledge?.fate.points else 0)
}

fn total(guesses: [Marked]) -> Int { guesses.sum(marked => marked.points) }

// Explains the points, leaving out whatever didn't happen.
pub fn Score.lines(self) -> List<Text> {
  shells: Text? = if @stacked == 0 {
    none
  } else {
    line(@stacked * per_shell, "You stacked {@stacked.with_noun("shell", "shells")}")
  }

  [
    shells,
    task_line(@real_partners, per_task_with_person, "The sea spares what you did with"),
    task_line(@false_partners, per_task_with_copy, "The sea takes back what you did with"),
    guess_line(@guesses.filter(marked => marked.is_right), "You were right about"),
    guess_line(@guesses.filter(marked => not marked.is_right), "You were wrong about"),
    @pledge.map(pledge_line),
  ].filter_map(text => text)
}

fn task_line(names: [Text], points_each: Int, words: Str) -> Text? {
  if names.is_empty() { none } else { line(names.size * points_each, "{words} {names.join(", ")}") }
}

fn guess_line(guesses: [Marked], words: Str) -> Text? {
  if guesses.is_empty() { return none }
  line(total(guesses), "{words} {guesses.map(marked => marked.name).join(", ")}")
}

fn pledge_line(pledge: Pledge) -> Text {
  line(pledge.fate.points, match pledge.fate {
    :returned => "You and {pledge.name} pledged to each other"
    :unreturned => "{pledge.name} didn't return your pledge"
    :to_a_copy => "You pledged yourself to {pledge.name}, a copy"
  })
}

fn line(points: Int, words: Str) -> Text {
  signed = if points > 0 { "+{points}" } else { "{points}" }
  "{signed.pad_start(5)}  {words}."
}
