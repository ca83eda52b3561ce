// Scores one player's tide. That waits for the ebb, since a score would unmask a partner.
import ./ballot { Guess, Poll }
import ./ebb { Ebb, Unmasked }

const per_shell = 1
const per_task_with_person = 10
const per_task_with_copy = -5
const guess_stake = 10  // how far apart a right guess and a wrong one are, before rounding

// How many of a tide's figures are people and how many are copies, not counting the guesser's.
pub data Odds { people: Size, copies: Size }

pub fn Odds.new(revealed: Ebb, guesser: Str) -> Odds {
  Odds {
    people: revealed.figures.count(figure => figure.name != guesser and figure.truth is :person),
    copies: revealed.figures.count(figure => figure.name != guesser and figure.truth is :mimic(_)),
  }
}

// The likelier a guess was to be right, the less it pays and the more it costs.
pub fn Odds.points(self, guess: Guess, is_right: Bool) -> Int {
  require @people + @copies > 0

  share = match (guess, is_right) {
    (:trust, true) => @copies
    (:trust, false) => -@people
    (:doubt, true) => @people
    (:doubt, false) => -@copies
  }

  points = (guess_stake * share).floor_div(@people + @copies)
  if is_right { points } else { min(points, -1) }
}

// A guess about this figure, and what it earned.
pub data Marked { name: Text, points: Int }

pub table Fate | points: Int {
  returned     | 15
  unreturned   | 0
  to_a_copy    | -5
}

// A pledge to this figure, and what came of it.
pub data Pledge { name: Text, fate: Fate }

// A partner is listed once for each task.
pub data Score {
  stacked: Int,
  real_partners: List<Text>,
  false_partners: List<Text>,
  guessed_right: List<Marked>,
  guessed_wrong: List<Marked>,
  pledge: Pledge?,
}

pub spec fn is_person_in(revealed: Ebb, name: Text) -> Bool {
  any figure in revealed.figures { figure.name == name and figure.truth is :person }
}

pub fn Score.new(revealed: Ebb, player: Unmasked, poll: Poll) -> Score {
  spec guesses = poll.ballot(player.name).guesses

  // **Tasks.** A task pays if the partner was a person, and never otherwise.
  claim every name: Text {
    result.real_partners.has(name)
      == (player.partners.has(name)
        and any figure in revealed.figures { figure.name == name and figure.truth is :person })
  }

  // Someone who only worked with copies, and guessed nothing, earns no more than their shells.
  claim if result.real_partners.is_empty() and guesses.is_empty() {
    result.points() <= player.stacked
  }

  // Every task counts once, one way or the other, even several with the same partner.
  claim result.real_partners == player.partners.filter(name => is_person_in(revealed, name))
  claim result.false_partners == player.partners.filter(name => not is_person_in(revealed, name))

  // **Guesses.** So does every guess. It's right if it trusts a person or doubts a copy.
  claim result.guessed_right.map(marked => marked.name)
    == guesses.keys().filter(name => (guesses.get(name) == :trust) == is_person_in(revealed, name))
  claim result.guessed_wrong.map(marked => marked.name)
    == guesses.keys().filter(name => (guesses.get(name) == :trust) != is_person_in(revealed, name))
  claim result.stacked == player.stacked

  ballot = poll.ballot(player.name)
  odds = Odds(revealed, player.name)
  var guessed_right = List<Marked>(), guessed_wrong = List<Marked>()
  for name, guess in ballot.guesses {
    is_right = guess == right_guess(revealed, name)
    marked = Marked { name, points: odds.points(guess, is_right) }
    if is_right { guessed_right.push(marked) } else { guessed_wrong.push(marked) }
  }

  Score {
    stacked: player.stacked,
    real_partners: player.partners.filter(name => revealed.was_person(name)),
    false_partners: player.partners.filter(name => not revealed.was_person(name)),
    guessed_right,
    guessed_wrong,
    pledge: ballot.pledged.map(name => Pledge {
      name,
      fate: fate(revealed, poll, player.name, name),
    }),
  }
}

fn fate(revealed: Ebb, poll: Poll, pledger: Text, chosen: Text) -> Fate {
  if not revealed.was_person(chosen) { return :to_a_copy }
  if poll.has_pledged(chosen, pledger) { :returned } else { :unreturned }
}

fn right_guess(revealed: Ebb, name: Str) -> Guess {
  if revealed.was_person(name) { :trust } else { :doubt }
}

pub fn Score.points(self) -> Int {
  claim result
    == @stacked
      + 10 * @real_partners.size
      - 5 * @false_partners.size
      + (@guessed_right + @guessed_wrong).sum(marked => marked.points)
      + 15 * Int(@pledge?.fate == :returned)
      - 5 * Int(@pledge?.fate == :to_a_copy)

  @stacked * per_shell
    + @real_partners.size * per_task_with_person
    + @false_partners.size * per_task_with_copy
    + total(@guessed_right)
    + total(@guessed_wrong)
    + (@pledge?.fate.points else 0)
}

fn total(guesses: [Marked]) -> Int { guesses.sum(marked => marked.points) }

// Explains the points, leaving out whatever didn't happen.
pub fn Score.lines(self) -> List<Text> {
  shells: Text? = if @stacked == 0 {
    none
  } else {
    line(@stacked * per_shell, "You stacked {@stacked.with_noun("shell", "shells")}")
  }

  [
    shells,
    task_line(@real_partners, per_task_with_person, "The sea spares what you did with"),
    task_line(@false_partners, per_task_with_copy, "The sea takes back what you did with"),
    guess_line(@guessed_right, "You were right about"),
    guess_line(@guessed_wrong, "You were wrong about"),
    @pledge.map(pledge_line),
  ].filter_map(text => text)
}

fn task_line(names: [Text], points_each: Int, words: Str) -> Text? {
  if names.is_empty() { none } else { line(names.size * points_each, "{words} {names.join(", ")}") }
}

fn guess_line(guesses: [Marked], words: Str) -> Text? {
  if guesses.is_empty() { return none }
  line(total(guesses), "{words} {guesses.map(marked => marked.name).join(", ")}")
}

fn pledge_line(pledge: Pledge) -> Text {
  line(pledge.fate.points, match pledge.fate {
    :returned => "You and {pledge.name} pledged to each other"
    :unreturned => "{pledge.name} didn't return your pledge"
    :to_a_copy => "You pledged yourself to {pledge.name}, a copy"
  })
}

fn line(points: Int, words: Str) -> Text {
  signed = if points > 0 { "+{points}" } else { "{points}" }
  "{signed.pad_start(5)}  {words}."
}
