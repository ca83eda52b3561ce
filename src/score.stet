// Scores one player's tide. That waits for the ebb, since a score would unmask a partner.
import ./ebb { Ebb, Unmasked }

const per_shell = 1
const per_task_with_person = 10
const per_task_with_copy = -5
const per_right_guess = 3
const per_wrong_guess = -5

pub table Guess | noun: Str {
  trust         | "a person"
  doubt         | "a copy"
}

// A partner is listed once for each task.
pub data Score {
  stacked: Int,
  real_partners: List<Text>,
  false_partners: List<Text>,
  guessed_right: List<Text>,
  guessed_wrong: List<Text>,
}

pub spec fn is_person_in(revealed: Ebb, name: Text) -> Bool {
  any figure in revealed.figures { figure.name == name and figure.truth is :person }
}

pub fn Score.new(revealed: Ebb, player: Unmasked, guesses: Map<Text, Guess>) -> Score {
  // **Tasks.** A task pays if the partner was a person, and never otherwise.
  claim every name: Text {
    result.real_partners.has(name)
      == (player.partners.has(name)
        and any figure in revealed.figures { figure.name == name and figure.truth is :person })
  }

  // Someone who only worked with copies, and guessed nothing, earns no more than their shells.
  claim if result.real_partners.is_empty() and guesses.is_empty() {
    result.points() <= player.stacked
  }

  // Every task counts once, one way or the other, even several with the same partner.
  claim result.real_partners == player.partners.filter(name => is_person_in(revealed, name))
  claim result.false_partners == player.partners.filter(name => not is_person_in(revealed, name))

  // **Guesses.** So does every guess. It's right if it trusts a person or doubts a copy.
  claim result.guessed_right
    == guesses.keys().filter(name => (guesses.get(name) == :trust) == is_person_in(revealed, name))
  claim result.guessed_wrong
    == guesses.keys().filter(name => (guesses.get(name) == :trust) != is_person_in(revealed, name))
  claim result.stacked == player.stacked

  guessed = guesses.keys()
  Score {
    stacked: player.stacked,
    real_partners: player.partners.filter(name => revealed.was_person(name)),
    false_partners: player.partners.filter(name => not revealed.was_person(name)),
    guessed_right: guessed.filter(name => guesses.get(name) == right_guess(revealed, name)),
    guessed_wrong: guessed.filter(name => guesses.get(name) != right_guess(revealed, name)),
  }
}

fn right_guess(revealed: Ebb, name: Str) -> Guess {
  if revealed.was_person(name) { :trust } else { :doubt }
}

pub fn Score.points(self) -> Int {
  claim result
    == @stacked
      + 10 * @real_partners.size
      + 3 * @guessed_right.size
      - 5 * (@false_partners.size + @guessed_wrong.size)

  @stacked * per_shell
    + @real_partners.size * per_task_with_person
    + @false_partners.size * per_task_with_copy
    + @guessed_right.size * per_right_guess
    + @guessed_wrong.size * per_wrong_guess
}

// Explains the points, leaving out whatever didn't happen.
pub fn Score.lines(self) -> List<Text> {
  shells: Text? = if @stacked == 0 {
    none
  } else {
    line(@stacked * per_shell, "You stacked {@stacked.with_noun("shell", "shells")}")
  }

  [
    shells,
    line_about(@real_partners, per_task_with_person, "The sea spares what you did with"),
    line_about(@false_partners, per_task_with_copy, "The sea takes back what you did with"),
    line_about(@guessed_right, per_right_guess, "You were right about"),
    line_about(@guessed_wrong, per_wrong_guess, "You were wrong about"),
  ].filter_map(text => text)
}

fn line_about(names: [Text], points_each: Int, words: Str) -> Text? {
  if names.is_empty() { none } else { line(names.size * points_each, "{words} {names.join(", ")}") }
}

fn line(points: Int, words: Str) -> Text {
  signed = if points > 0 { "+{points}" } else { "{points}" }
  "{signed.pad_start(5)}  {words}."
}
