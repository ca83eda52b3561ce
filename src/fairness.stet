// Proves that a score follows from what happened on the beach, and that guesses and pledges pay
// fairly. Nothing calls this code.
import ./ballot { Guess, Poll }
import ./ebb { Ebb, Unmasked }
import ./score { is_person_in, Odds, others, Pledge, Score, total_worth, worth }
import ./tide { Tide }

// **Tasks.** A figure is paid once for each task that it finished with a seat's figure, and charged
// once for each of its other tasks.
pub fn only_real_partners_pay(
  take tide: Tide,
  number: Int,
  figure: Size,
  poll: Poll,
) -> ProofOnly<Bool> {
  require figure < tide.beach.figures.size
  proved require tide.beats_left == 0
  claim result

  spec people = tide.people()
  spec workmates = tide.beach.workmates(figure)
  (revealed, _) = tide.ebb(number)
  score = Score(revealed, revealed.figures[figure], poll)

  // A partner is looked up by name, which finds nobody else.
  spec partners = revealed.figures[figure].partners
  prove every place, mate in workmates {
    is_person_in(revealed, partners[place]) == people.has(mate)
  }

  proof_only(
    score.real_partners.size == workmates.count(mate => people.has(mate))
      and score.false_partners.size == workmates.count(mate => not people.has(mate))
  )
}

// **Pledges.** If mine pays me, then the figure that I picked is a person, and is paid for picking
// me.
pub proof fn a_pledge_pays_both_or_neither(
  revealed: Ebb,
  poll: Poll,
  me: Unmasked,
  other: Unmasked,
) {
  require is_person_in(revealed, me.name)
  claim if Score(revealed, me, poll) returns mine and Score(revealed, other, poll) returns theirs {
    if mine.pledge is some(pledge) and pledge.name == other.name and pledge.fate.points > 0 {
      is_person_in(revealed, other.name)
        and theirs.pledge == Pledge { name: me.name, fate: pledge.fate }
    }
  }
}

// **Guesses.** Giving every other figure the same guess never earns more than 0.
pub fn one_guess_for_all_never_pays(
  take tide: Tide,
  number: Int,
  figure: Size,
  poll: Poll,
  guess: Guess,
) -> ProofOnly<Bool> {
  require figure < tide.beach.figures.size
  proved require tide.beats_left == 0
  claim result

  (revealed, _) = tide.ebb(number)
  me = revealed.figures[figure]
  score = Score(revealed, me, poll)
  odds = Odds(revealed, me.name)
  guesses = poll.ballot(me.name).guesses
  spec is_blanket = is_one_guess_for_all(guesses, guess, others(revealed, me.name))
  prove if is_blanket { total_worth(guesses, revealed, odds) <= 0 } by {
    alike_guesses_cancel_out(revealed, me.name, guesses, guess, odds)
  }

  proof_only(not is_blanket or score.for_guesses() <= 0)
}

spec fn is_one_guess_for_all(guesses: Map<Text, Guess>, guess: Guess, figures: [Unmasked]) -> Bool {
  (every figure in figures { guesses.has(figure.name) }) and every name, given in guesses {
    given == guess and any figure in figures { figure.name == name }
  }
}

proof fn alike_guesses_cancel_out(
  revealed: Ebb,
  me: Text,
  guesses: Map<Text, Guess>,
  guess: Guess,
  odds: Odds,
) {
  spec crowd = others(revealed, me)

  require revealed.figures.all_distinct(figure => figure.name)
  require is_one_guess_for_all(guesses, guess, crowd)
  require odds.people == crowd.count(figure => figure.truth is :person)
  require odds.people + odds.copies == crowd.size

  claim total_worth(guesses, revealed, odds) <= 0

  // The guesses are about the crowd, in another order.
  spec names = crowd.map(figure => figure.name)
  prove crowd.all_distinct(figure => figure.name)
  same_names_are_a_permutation(guesses.keys(), names)
  prove total_worth(guesses, revealed, odds)
    == guesses.keys().sum(name => worth(guess is :trust, is_person_in(revealed, name), odds))
  prove every figure in crowd {
    is_person_in(revealed, figure.name) == (figure.truth is :person)
  }

  prove names.sum(name => worth(guess is :trust, is_person_in(revealed, name), odds))
    == crowd.sum(figure => worth(guess is :trust, figure.truth is :person, odds))
  sum_by_truth(crowd, guess, odds)
  odds_are_fair(guess, odds)
}

proof fn same_names_are_a_permutation(a: [Text], b: [Text]) {
  require a.all_distinct(name => name) and every name in a { b.has(name) }
  require b.all_distinct(name => name) and every name in b { a.has(name) }
  claim is_permutation(a, b)
}

proof fn sum_by_truth(figures: [Unmasked], guess: Guess, odds: Odds) {
  spec people = figures.count(figure => figure.truth is :person)
  claim figures.sum(figure => worth(guess is :trust, figure.truth is :person, odds))
    == people * worth(guess is :trust, true, odds)
      + (figures.size - people) * worth(guess is :trust, false, odds)

  if figures.size > 0 { sum_by_truth(figures[..figures.size - 1], guess, odds) }
}

proof fn odds_are_fair(guess: Guess, odds: Odds) {
  spec of_person = worth(guess is :trust, true, odds)
  spec of_copy = worth(guess is :trust, false, odds)
  claim odds.people * of_person + odds.copies * of_copy <= 0

  if odds.people + odds.copies > 0 {
    match guess {
      :trust => losses_cover_gains(odds.people, odds.copies, of_person, of_copy)
      :doubt => losses_cover_gains(odds.copies, odds.people, of_copy, of_person)
    }
  }
}

// Unrounded, the right guesses earn just what the wrong ones cost, and rounding only lowers each.
proof fn losses_cover_gains(right: Int, wrong: Int, gain: Int, loss: Int) {
  spec crowd = right + wrong

  require right >= 0 and wrong >= 0 and crowd > 0
  require gain * crowd <= 10 * wrong and loss * crowd <= -10 * right

  claim right * gain + wrong * loss <= 0
}
