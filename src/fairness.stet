// Proves that a score follows from what happened on the beach. Nothing calls this code.
import ./ballot { Poll }
import ./score { is_person_in, Score }
import ./tide { Tide }

// **Tasks.** A figure is paid once for each task that it finished with a seat's figure, and charged
// once for each of its other tasks.
pub fn only_real_partners_pay(
  take tide: Tide,
  number: Int,
  figure: Size,
  poll: Poll,
) -> ProofOnly<Bool> {
  require figure < tide.beach.figures.size
  proved require tide.beats_left == 0
  claim result

  spec people = tide.people()
  spec workmates = tide.beach.workmates(figure)
  (revealed, _) = tide.ebb(number)
  score = Score(revealed, revealed.figures[figure], poll)

  // A partner is looked up by name, which finds nobody else.
  spec partners = revealed.figures[figure].partners
  prove every place, mate in workmates {
    is_person_in(revealed, partners[place]) == people.has(mate)
  }

  proof_only(
    score.real_partners.size == workmates.count(mate => people.has(mate))
      and score.false_partners.size == workmates.count(mate => not people.has(mate))
  )
}
