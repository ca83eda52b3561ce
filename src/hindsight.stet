// What a player keeps from their latest ebb: all that `trace` needs, and which recordings are their
// own, so that a copy's borrowings can say "YOU".
import ./archive
import ./ebb { Ebb, Unmasked }
import ./memory { Origin }
import ./names

pub type Hindsight {
  revealed: Frozen<Ebb>,
  earlier_visits: List<Origin>,  // which that tide's copies could have borrowed from
  visit: Origin?,                // in that tide, if it was recorded
}

// `earlier_visits` lists my recordings from before this tide, oldest first.
pub fn Hindsight.new(revealed: Frozen<Ebb>, me: Unmasked, earlier_visits: [Origin]) -> Hindsight {
  Hindsight {
    revealed,
    earlier_visits: earlier_visits.last_items(archive.max_recordings),
    visit: if me.was_recorded { :visit(revealed.tide, me.name) } else { none },
  }
}

// My recordings that the next tide's copies could borrow from, oldest first.
pub fn Hindsight.visits(self) -> List<Origin> {
  if @visit is some(latest) { @earlier_visits + [latest] } else { @earlier_visits }
}

pub fn Hindsight.trace(self, typed: Str) -> Text {
  index = names.find(typed, @revealed.figures.map(figure => figure.name))
    else return "That doesn't pick out a name from tide {@revealed.tide}."
  @revealed.figures[index].trace(@earlier_visits)
}
