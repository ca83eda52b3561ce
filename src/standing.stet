// How the people of one tide rank, whether or not they stayed for its ebb.
import ./ballot { Poll }
import ./ebb { Ebb }
import ./score { Score }

const max_listed = 3

pub data Entry { name: Text, points: Int }

// The highest score comes first, and equal scores are in the order of their names.
pub type Standing { pub readonly entries: List<Entry> }

pub fn Standing.new(revealed: Ebb, poll: Poll) -> Standing {
  // **Standing.** It has each person once, with the score that their own ebb gives them.
  claim result.entries.size == revealed.figures.count(figure => figure.truth is :person)
  claim every figure in revealed.figures {
    if figure.truth is :person
        and Score(revealed, figure, poll) returns earned
        and earned.points() returns points {
      result.entries.has(Entry { name: figure.name, points })
    }
  }

  var entries = List<Entry>()
  for figure in revealed.figures {
    if figure.truth is :person {
      entries.push(Entry { name: figure.name, points: Score(revealed, figure, poll).points() })
    }
  }

  Standing { entries: entries.sorted_by(entry => (-entry.points, entry.name[..])) }
}

pub fn Standing.line(self, reader: Str) -> Text {
  mine = @entries.first_where(entry => entry.name == reader) else panic("the reader was a person")
  place = @entries.count(entry => entry.points > mine.points) + 1
  best = @entries.first_items(max_listed)
    .map(entry => "{if entry.name == reader { "YOU" } else { entry.name }} {entry.points}")
  "Best of the tide: {best.join(", ")}. You came {place} of {@entries.size}."
}
