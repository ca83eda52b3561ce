// Helpers that set up a beach for a test.
import ./actions { Action }
import ./beach { Beach, Figure }
import ./ground { Ground, Thing }
import ./memory { Fragment, Memory, Recording }
import ./sand { Spot }
import ./seeds
import ./situation { Situation }

const cast: List<Text> = ["Ann", "Bob", "Cat"]

// Builds a beach from a picture of its north-west corner, where A, B and C are Ann, Bob and Cat.
pub fn stage(rows: [Str]) -> Beach {
  var figures = List<Figure>(), things = Map<Spot, Thing>()
  for y, row in rows {
    for x, symbol in row.bytes {
      at = Spot { x, y }
      if symbol is 'A'..='C' { figures.push(Figure { name: cast[symbol - 'A'], at }) }
      for thing in Thing.all {
        if thing.symbol[0] == symbol { things[at] = thing }
      }
    }
  }

  Beach.arranged(Ground.calm(things), figures.sorted_by(figure => figure.name))
}

pub fn seeded() -> Memory { Memory { recordings: seeds.recordings() } }

pub fn memory_of_only(action: Action) -> Memory {
  fragment = Fragment { situation: Situation {}, action }
  Memory { recordings: [Recording { origin: :visit(1, "Eve"), fragments: [fragment] }] }
}
