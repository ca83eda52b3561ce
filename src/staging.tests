// Helpers that set up a beach for a test.
import ./beach { Beach, Figure }
import ./sand { Spot }

const cast: List<Text> = ["Ann", "Bob", "Cat"]

// Builds a beach from a picture of its north-west corner, where A, B and C are Ann, Bob and Cat.
pub fn stage(rows: [Str]) -> Beach {
  var figures = List<Figure>()
  for y, row in rows {
    for x, symbol in row.bytes {
      at = Spot { x, y }
      if symbol is 'A'..='C' { figures.push(Figure { name: cast[symbol - 'A'], at }) }
    }
  }

  Beach.arranged(1, figures.sorted_by(figure => figure.name))
}
