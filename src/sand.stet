// The shape of the beach. The sea is to the north, and the dunes are to the south.
import random { Rng }

// The beach is a row of stretches, and has more of them for a larger crowd.
pub const stretch_width = 18
pub const depth = 8
pub const max_stretches = 40
pub const figures_per_stretch = 8

pub type Stretches = Int where 1 <= it <= max_stretches

// A place on the beach, counted from its north-west corner.
pub data Spot { x: Int, y: Int }

// Where one place is, as seen from another.
pub data Offset { east: Int, south: Int }

pub table Direction | offset: Offset {
  north             | Offset { east: 0, south: -1 }
  south             | Offset { east: 0, south: 1 }
  east              | Offset { east: 1, south: 0 }
  west              | Offset { east: -1, south: 0 }
}

pub fn Spot.plus(self, offset: Offset) -> Spot {
  claim result.x - @x == offset.east and result.y - @y == offset.south

  Spot { x: @x + offset.east, y: @y + offset.south }
}

pub fn Spot.offset_to(self, other: Spot) -> Offset {
  claim @x + result.east == other.x and @y + result.south == other.y

  Offset { east: other.x - @x, south: other.y - @y }
}

pub fn Spot.is_on_sand(self, stretches: Stretches) -> Bool {
  0 <= @x < stretches * stretch_width and 0 <= @y < depth
}

// Whether the sand covers this place. It's apart from is_on_sand, so one slip can't change both.
pub spec fn covers(stretches: Int, x: Int, y: Int) -> Bool {
  0 <= x < stretches * stretch_width and 0 <= y < depth
}

pub fn Offset.minus(self, other: Offset) -> Offset {
  Offset { east: @east - other.east, south: @south - other.south }
}

// For sight and reach, a diagonal counts as one pace.
pub fn Offset.paces(self) -> Int { max(@east.abs(), @south.abs()) }

// Nobody walks diagonally.
pub fn Offset.steps(self) -> Int { @east.abs() + @south.abs() }

// Lists the offsets of up to this many paces, nearest first.
pub fn offsets_within(paces: Int) -> List<Offset> {
  claim every offset: Offset {
    result.has(offset) == (-paces <= offset.east <= paces and -paces <= offset.south <= paces)
  }

  var offsets = List<Offset>()
  for south in -paces..=paces {
    invariant every offset: Offset {
      offsets.has(offset) == (-paces <= offset.east <= paces and -paces <= offset.south < south)
    }

    spec earlier_rows = offsets
    for east in -paces..=paces {
      invariant every offset: Offset {
        offsets.has(offset)
          == (earlier_rows.has(offset) or (offset.south == south and -paces <= offset.east < east))
      }

      offsets.push(Offset { east, south })
    }
  }

  offsets.sorted_by(offset => offset.steps())
}

pub fn any_spot(stretch: Int, edit rng: Rng) -> Spot {
  Spot { x: stretch * stretch_width + rng.below(stretch_width), y: rng.below(depth) }
}
