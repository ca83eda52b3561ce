// What one figure can see. A player's screen is written from a View, and a copy chooses from one.
import ./actions { Action }
import ./beach { Beach, Figure }
import ./sand { Offset, Stretches }

pub const sight = 3

// Another figure, as it looks from where I stand.
pub data Sighting { name: Text, offset: Offset, did: Action }

pub data View { stretches: Stretches, me: Figure, others: List<Sighting> }

pub fn View.new(beach: Beach, figure: Size) -> View {
  me = beach.figures[figure]
  var others = List<Sighting>()
  for index, other in beach.figures {
    offset = me.at.offset_to(other.at)
    if index != figure and offset.paces() <= sight {
      others.push(Sighting { name: other.name, offset, did: other.did })
    }
  }

  View { stretches: beach.stretches, me, others }
}
