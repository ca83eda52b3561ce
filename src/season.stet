// A season is the tides that a server plays before it stops. It decides which names they get.
import random
import ./beach { Beach }
import ./names { Batch }
import ./sand { Stretches }

// Data from before there were seasons counts as season 0, whose batches have all the names that
// were dealt then.
pub data Season { number: Int, first_tide: Int }

// A season's tides take turns with two batches, and the next season has the other two. So a tide
// needn't know the names or even the number of the one before, which a failed save and a restart
// could lose.
pub fn Season.batch_for(self, tide: Int) -> Batch { 2 * @number.floor_mod(2) + tide.floor_mod(2) }

// **Names.** Nobody has a name from the tide before, or from any tide of the season before.
pub proof fn names_are_new(
  season: (Season, Season),
  tide: (Int, Int),
  stretches: (Stretches, Stretches),
  seeds: (u64, u64),
) {
  require (season.1.number == season.0.number and tide.1 == tide.0 + 1)
    or season.1.number == season.0.number + 1
  claim if Beach(stretches.0, season.0.batch_for(tide.0), seeds.0) returns earlier
      and Beach(stretches.1, season.1.batch_for(tide.1), seeds.1) returns later {
    every before in earlier.figures {
      every after in later.figures { after.name != before.name }
    }
  }
}

test "every name is new, even in the largest crowds" (seed: u64) {
  var rng = random.new(seed), previous = List<Text>()
  season = Season { number: each(0, 1), first_tide: 0 }
  for tide, stretches in [1, sand.max_stretches, sand.max_stretches, 1] {
    dealt = names.deal(stretches, season.batch_for(tide), edit rng)
    expect Set.of(dealt).size == stretches * 8
    expect Set.of(dealt).intersection(Set.of(previous)).is_empty()
    previous = dealt
  }
}

test "the largest crowd has no name from any tide of the season before" (seed: u64) {
  var rng = random.new(seed)
  season = Season { number: each(0, 1), first_tide: 0 }
  earlier = names.deal(sand.max_stretches, season.batch_for(each(2, 3)), edit rng)
  next = Season { number: season.number + 1, first_tide: 2 }
  later = names.deal(sand.max_stretches, next.batch_for(2), edit rng)
  expect not Set.of(later).has_any(Set.of(earlier))
}
