// The names that the tide gives out.
import random { Rng }
import ./sand { Stretches }

// Each has a different initial, which stands for the figure on a map.
const beginnings: List<Text> = [
  "Al", "Br", "Cor", "Dun", "El", "Fen", "Gal", "Hal", "Is", "Jun", "Kel", "Lor",
  "Mar", "Ner", "Or", "Pel", "Quil", "Ros", "Sel", "Tam", "Ul", "Ver", "Win", "Yar",
]

// Every other one is for even tides, and either half is enough for the largest crowd. They're all
// one length, so that no name is the start of another.
const endings: List<Text> = [
  "ada", "ain", "ana", "ard", "ary", "ash", "ava", "eda", "ell", "ena",
  "ent", "ess", "eth", "ian", "ick", "ida", "ika", "ina", "ion", "ira",
  "ith", "ock", "old", "oma", "ona", "ora", "ott", "ula", "und", "wen",
]

pub spec fn are_distinct(names: [Text]) -> Bool {
  every later in 0..names.size {
    every earlier in 0..later { names[earlier] != names[later] }
  }
}

// Odd and even tides share no names. So a tide needn't know those of the one before, which a fault
// or a restart could lose.
pub fn is_for_tide(name: Str, tide: Int) -> Bool {
  endings.find(name.last_bytes(3)) is some(place) and place % 2 == tide.floor_mod(2)
}

// Names a crowd, in alphabetical order.
pub fn deal(stretches: Stretches, tide: Int, edit rng: Rng) -> List<Text> {
  claim result.size == stretches * 8 and are_distinct(result)
  claim every name in result { is_for_tide(name, tide) }

  var taken = Set<Text>(), dealt = List<Text>()
  order = rng.sample(beginnings, beginnings.size)
  for index in 0..stretches * sand.figures_per_stretch {
    beginning = order[index % order.size]
    free = endings
      .map(ending => beginning + ending)
      .filter(name => is_for_tide(name, tide) and not taken.has(name))
    name = rng.choice(free) else panic("there are enough names for a tide")
    taken.add(name)
    dealt.push(name)
  }

  dealt.sorted()
}

// Finds the one name that starts with what a player typed, which is in lower case.
pub fn find(typed: Str, among: [Text]) -> Size? {
  matches = among.map(name => name.lower_ascii().starts_with(typed))
  if matches.count(is_match => is_match) == 1 { matches.find(true) } else { none }
}

expect find("br", ["Alada", "Brash"]) == 1
expect find("al", ["Alada", "Alock"]) is none

test "every name is new, even in the largest crowds" (seed: u64) {
  var rng = random.new(seed), previous = List<Text>()
  for tide, stretches in [1, sand.max_stretches, sand.max_stretches, 1] {
    names = deal(stretches, tide, edit rng)
    expect Set.of(names).size == stretches * 8
    expect Set.of(names).intersection(Set.of(previous)).is_empty()
    previous = names
  }
}

test "in a small crowd, everyone has their own initial" (seed: u64) {
  var rng = random.new(seed)
  expect Set.of(deal(3, 1, edit rng).map(name => name[0])).size == 24
}
