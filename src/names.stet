// The names that the tide gives out.
import random { Rng }
import ./sand { Stretches }

// Each has a different initial, which stands for the figure on a map.
const beginnings: List<Text> = [
  "Al", "Br", "Cor", "Dun", "El", "Fen", "Gal", "Hal", "Is", "Jun", "Kel", "Lor",
  "Mar", "Ner", "Or", "Pel", "Quil", "Ros", "Sel", "Tam", "Ul", "Ver", "Win", "Yar",
]

// A tide's names all come from one batch.
pub type Batch = Int where 0 <= it < 4

// The endings for each batch. No two batches share one, and any batch is enough for the largest
// crowd. They're all one length, so that no name is the start of another.
const endings: List<List<Text>> = [
  [
    "ada", "ana", "ary", "ava", "ell", "ent", "eth", "ick",
    "ika", "ion", "ith", "old", "ona", "ott", "und",
  ],
  [
    "ain", "ard", "ash", "eda", "ena", "ess", "ian", "ida",
    "ina", "ira", "ock", "oma", "ora", "ula", "wen",
  ],
  [
    "ace", "ala", "ama", "ant", "arn", "ela", "end", "era",
    "ett", "ice", "ima", "ita", "ola", "osa", "una",
  ],
  [
    "ade", "ald", "and", "ara", "ath", "eld", "eon", "ern",
    "eva", "ila", "ine", "iva", "ond", "ova", "ura",
  ],
]

pub spec fn are_distinct(names: [Text]) -> Bool {
  every later in 0..names.size {
    every earlier in 0..later { names[earlier] != names[later] }
  }
}

pub spec fn is_in_batch(name: Str, batch: Batch) -> Bool {
  endings[batch].any(ending => name.ends_with(ending))
}

fn names_with(beginning: Text, batch: Batch) -> List<Text> {
  claim every name in result { is_in_batch(name, batch) }

  endings[batch].map(ending => beginning + ending)
}

// Names a crowd, in alphabetical order.
pub fn deal(stretches: Stretches, batch: Batch, edit rng: Rng) -> List<Text> {
  claim result.size == stretches * 8 and are_distinct(result)
  claim every name in result { is_in_batch(name, batch) }

  var taken = Set<Text>(), dealt = List<Text>()
  order = rng.sample(beginnings, beginnings.size)
  for index in 0..stretches * sand.figures_per_stretch {
    free = names_with(order[index % order.size], batch).filter(name => not taken.has(name))
    name = rng.choice(free) else panic("there are enough names for a tide")
    taken.add(name)
    dealt.push(name)
  }

  dealt.sorted()
}

// Finds the one name that starts with what a player typed, which is in lower case.
pub fn find(typed: Str, among: [Text]) -> Size? {
  matches = among.map(name => name.lower_ascii().starts_with(typed))
  if matches.count(is_match => is_match) == 1 { matches.find(true) } else { none }
}

expect find("br", ["Alada", "Brash"]) == 1
expect find("al", ["Alada", "Alock"]) is none

test "in a small crowd, everyone has their own initial" (seed: u64) {
  var rng = random.new(seed)
  expect Set.of(deal(3, 1, edit rng).map(name => name[0])).size == 24
}
