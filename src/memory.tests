import ./sand { Offset }
import ./staging { memory_of, recording_of }

const greeted = Situation { company: Offset { east: 1, south: 0 }, cue: :wave }
const by_a_shell = Situation { shell: Offset { east: 1, south: 0 } }
const anything: List<Action> = [:rest, :gather, :stack, :gesture(:bow)]

test "a similar moment is recalled before a different one" (seed: u64) {
  var rng = random.new(seed)
  memory = memory_of([(by_a_shell, :gather), (greeted, :gesture(:bow))])
  nodded_at = Situation { company: Offset { east: 0, south: 2 }, cue: :nod }
  near_a_shell = Situation { shell: Offset { east: 1, south: 1 }, shells: 1 }
  expect memory.recall(nodded_at, none, 0, anything, edit rng).beat == 1
  expect memory.recall(near_a_shell, none, 0, anything, edit rng).beat == 0
}

test "a moment is passed over if its action can't be done now" (seed: u64) {
  var rng = random.new(seed)
  memory = memory_of([(by_a_shell, :gather), (greeted, :rest)])
  expect memory.recall(by_a_shell, none, 0, [:rest], edit rng).beat == 1
}

test "a copy stays with a recording until something else happens" (seed: u64) {
  var rng = random.new(seed)
  memory = memory_of([(by_a_shell, :gather), (by_a_shell, :stack), (greeted, :gesture(:bow))])
  previous = Bookmark { recording: 0, beat: 0 }
  expect memory.recall(by_a_shell, previous, 0, anything, edit rng).beat == 1
  expect memory.recall(greeted, previous, 0, anything, edit rng).beat == 2
}

test "real play is usually preferred to a seeded example" {
  var rng = random.new(1), real = 0
  origins: List<Origin> = [:seeded(1, "the Builder"), :visit(1, "Ann")]
  memory = Memory { recordings: origins.map(origin => recording_of([(greeted, :rest)], origin)) }
  for _ in 0..100 {
    real += memory.recall(greeted, none, 0, anything, edit rng).recording
  }

  expect real > 80
}

test "a copy's Nth wait in a row is from a moment that was at least the Nth" {
  done: List<Action> = [:gesture(:wave), :rest, :rest, :rest, :step(:east)]
  memory = memory_of(done.map(action => (greeted, action)))
  (pause, beats) =
    each<(Size, List<Int>)>((0, [1, 2, 3, 4, 5]), (1, [1, 3, 4, 5]), (2, [1, 4, 5]), (3, [1, 5]))

  var rng = random.new(1), recalled = Set<Int>()
  for _ in 0..200 {
    recalled.add(memory.recall(greeted, none, pause, done, edit rng).beat + 1)
  }

  expect recalled == Set.of(beats)
}

test "a pause doesn't run on from one recording into the next" (seed: u64) {
  var rng = random.new(seed)
  visit = recording_of([(greeted, :rest), (by_a_shell, :gather), (greeted, :rest)])
  memory = Memory { recordings: [visit, visit] }
  expect memory.recall(greeted, none, 1, [:rest], edit rng).beat == 1
}
