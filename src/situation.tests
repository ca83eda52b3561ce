import ./beach { Beach }
import ./staging { stage }

// Plays these beats, and returns Ann's situation after them.
fn after_playing(take beach: Beach, beats: [[Action; 2]]) -> Situation {
  var situation = Situation {}.next(View(beach, 0))
  for attempts in beats {
    beach.advance(attempts)
    situation = situation.next(View(beach, 0))
  }

  situation
}

test "a gesture is remembered until it's answered or stale" {
  var beats: List<[Action; 2]> = [[:rest, :gesture(:bow)]]
  expect after_playing(stage(["AB"]), beats + [[:gesture(:nod), :rest]]).cue is none

  beats.grow_by(5, [:rest, :rest])
  expect after_playing(stage(["AB"]), beats).cue == :bow
  beats.push([:rest, :rest])
  expect after_playing(stage(["AB"]), beats).cue is none
}

test "nothing that's out of sight changes a situation" (theirs: List<Action>) {
  beats: List<[Action; 2]> =
    theirs.filter(action => action != :step(:west)).map(action => [:rest, action])
  expect after_playing(stage(["A...*B#", "....^"]), beats)
    == after_playing(stage(["A.........B"]), beats)
}
