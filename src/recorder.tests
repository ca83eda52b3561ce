import ./actions { Action }
import ./staging { stage }

// Records Ann, while Bob waves at her on every beat.
fn record(attempts: [Action]) -> Recording? {
  var beach = stage(["AB"])
  var recorder = Recorder(View(beach, 0))
  for action in attempts {
    beach.advance([action, :gesture(:wave)])
    recorder.note(View(beach, 0))
  }

  recorder.finish(:visit(1, "Ann"))
}

const bows: List<Action> = List.filled(8, Action.gesture(:bow))

test "a recording pairs each situation with what was really done next" {
  attempts: List<Action> = [Action.step(:north)] + bows + [Action.rest, Action.rest]
  recording = record(attempts) else panic("there's no recording")
  expect recording.fragments.map(fragment => fragment.action) == [Action.rest] + bows
  expect recording.fragments[0].situation.cue is none
  expect recording.fragments[1].situation.cue == :wave
}

expect record(bows[1..]) is none
