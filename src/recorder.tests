import ./actions { Action }
import ./staging { actions_in, record_ann }

const bows: List<Action> = List.filled(8, Action.gesture(:bow))

test "a recording pairs each situation with what was really done next" {
  attempts: List<Action> = [Action.step(:north)] + bows + [Action.rest, Action.rest]
  recording = record_ann(attempts, bob: :gesture(:wave)) else panic("there's no recording")
  expect actions_in(recording) == [Action.rest] + bows
  expect recording.fragments[0].situation.cue is none
  expect recording.fragments[1].situation.cue == :wave
}

expect record_ann(bows[1..], bob: :gesture(:wave)) is none
