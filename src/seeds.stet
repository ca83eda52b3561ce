// The examples that a new beach starts with. Eight made-up characters play a few tides by the usual
// rules, and are recorded as visitors are. Copies only ever see the recordings.
import random { Rng }
import ./actions { Action, Gesture, Task }
import ./beach { Beach }
import ./ground
import ./memory { Recording }
import ./recorder { Recorder }
import ./sand { Direction, Offset }
import ./situation { a_while, Situation }
import ./tide { beats_per_tide }
import ./view { View }

const rehearsals = 8

// `slowness` is the longest pause before a plan, and `eagerness` the chance of going for a task.
table Character | title: Str | greeting: Gesture | answer: Gesture | cheer: Gesture | slowness: Int
    | eagerness: F64 {
  ferryman | "the Ferryman" | :nod    | :nod   | :bow   | 2 | 0.6
  child    | "the Child"    | :wave   | :dance | :dance | 1 | 0.5
  widow    | "the Widow"    | :bow    | :bow   | :nod   | 4 | 0.2
  mason    | "the Mason"    | :beckon | :nod   | :nod   | 2 | 0.7
  poet     | "the Poet"     | :bow    | :shrug | :dance | 3 | 0.3
  netmaker | "the Netmaker" | :wave   | :wave  | :bow   | 2 | 0.5
  hermit   | "the Hermit"   | :shrug  | :shrug | :nod   | 3 | 0.1
  tinker   | "the Tinker"   | :dance  | :wave  | :wave  | 1 | 0.4
}

// These are the same every time. As a constant, they would slow every build.
pub fn recordings() -> List<Recording> {
  var all = List<Recording>()
  for rehearsal in 1..=rehearsals { all.append(rehearse(rehearsal)) }
  all
}

type Actor { character: Character, recorder: Recorder, plan: List<Action> = [], pause: Int }

fn rehearse(rehearsal: Int) -> List<Recording> {
  var rng = random.new(rehearsal)
  var beach = Beach(1, 0, rng.next()), cast = List<Actor>()
  for figure, character in Character.all {
    cast.push(Actor {
      character,
      recorder: Recorder(View(beach, figure)),
      pause: rng.between(1, 4),
    })
  }

  for _ in 0..beats_per_tide {
    var attempts = List<Action>()
    for figure in 0..cast.size {
      attempts.push(cast[figure].act(View(beach, figure), edit rng))
    }

    beach.advance(attempts)
    for figure in 0..cast.size { cast[figure].recorder.note(View(beach, figure)) }
  }

  cast.filter_map(actor => actor.recorder.finish(:seeded(rehearsal, actor.character.title)))
}

// Like someone at a keyboard, an actor pauses, makes a short plan and then follows it.
fn Actor.act(edit self, seen: View, edit rng: Rng) -> Action {
  if seen.me.refusal is not none { @plan.clear() }
  if @plan.is_empty() {
    if @pause > 0 {
      @pause -= 1
      return :rest
    }

    @plan = @character.decide(@recorder.situation, seen, edit rng)
    while @plan.last() is some(:gesture(last)) and rng.chance(0.3) {
      @plan.push(:gesture(follow_up(last, edit rng)))
    }

    @pause = rng.between(1, @character.slowness)
  }

  @plan.remove(0)
}

// People type "wave 2" and "bow nod", which would mark them if no recording had the like.
fn follow_up(last: Gesture, edit rng: Rng) -> Gesture {
  if rng.chance(0.25) { last } else { Gesture.all[rng.below(Gesture.all.size)] }
}

fn Character.decide(self, now: Situation, seen: View, edit rng: Rng) -> List<Action> {
  if now.hands is :working { return [:rest] }
  if now.hands is :waiting {
    if now.latest is :take_hold(_) { return [:gesture(:beckon)] }
    return if rng.chance(0.6) { [:rest] } else { wander(seen, edit rng) }
  }

  if now.latest is :take_hold(_) { return [:gesture(@cheer)] }
  if now.offer is some(task)
      and rng.chance(@eagerness + 0.3)
      and go_to_work(now, task) is some(plan) {
    return plan
  }

  if now.cue is some(cue) and now.gesture_age > 4 and rng.chance(0.8) {
    return [:gesture(if rng.chance(0.4) { cue } else { @answer })]
  }

  if now.company is not none {
    if now.gesture_age == a_while and rng.chance(0.5) { return [:gesture(@greeting)] }
    task: Task = if now.cairn is none { :lift } else { :crown }
    if rng.chance(@eagerness / 2.0) and go_to_work(now, task) is some(plan) { return plan }
  }

  comb(now) else wander(seen, edit rng)
}

fn go_to_work(now: Situation, task: Task) -> List<Action>? {
  site = match task {
    :lift => now.boulder
    :crown => now.cairn
  }

  approach(try site) + [Action.take_hold(task)]
}

fn comb(now: Situation) -> List<Action>? {
  stacking = List.filled(now.shells, Action.stack)
  if now.shells > 0 and now.unfinished_cairn is some(cairn) { return approach(cairn) + stacking }
  if now.shells == beach.max_shells { return stacking }
  approach(try now.shell) + [Action.gather]
}

// Walks until the target is in reach.
fn approach(target: Offset) -> List<Action> {
  var steps = List<Action>()
  for _ in ground.reach..target.east.abs() {
    steps.push(:step(if target.east > 0 { :east } else { :west }))
  }

  for _ in ground.reach..target.south.abs() {
    steps.push(:step(if target.south > 0 { :south } else { :north }))
  }

  steps
}

fn wander(seen: View, edit rng: Rng) -> List<Action> {
  open = Direction.all.filter(direction => seen.can_step(direction))
  direction = rng.choice(open) else panic("there's always sand on some side")
  List.filled(rng.between(2, 4), Action.step(direction))
}

test "the seeded examples show every action" {
  fragments = recordings().flat_map(recording => recording.fragments)
  for action in actions.all {
    expect fragments.count(fragment => fragment.action == action) >= 10
  }
}

test "the seeded examples show each gesture straight after each" {
  (first, second) = (each(Gesture.all), each(Gesture.all))
  expect recordings().any(
    recording => recording.fragments.any(
      fragment => fragment.situation.latest == :gesture(first)
        and fragment.situation.latest_age == 0
        and fragment.action == :gesture(second)
    )
  )
}
