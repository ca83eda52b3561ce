// What a moment was like for one figure, boiled down so that moments can be compared. It's worked
// out from that figure's Views and nothing else.
import ./actions { Action, Gesture, Task }
import ./ground { Thing }
import ./sand { Offset }
import ./view { View }

// A gesture goes unanswered after this many beats. A person needs a few to read it and type.
const cue_lifetime = 5

// Anything that was this many beats ago, or more, is just "a while ago".
pub const a_while = 12

pub type Hands = free | waiting | working | finished

pub data Situation {
  // The nearest of each kind that's in sight.
  shell: Offset? = none,
  unfinished_cairn: Offset? = none,
  cairn: Offset? = none,
  boulder: Offset? = none,
  company: Offset? = none,

  shells: Int = 0,
  hands: Hands = :free,
  offer: Task? = none,     // what someone else has hold of
  cue: Gesture? = none,    // someone else's gesture that I haven't answered
  latest: Action = :rest,  // the last thing that I did, other than rest

  // How many beats ago these happened.
  cue_age: Int = 0,
  latest_age: Int = 0,
  gesture_age: Int = a_while,
}

// Returns the situation a beat later, when this is what the figure sees.
pub fn Situation.next(self, seen: View) -> Situation {
  did = seen.me.did
  others = seen.others.sorted_by(other => other.offset.steps())
  new_cue = others.filter_map(other => gesture_in(other.did)).first()
  is_cue_over = did is :gesture(_) or @cue_age >= cue_lifetime
  old_cue = if is_cue_over { none } else { @cue }

  Situation {
    shell: nearest(seen, [:shell]),
    unfinished_cairn: nearest(seen, [:footing, :waist]),
    cairn: nearest(seen, [:cairn]),
    boulder: nearest(seen, [:boulder]),
    company: others.first()?.offset,
    shells: seen.me.shells,
    hands: hands_in(seen),
    offer: others.filter_map(other => other.hold).first_where(hold => not hold.is_done)?.task,
    cue: new_cue else old_cue,
    latest: if did is :rest { @latest } else { did },
    cue_age: if new_cue is none and old_cue is not none { @cue_age + 1 } else { 0 },
    latest_age: if did is :rest { older(@latest_age) } else { 0 },
    gesture_age: if did is :gesture(_) { 0 } else { older(@gesture_age) },
  }
}

fn older(age: Int) -> Int { min(age + 1, a_while) }

fn gesture_in(action: Action) -> Gesture? {
  if action is :gesture(gesture) { gesture } else { none }
}

fn nearest(seen: View, kinds: [Thing]) -> Offset? {
  seen.landmarks.first_where(landmark => kinds.has(landmark.thing))?.offset
}

fn hands_in(seen: View) -> Hands {
  hold = seen.me.hold else return :free
  if hold.is_done { :finished } else if seen.partner() is none { :waiting } else { :working }
}

// Returns 0 for the same situation, and more the less alike they are. What others would notice
// counts for most, such as a gesture that's ignored or a task that's dropped.
pub fn Situation.difference(self, other: Situation) -> Int {
  society = apart(@company, other.company)
    + unless((@company is none) == (other.company is none), 8)
    + unless(@offer == other.offer, 16)
    + unless((@cue is none) == (other.cue is none), 10)
    + unless(@cue == other.cue, 5)
    + 2 * (@cue_age - other.cue_age).abs()
    + (@gesture_age - other.gesture_age).abs() / 2
  own_state = 3 * (@shells - other.shells).abs()
    + unless(@hands == other.hands, 40)
    + unless(@latest == other.latest, 4)
    + 2 * (@latest_age - other.latest_age).abs()

  @difference_in_surroundings(other) + society + own_state
}

// What matters depends on what's going on. Otherwise the way that the shells happen to lie would
// decide whether a copy walks to a partner, or stays with one.
fn Situation.difference_in_surroundings(self, other: Situation) -> Int {
  if @hands is not :free { return 0 }
  shell = apart(@shell, other.shell)
  cairn = apart(@cairn, other.cairn)
  boulder = apart(@boulder, other.boulder)
  match @offer {
    some(:lift) => 3 * boulder + shell / 2
    some(:crown) => 3 * cairn + shell / 2
    none => 2 * shell + apart(@unfinished_cairn, other.unfinished_cairn) + cairn + boulder
  }
}

fn unless(is_same: Bool, cost: Int) -> Int {
  if is_same { 0 } else { cost }
}

fn apart(mine: Offset?, theirs: Offset?) -> Int {
  match (mine, theirs) {
    (some(a), some(b)) => (a.east - b.east).abs() + (a.south - b.south).abs()
    (none, none) => 0
    else => 5
  }
}
