// What the ebb reveals: who was who, and where each copy got what it did.
import ./actions { Action, Gesture }
import ./ballot { Poll }
import ./memory { Fragment, Origin }
import ./situation { Situation }

// A recorded moment that a copy repeated. `beat` is its place in the recording, from 0.
pub data Borrowing { origin: Origin, beat: Size, fragment: Fragment }

pub type Truth = person | mimic(borrowings: List<Borrowing>)

pub data Unmasked {
  name: Text,
  truth: Truth,
  stacked: Int = 0,
  partners: List<Text> = [],  // one for each task that it finished
  was_recorded: Bool = false,
}

pub data Ebb { tide: Int, figures: List<Unmasked> }

pub fn Ebb.was_person(self, name: Str) -> Bool {
  @figures.any(figure => figure.name == name and figure.truth is :person)
}

// Goes into detail about the figures that the reader met. `own` lists the reader's earlier visits.
pub fn Ebb.who_was_who(self, poll: Poll, reader: Text, met: [Text], own: [Origin]) -> Text {
  var lines: List<Text> = ["THE EBB of tide {@tide}"]
  var unmet_people = List<Text>(), unmet_copies = List<Text>()
  for figure in @figures {
    if figure.name == reader { continue }
    match (figure.truth, met.has(figure.name)) {
      (:person, true) =>
        lines.push("{figure.name} was a person{regard(poll, figure.name, reader)}.")
      (:mimic(borrowings), true) => {
        lines.push("{figure.name} was a copy{dupes(poll, figure.name)}.")
        lines.append(mannerisms(borrowings, own))
      }
      (:person, false) => unmet_people.push(figure.name)
      (:mimic(_), false) => unmet_copies.push(figure.name)
    }
  }

  if not unmet_people.is_empty() {
    lines.push("People you never met: {unmet_people.join(", ")}.")
  }

  if not unmet_copies.is_empty() {
    lines.push("Copies you never met: {unmet_copies.join(", ")}.")
  }

  lines.push("Type trace NAME to see where a copy got each thing that it did.")
  lines.join("\n")
}

// What a person made of the reader. It mustn't say what they made of anyone else.
fn regard(poll: Poll, person: Text, reader: Text) -> Text {
  if poll.has_pledged(person, reader) { return ", and pledged to you" }
  match poll.guess(person, reader) {
    some(:trust) => ", and trusted you"
    some(:doubt) => ", and doubted you"
    none => ""
  }
}

fn dupes(poll: Poll, mimic: Text) -> Text {
  fooled = poll.count_trusting(mimic)
  if fooled == 0 { "" } else { ", and fooled {fooled}" }
}

fn mannerisms(borrowings: [Borrowing], own: [Origin]) -> List<Text> {
  var lines = List<Text>()
  walkers = lenders(borrowings, action => action is :step(_))
  if walkers.max_by(origin => walkers.count(other => other == origin)) is some(origin) {
    share = walkers.count(other => other == origin)
    steps = walkers.size.with_noun("step", "steps")
    lines.push("  its walk: {share} of {steps} from {credit(origin, own)}")
  }

  for gesture in Gesture.all {
    origins = lenders(borrowings, action => action == :gesture(gesture))
    if main_credit(origins, own) is some(source) {
      lines.push("  its {gesture.name}: from {source}")
    }
  }

  lines
}

// Names the source that's listed most, or the first among equals, and counts the others. If any are
// the reader's own visits, it chooses among those.
fn main_credit(origins: [Origin], own: [Origin]) -> Text? {
  sources = Set.of(origins).keys()
  chosen = try sources.max_by(source => (own.has(source), origins.count(other => other == source)))
  named = credit(chosen, own)
  if sources.size == 1 { named } else { "{named} and {sources.size - 1} more" }
}

fn lenders(borrowings: [Borrowing], is_wanted: fn(Action) -> Bool) -> List<Origin> {
  borrowings.filter(loan => is_wanted(loan.fragment.action)).map(loan => loan.origin)
}

fn credit(origin: Origin, own: [Origin]) -> Text {
  match origin {
    :seeded(rehearsal, name) => "{name} (seed {rehearsal})"
    :visit(tide, name) if own.has(origin) => "YOU (as {name}, tide {tide})"
    :visit(tide, name) => "{name} (tide {tide})"
  }
}

// Lists the recorded moment behind every beat of a copy's tide.
pub fn Unmasked.trace(self, own: [Origin]) -> Text {
  :mimic(borrowings) = @truth else return "{@name} was a person, and borrowed nothing."
  var lines: List<Text> = ["What {@name} tried at each beat, and who did it first:"]
  for beat, loan in borrowings {
    number = "{beat + 1}".pad_start(4)
    action = loan.fragment.action.word().pad_end(7)
    source = "{credit(loan.origin, own)} at beat {loan.beat + 1}"
    lines.push("{number} {action} {source}, {occasion(loan.fragment.situation)}")
  }

  lines.join("\n")
}

fn occasion(then: Situation) -> Text {
  match then.hands {
    :waiting => "waiting for a partner"
    :working => "working with a partner"
    :finished => "on finishing a task"
    :free if then.cue is some(cue) => "after someone's {cue.name}"
    :free if then.company is not none => "in company"
    :free => "all alone"
  }
}
