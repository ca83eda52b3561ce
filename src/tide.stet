// One tide: a beach, and the secret of who is behind each figure.
import random { Rng }
import ./actions { Action }
import ./beach { Beach }
import ./ebb { Borrowing, Ebb, Truth, Unmasked }
import ./memory { Bookmark, Memory, Origin, Recording }
import ./mimic { Mimic }
import ./names { Batch }
import ./recorder { Recorder }
import ./sand { Stretches }
import ./view { View }

pub const beats_per_tide = 80

// Otherwise one person with many connections could replace all recorded play at once.
const max_recordings_per_tide = 10

const people_per_stretch = 5
pub const max_people = people_per_stretch * sand.max_stretches

pub type Headcount = Int where 0 <= it <= max_people

// All that players can see of a new beach comes from `scenery`, so working that number out would
// tell them nothing about who is who.
pub data Luck { scenery: u64, secrets: u64 }

// What a tide's secrets decide: who gets which figure, which visits are recorded, and how each
// figure's copy chooses.
type Draw = lots | sieve | whims(figure: Size)

// Each draw has a stream of its own, so that none affects another.
fn Draw.stream(self, secrets: u64) -> Rng {
  random.stream(secrets, match self {
    :sieve => -1
    :lots => 0
    :whims(figure) => figure + 1
  })
}

// A seat is a person's place in the party. An understudy chooses as a copy would, and is ignored.
// Without it, a player could count the copies by timing a beat.
type Mind = person(seat: Size, recorder: Recorder, understudy: Mimic) | mimic(Mimic)

pub unique type Tide {
  pub readonly beach: Beach,
  pub readonly beats_left: Size = beats_per_tide,
  memory: Memory,
  minds: List<Mind>,  // for each figure
  seats: List<Size>,  // each person's figure
  sieve: Rng,         // picks the visits that are recorded
  // by each figure, in the latest beat
  pub readonly tried: ProofOnly<List<Action>> = proof_only([]),
}
  claim @minds.size == @beach.figures.size

  // **Seats.** Each seat has one figure for the whole tide, and every other figure is a copy.
  claim every seat, figure in @seats {
    figure < @minds.size and @minds[figure] is :person(owner, _, _) and owner == seat
  }

  claim every figure, mind in @minds {
    if mind is :person(seat, _, _) { seat < @seats.size and @seats[seat] == figure }
  }

  claim every method { @seats == old @seats }

  // **Copies.** A trail has one moment for each beat so far.
  claim every mind in @minds {
    if mind is :mimic(mimic) { mimic.trail.size + @beats_left == beats_per_tide }
  }

  // **Pauses.** A copy never waits for longer than the visitor that it borrows from had.
  claim every mind in @minds {
    if mind is :mimic(mimic) {
      @memory.allows_pauses(mimic.trail) and mimic.has_kept_count(@memory)
    }
  }

// The secret, which is each seat's figure. Only claims can ask for it.
pub spec fn Tide.people(self) -> [Size] { @seats }

// The crowd grows a stretch at a time, so its size doesn't tell anyone that they're alone.
fn stretches_for(people: Headcount) -> Stretches { max(people.ceil_div(people_per_stretch), 1) }

// Returns each seat's figure.
fn draw_lots(people: Size, figures: Size, secrets: u64) -> List<Size> {
  claim result.size == min(people, figures) and every figure in result { figure < figures }
  claim every later in 0..result.size {
    every earlier in 0..later { result[earlier] != result[later] }
  }

  var rng = Draw.lots.stream(secrets)
  var seats: List<Size> = List.filled_by(figures, figure => figure)
  rng.shuffle(edit seats)
  seats.truncate(people)
  seats
}

fn new_mimic(secrets: u64, figure: Size) -> Mimic { Mimic(Draw.whims(figure).stream(secrets)) }

// The figures are named and placed first. Then people draw lots for them, and copies get the rest.
pub fn Tide.new(people: Headcount, batch: Batch, take memory: Memory, luck: Luck) -> Tide {
  // **Secrecy.** The names, the places and the size of the crowd don't depend on who is who.
  claim identical(result.beach, Beach(stretches_for(people), batch, luck.scenery))

  // Nor do the lots depend on the scenery.
  claim result.people() == draw_lots(people, result.beach.figures.size, luck.secrets)

  // Everyone gets a figure, and at least three figures in eight are copies.
  claim result.people().size == people and 8 * people <= 5 * result.beach.figures.size
  claim result.beats_left == 80

  // **Sight.** A copy starts with its own luck and all the recordings, and with nothing that comes
  // from its place or the beach's width.
  claim result.memory == old memory
  claim every figure, mind in result.minds {
    if mind is :mimic(mimic) { identical(mimic, new_mimic(luck.secrets, figure)) }
  }

  beach = Beach(stretches_for(people), batch, luck.scenery)
  var minds =
    List.filled_by(beach.figures.size, figure => Mind.mimic(new_mimic(luck.secrets, figure)))
  seats = draw_lots(people, beach.figures.size, luck.secrets)
  for seat, figure in seats {
    minds[figure] = :person(seat, Recorder(View(beach, figure)), new_mimic(luck.secrets, figure))
  }

  Tide { beach, memory, minds, seats, sieve: Draw.sieve.stream(luck.secrets) }
}

// What each person sees.
pub fn Tide.views(self) -> List<View> {
  // **Seats.** The view for a seat is from that seat's figure.
  claim result.size == @people().size
  claim every seat, figure in @people() { result[seat] == View(@beach, figure) }

  @seats.map(figure => View(@beach, figure))
}

// Over one beat, a person stays a person, and a copy's trail gains a moment with this action.
spec fn has_chosen(action: Action, before: Mind, after: Mind, memory: Memory) -> Bool {
  :mimic(earlier) = before else return after is :person(_, _, _)
  after is :mimic(later)
    and later.trail.last() is some(at)
    and later.trail == earlier.trail + [at]
    and memory.records(at, action)
}

spec fn has_only_seen(before: Mind, after: Mind, seen: View, memory: Memory) -> Bool {
  :mimic(earlier) = before else return true
  after is :mimic(later) and identical(some(later), earlier.after_seeing(seen, memory))
}

// Plays a beat. There's a choice for each person, which is none if they've gone home. Their figure
// stays, since only a person could vanish.
pub fn Tide.advance(edit self, choices: [Action?]) {
  require choices.size == @seats.size and @beats_left > 0

  // **Copies.** What each copy tries was done at a recorded moment, which is added to its trail.
  claim @memory == old @memory and @minds.size == (old @minds).size and @tried.size == @minds.size
  claim every index, action in @tried {
    has_chosen(action, (old @minds)[index], @minds[index], @memory)
      and beach.has_obeyed(
        (old @beach).figures[index],
        @beach.figures[index],
        action,
        @beach.ground.stretches,
      )
  }

  // **Sight.** A copy chooses from its own figure's view, and from nothing else on the beach.
  claim every figure, mind in @minds {
    has_only_seen((old @minds)[figure], mind, View(old @beach, figure), @memory)
  }

  // **Seats.** The choice for a seat is what that seat's figure tries.
  claim every seat, figure in @people() { @tried[figure] == (choices[seat] else :rest) }

  // **Movement.** The limit is the same for people and copies.
  claim every index, figure in @beach.figures {
    beach.is_within_a_step((old @beach).figures[index].at, figure.at)
  }

  // **Secrecy.** The beach goes by what was tried, and not by who tried it.
  claim identical(@beach, (old @beach).after_beat(@tried)) and @beats_left == old @beats_left - 1

  // The search is nearly all of a beat's work, so how often it's run mustn't depend on who is who.
  claim Memory.recall.calls.size == @beach.figures.size

  var attempts = List<Action>()
  for figure in 0..@minds.size {
    // Nobody changes seats. Without this, the proof of that takes a long search.
    invariant every index, mind in @minds { mind.seat() == (old @minds)[index].seat() }

    attempts.push(@minds[figure].choose(View(@beach, figure), choices, @memory))
  }

  @beach.advance(attempts)
  @tried = proof_only(attempts)
  @beats_left -= 1
  for figure in @seats { @minds[figure].note(View(@beach, figure)) }
}

spec fn Mind.seat(self) -> Size? {
  if self is :person(seat, _, _) { seat } else { none }
}

fn Mind.choose(edit self, seen: View, choices: [Action?], memory: Memory) -> Action {
  match edit self {
    :person(seat, _, understudy) => {
      _ = understudy.choose(seen, memory)
      choices[seat] else :rest
    }
    :mimic(mimic) => mimic.choose(seen, memory)
  }
}

fn Mind.note(edit self, seen: View) {
  if edit self is :person(_, recorder, _) { recorder.note(seen) }
}

// A copy's borrowings are the moments on its trail, each credited to the recording that it's from.
spec fn is_true_of(truth: Truth, mind: Mind, memory: Memory) -> Bool {
  :mimic(mimic) = mind else return truth is :person
  truth is :mimic(borrowings)
    and borrowings.size == mimic.trail.size
    and every beat, at in mimic.trail {
      memory.records(at, borrowings[beat].fragment.action)
        and borrowings[beat].origin == memory.recordings[at.recording].origin
        and borrowings[beat].beat == at.beat
    }
}

// This is the only way to learn who was who, and it uses the tide up. It also returns the people's
// recordings, which are drawn by lot if there are too many. Copies aren't recorded.
pub fn Tide.ebb(take self, number: Int) -> (Ebb, List<Recording>) {
  // **Secrecy.** No code can ask before the last beat.
  proved require @beats_left == 0

  // **The ebb.** It tells the truth about everyone.
  claim result.0.figures.size == @minds.size
  claim every index, figure in result.0.figures {
    figure.name == @beach.figures[index].name and is_true_of(figure.truth, @minds[index], @memory)
  }

  // **Seats.** Those that it calls people are just the seats' figures.
  claim every index, figure in result.0.figures {
    (figure.truth is :person) == @people().has(index)
  }

  // **Tasks.** Each figure is credited with its shells, and its partner in each task that it
  // finished.
  claim every index, figure in result.0.figures {
    figure.stacked == @beach.figures[index].stacked
      and @beach.are_names_of(figure.partners, @beach.workmates(index))
  }

  // **Recordings.** A tide adds 10 at most.
  claim result.1.size <= 10

  visits = @seats.filter_map(
    figure => @minds[figure].recording(:visit(number, @beach.figures[figure].name))
  )
  recordings = @sieve.sample(visits, max_recordings_per_tide)

  var figures = List<Unmasked>()
  for index, figure in @beach.figures {
    figures.push(Unmasked {
      name: figure.name,
      truth: @minds[index].truth(@memory),
      stacked: figure.stacked,
      partners: @beach.past_partners(index),
      was_recorded: recordings.any(kept => kept.origin == :visit(number, figure.name)),
    })
  }

  (Ebb { tide: number, figures }, recordings)
}

fn Mind.recording(self, origin: Origin) -> Recording? {
  if self is :person(_, recorder, _) { recorder.finish(origin) } else { none }
}

fn Mind.truth(self, memory: Memory) -> Truth {
  match self {
    :person(_, _, _) => :person
    :mimic(mimic) => :mimic(mimic.trail.map(at => borrowing(memory, at)))
  }
}

fn borrowing(memory: Memory, at: Bookmark) -> Borrowing {
  Borrowing {
    origin: memory.recordings[at.recording].origin,
    beat: at.beat,
    fragment: memory.fragment(at),
  }
}
