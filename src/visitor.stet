// One connected player: what they know, and what they have yet to be sent.
import ./acquaintances { Acquaintances }
import ./actions { Action }
import ./ballot { Ballot, Guess, Poll, SignedBallot }
import ./commands
import ./ebb { Ebb }
import ./hindsight { Hindsight }
import ./narration
import ./score { Score }
import ./standing { Standing }
import ./tide { beats_per_tide }
import ./view { View }

const max_outbox_size = 128 << 10  // A client that falls further behind than this is disconnected.

const welcome = """
  THE SEA MAKES COPIES
  Some of the figures on this beach are people. The rest are copies, which the
  sea has pieced together from what earlier visitors did. Nobody can speak.
  Gather shells, build cairns, and find a real partner for what takes two.
  The ebb will show who was who. Whatever you do here, the sea remembers.
  Type help for the commands.
  """

const cut_off = "You fell too far behind."
const still_waiting = "You are up on the dunes, waiting for the tide."
const not_met = "That doesn't pick out anyone you've met. Type who."
const not_pledged = "You're pledged to nobody. Type where NAME."

// If `is_last` is set, the connection ends after this text.
pub data Outbox { text: Text = "", is_last: Bool = false }

// A visitor's part in the tide that's in.
type Outing {
  seen: View,
  plan: List<Action> = [],
  has_plan_ended: Bool = false,  // on this beat
  met: Acquaintances,
  ballot: Ballot = Ballot(),
}
  // **Where.** It never disagrees with the view that the map is drawn from.
  claim @met.agrees_with(@seen)

  // There's always somewhere to look for the figure that I'm pledged to.
  claim if @ballot.pledged is some(name) { @met.last_seen.has(name) }

pub type Visitor {
  outbox: Outbox = Outbox {},
  outing: Outing? = none,
  points: Int = 0,
  hindsight: Hindsight? = none,
}

// The view that their screen is drawn from, if they're on the beach.
pub spec fn Visitor.seen(self) -> View? { @outing?.seen }

pub spec fn Visitor.unsent(self) -> Outbox { @outbox }

pub spec fn Visitor.plan(self) -> [Action] {
  if @outing is some(outing) { outing.plan } else { [] }
}

pub fn Visitor.new() -> Visitor {
  var visitor = Visitor {}
  visitor.tell(welcome)
  visitor
}

// ## Output

// Only the outbox has changed, by this message or by being cut off.
pub spec fn Visitor.was_told(self, before: Visitor, message: [u8]) -> Bool {
  if before.outbox.is_last { return identical(self, before) }
  identical(self, Visitor { ..before, outbox: @outbox })
    and @outbox.is_last == (before.outbox.text.size + message.size > max_outbox_size)
    and @outbox.text.bytes
      == before.outbox.text.bytes + (if @outbox.is_last { cut_off.bytes } else { message }) + ['\n']
}

pub fn Visitor.tell(edit self, message: Str) {
  claim @was_told(old self, message)

  if @outbox.is_last { return }
  @outbox.is_last = @outbox.text.size + message.size > max_outbox_size
  @outbox.text.add(if @outbox.is_last { cut_off } else { message })
  @outbox.text.push('\n')
}

pub fn Visitor.has_output(self) -> Bool { not @outbox.text.is_empty() }

pub fn Visitor.take_outbox(edit self) -> Outbox { replace(edit @outbox, Outbox {}) }

// ## Commands

pub fn Visitor.obey(edit self, line: Str) {
  // **Seats.** What I type on the beach is added to my plan, if a tide has time for it.
  claim @seen() == (old self).seen()
  spec planned = (old self).plan()
  claim @plan() == match commands.parse(line) {
    some(:act(more)) if @seen() is not none and planned.size + more.size <= 80 => planned + more
    some(:stop) => []
    else => planned
  }

  // **Where.** Apart from its reply, asking changes nothing.
  claim if commands.parse(line) is some(:locate(_)) {
    identical(self, Visitor { ..old self, outbox: @outbox })
  }

  command = commands.parse(line) else return @tell("The wind takes your words. Type help.")
  match command {
    :act(plan) => @on_the_beach(outing => outing.extend_plan(plan))
    :stop => @on_the_beach(outing => outing.stop())
    :look => @on_the_beach(outing => narration.picture(outing.seen))
    :guess(guess, name) => @on_the_beach(outing => outing.guess(guess, name))
    :pledge(name) => @on_the_beach(outing => outing.pledge(name))
    :who => @on_the_beach(outing => outing.who())
    :locate(name) => @on_the_beach(outing => outing.locate(name))
    :trace(name) => @tell(@hindsight?.trace(name) else "Only the ebb can tell you that.")
    :help => @tell(commands.help)
    :quit => {
      @tell("You walk home over the dunes.")
      @outbox.is_last = true
    }
  }
}

// Runs a command that needs a tide, and tells the visitor its reply, if it has one.
fn Visitor.on_the_beach(edit self, command: fn(edit Outing) -> Text?) {
  edit outing = @outing else return @tell(still_waiting)
  reply = command(edit outing) else return
  @tell(reply)
}

fn Outing.extend_plan(edit self, plan: [Action]) -> Text? {
  if @plan.size + plan.size > beats_per_tide { return "That's more than a tide has time for." }
  @plan.extend(plan)
  none
}

fn Outing.stop(edit self) -> Text {
  @plan.clear()
  "You forget your plan."
}

fn Outing.guess(edit self, guess: Guess, typed: Str) -> Text {
  name = @met.find(typed) else return not_met
  @ballot.guess(name, guess)
  "You take {name} for {guess.noun}."
}

fn Outing.pledge(edit self, typed: Str) -> Text {
  name = @met.find(typed) else return not_met
  @ballot.pledge(name)
  "You pledge yourself to {name}."
}

fn Outing.locate(self, typed: Text?) -> Text {
  // **Where.** It says "Look for" just when the figure is in the view that the map is drawn from.
  spec asked = if typed is some(start) { @met.find(start) } else { @ballot.pledged }
  claim result.starts_with("Look for") == @seen.others.any(other => asked == other.name)

  name = match typed {
    some(start) => @met.find(start) else return not_met
    none => @ballot.pledged else return not_pledged
  }

  narration.directions(@seen, name, @met.last_seen[name])
}

fn Outing.who(self) -> Text {
  if @met.last_seen.is_empty() { return "You've met nobody yet." }
  entries = @met.names().map(name => if @ballot.pledged == name {
    "{name} (pledged)"
  } else if @ballot.guesses.get(name) is some(guess) {
    "{name} ({guess.noun}?)"
  } else {
    name
  })

  "You've met {entries.join(", ")}."
}

// ## The tide

pub fn Visitor.flood(edit self, number: Int, seen: View) {
  claim @seen() == seen and @plan().is_empty()

  @tell("\nTIDE {number} comes in. Your name is {seen.me.name}.\n{narration.picture(seen)}")
  @outing = Outing { seen, met: Acquaintances(seen) }
}

pub fn Visitor.take_choice(edit self) -> Action {
  spec planned = (old self).plan()
  claim if planned.is_empty() {
    result is :rest and @plan().is_empty()
  } else {
    planned == [result] + @plan()
  }

  edit outing = @outing else panic("only those on the beach are asked")
  outing.has_plan_ended = outing.plan.size == 1
  if outing.plan.is_empty() { :rest } else { outing.plan.remove(0) }
}

// Tells what happened in a beat, and draws the map if a plan has just ended.
pub fn Visitor.show(edit self, seen: View) {
  claim @seen() == seen
  claim @plan() == if seen.me.refusal is none { (old self).plan() } else { [] }

  edit outing = @outing else panic("only those on the beach are shown it")
  news = narration.news(outing.seen, seen)
  outing.seen = seen
  outing.met.note(seen)

  was_refused = seen.me.refusal is not none
  is_plan_spoiled = was_refused and not outing.plan.is_empty()
  is_map_due = was_refused or outing.has_plan_ended
  if was_refused { outing.plan.clear() }

  if not news.is_empty() { @tell(news) }
  if is_plan_spoiled { @tell("You give up the rest of your plan.") }
  if is_map_due { @tell(narration.picture(seen)) }
}

// This is none on the dunes.
pub fn Visitor.ballot(self) -> SignedBallot? {
  outing = try @outing
  SignedBallot { name: outing.seen.me.name, ballot: outing.ballot }
}

pub fn Visitor.ebb(edit self, revealed: Frozen<Ebb>, poll: Poll, standing: Standing) {
  // **Seats.** I get the score of the figure that I was seeing by.
  claim old @outing is some(ended) and any figure in revealed.figures {
    figure.name == ended.seen.me.name
      and @points == old @points + Score(revealed.value, figure, poll).points()
  }

  outing = @outing.take() else panic("only those on the beach see its ebb")
  me = revealed.figures.first_where(figure => figure.name == outing.seen.me.name)
    else panic("the ebb has everyone")
  earlier_visits = @hindsight?.visits() else []

  @tell("\n{revealed.value.who_was_who(poll, me.name, outing.met.names(), earlier_visits)}")
  @award(Score(revealed.value, me, poll))
  @tell(standing.line(me.name))
  @hindsight = Hindsight(revealed, me, earlier_visits)
}

fn Visitor.award(edit self, earned: Score) {
  @points += earned.points()
  @tell("\nYour score is {earned.points()}, which makes {@points} since you arrived.")
  for line in earned.lines() { @tell(line) }
}

pub fn Visitor.call_off(edit self) {
  @outing = none
  @tell("Something went wrong in the server, and this tide is called off.")
}
