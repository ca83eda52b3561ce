// The state that all connections share.
import shared_state { SharedState, Table, Tx }
import tasks
import ./actions { Action }
import ./ebb { Ebb }
import ./tide { beats_per_tide }
import ./view { View }
import ./visitor { Outbox, Visitor }

const gathering_beats = 10  // from the server's start to its first tide
const ebb_beats = 20
const warning_beats = 15

const output_added = tasks.Notify.new()

pub shared port Shared = SharedState<Shore>

// This is never sent to a player.
pub type VisitorId = distinct Int

pub type Shore {
  beat: Duration,
  beats_to_flood: Int = gathering_beats,
  visitors: Table<VisitorId, Visitor> = Table(),
  arrivals: Int = 0,
}

fn Shore.visit_tables(edit self, edit tables: shared_state.Visitor) { @visitors.visit(edit tables) }

pub fn new(beat: Duration) -> SharedState<Shore> {
  shared_state.new(Shore { beat }, Shore.visit_tables)
}

// What a visitor's connection waits on for more output.
pub fn output_for(id: VisitorId) -> tasks.Notify { output_added.derive(Int(id)) }

fn Shore.in_words(self, beats: Int) -> Text {
  (@beat * beats).seconds().with_noun("second", "seconds")
}

fn Shore.forecast(self) -> Text { "The next tide is due in {@in_words(@beats_to_flood)}." }

// ## For connections

pub fn Shore.arrive(edit self) -> VisitorId {
  @arrivals += 1
  id = VisitorId(@arrivals)
  var visitor = Visitor()
  visitor.tell(@forecast())
  @visitors.put(id, visitor)
  id
}

pub fn Shore.leave(edit self, id: VisitorId) { @visitors.remove(id) }

pub fn Shore.obey(edit self, id: VisitorId, line: Str) { @visitors.at_to_edit(id).obey(line) }

pub fn Shore.has_output(self, id: VisitorId) -> Bool { @visitors.at(id).has_output() }

pub fn Shore.take_outbox(edit self, id: VisitorId) -> Outbox {
  @visitors.at_to_edit(id).take_outbox()
}

// ## For the tide

// Lets a beat of low water pass. If the tide is due, it returns the party that will play it, which
// may be empty. A tide that waited for someone would tell them that they're alone.
pub fn Shore.count_down(edit self) -> List<VisitorId>? {
  @beats_to_flood -= 1
  if @beats_to_flood > 0 { none } else { @visitors.keys() }
}

pub fn Shore.flood(edit self, edit tx: Tx, number: Int, party: [VisitorId], views: [View]) {
  @beats_to_flood = beats_per_tide + ebb_beats
  @for_each(edit tx, party, (person, visitor) => visitor.flood(number, views[person]))
}

// A choice is none for someone who has left.
pub fn Shore.take_choices(edit self, party: [VisitorId]) -> List<Action?> {
  party.map(id => @take_choice(id))
}

fn Shore.take_choice(edit self, id: VisitorId) -> Action? {
  edit visitor = @visitors.get_to_edit(id) else return none
  visitor.take_choice()
}

pub fn Shore.show(edit self, edit tx: Tx, party: [VisitorId], views: [View], beats_left: Int) {
  @beats_to_flood = beats_left + ebb_beats
  @for_each(edit tx, party, (person, visitor) => visitor.show(views[person]))
  if beats_left == warning_beats {
    warning = "The tide is turning. It ebbs in {@in_words(beats_left)}."
    @for_each(edit tx, party, (_, visitor) => visitor.tell(warning))
  }
}

pub fn Shore.ebb(edit self, edit tx: Tx, party: [VisitorId], revealed: Frozen<Ebb>) {
  @for_each(edit tx, party, (_, visitor) => visitor.ebb(revealed))
  @begin_low_water(edit tx)
}

// Ends a tide that a fault has stopped.
pub fn Shore.call_off(edit self, edit tx: Tx, party: [VisitorId]) {
  @for_each(edit tx, party, (_, visitor) => visitor.call_off())
  @begin_low_water(edit tx)
}

fn Shore.begin_low_water(edit self, edit tx: Tx) {
  @beats_to_flood = ebb_beats
  forecast = @forecast()
  @for_each(edit tx, @visitors.keys(), (_, visitor) => visitor.tell(forecast))
}

// Calls `visit` for those of the party who are still here, and wakes their connections.
fn Shore.for_each(edit self, edit tx: Tx, party: [VisitorId], visit: fn(Size, edit Visitor)) {
  for person, id in party {
    edit visitor = @visitors.get_to_edit(id) else continue
    visit(person, edit visitor)
    tx.wake_all(output_for(id))
  }
}
