// The state that all connections share.
import shared_state { SharedState, Table }
import tasks
import ./visitor { Outbox, Visitor }

pub const max_visitors = 200

const output_added = tasks.Notify.new()

pub shared port Shared = SharedState<Shore>

// This is never sent to a player.
pub type VisitorId = distinct Int

pub type Shore { visitors: Table<VisitorId, Visitor> = Table(), arrivals: Int = 0 }

fn Shore.visit_tables(edit self, edit tables: shared_state.Visitor) { @visitors.visit(edit tables) }

pub fn new() -> SharedState<Shore> { shared_state.new(Shore {}, Shore.visit_tables) }

// What a visitor's connection waits on for more output.
pub fn output_for(id: VisitorId) -> tasks.Notify { output_added.derive(Int(id)) }

// ## For connections

pub fn Shore.arrive(edit self) -> VisitorId {
  @arrivals += 1
  id = VisitorId(@arrivals)
  @visitors.put(id, Visitor())
  id
}

pub fn Shore.leave(edit self, id: VisitorId) { @visitors.remove(id) }

pub fn Shore.obey(edit self, id: VisitorId, line: Str) { @visitors.at_to_edit(id).obey(line) }

pub fn Shore.has_output(self, id: VisitorId) -> Bool { @visitors.at(id).has_output() }

pub fn Shore.take_outbox(edit self, id: VisitorId) -> Outbox {
  @visitors.at_to_edit(id).take_outbox()
}
