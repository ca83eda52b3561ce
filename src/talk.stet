// Handles one connection: it passes each line to the shore, and sends what's in the outbox.
import net
import shared_state
import tasks
import server/listener
import ./shore { Shared, Shore, VisitorId }
import ./tide

const max_line_size = 1_024

// This is long enough to wait for a tide and watch it ebb, however slow the game is.
const min_idle_beats = 200

pub fn options(beat: Duration) -> listener.Options {
  listener.Options {
    max_connections: tide.max_people,
    evict_when_full: :never,  // Someone who waits for the tide has no need to type.
    idle_timeout: max(15m, beat * min_idle_beats),
    shutdown_timeout: 4s,
    files_per_connection: 0,
    memory_per_connection: 256 << 10,
    limits: tasks.Limits { cpu: :per_slice(10s), memory: 4 << 20 },
  }
}

// However the connection ends, this is dropped, and the visitor leaves.
unique type Stay { id: VisitorId } cleanup leave(id)

fn leave(id: VisitorId) { shared_state.change(Shared, (state, _) => state.leave(id)) }

pub fn handle_connection(edit connection: listener.Connection) {
  // **Seats.** A connection only types for its own visitor, and is only sent that visitor's outbox.
  claim before Shore.obey(_, id, _) { last Shore.arrive returned mine and mine == id }
  claim before Shore.take_outbox(_, id) { last Shore.arrive returned mine and mine == id }
  claim before listener.Connection.send(_, bytes) {
    last Shore.take_outbox returned outbox and outbox.text.bytes == bytes
  }

  claim never uses network except [listener.Connection.send, listener.Connection.read_line_or]

  stay = Stay { id: shared_state.change(Shared, (state, _) => state.arrive()) }
  loop {
    outbox = shared_state.change(Shared, (state, _) => state.take_outbox(stay.id))
    connection.send(outbox.text)
    if outbox.is_last { return }

    connection.mark_idle()
    line = connection.read_line_or(
      max_line_size,
      shore.output_for(stay.id),
      () => shared_state.read(Shared, state => state.has_output(stay.id)),
    ) else continue
    shared_state.change(Shared, (state, _) => state.obey(stay.id, line.utf8_lossy()))
  }
}

pub fn send_goodbye(socket: net.Conn, reason: listener.EndReason) {
  match reason {
    :full => _ = Net.write(socket, "The beach is full. Try again later.\n")
    :draining => _ = Net.write(socket, "The beach is closing.\n")
    :idle => _ = Net.write(socket, "You doze off, and wake up at home.\n")
    :too_long => _ = Net.write(socket, "That line is too long.\n")
    :stopped(_) | :closed | :aborted => {}
  }
}
