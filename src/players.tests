// Helpers that play the game over a scene's connections.
import tasks
import server/scenarios { write_bytes, write_bytes_until }

// Sends text on the named connection, which stays open, and returns what has arrived.
pub fn send(connection: Str, text: Str) -> Text {
  write_bytes(connection, text, 200ms).bytes().utf8_lossy()
}

pub fn receive(connection: Str) -> Text { send(connection, "") }

// Returns all that arrives until `marker` has.
pub fn receive_until(connection: Str, marker: Str) -> Text {
  reply = write_bytes_until(connection, "", 3m, so_far => so_far.bytes().contains(marker))
  expect reply.bytes().contains(marker)
  reply.bytes().utf8_lossy()
}

// Waits for the next tide, and returns the name that it gives.
pub fn await_name(connection: Str) -> Text {
  text = receive_until(connection, "Your name is ")
  (_, rest) = text.cut_text("Your name is ")
  (rest else panic("it has arrived")).cut('.').0
}

pub fn trace_everyone(connection: Str) -> Text {
  initials = "abcdefghijklmnopqrstuvwxyz".char_list()
  send(connection, initials.map(initial => "trace {initial}\n").join(""))
}

// Plays the next tide with one plan, and returns the name that it was played under.
pub fn play(connection: Str, plan: Str) -> Text {
  name = await_name(connection)
  _ = send(connection, "{plan}\n")
  _ = receive_until(connection, "The next tide")
  name
}

// None of this can be refused, wherever the tide puts the player.
pub const greetings = "wait 2 wave wait 3 bow wait 4 nod ".repeat(5)

// In a small crowd, names would seldom come up again even by chance.
pub const crowd: List<Text> = List.filled_by(40, index => "player {index}")

pub fn await_new_names(previous: Set<Text>, players: [Text] = crowd) -> Set<Text> {
  names = Set.of(tasks.map(players, player => await_name(player)))
  expect names.size == players.size and not names.has_any(previous)
  names
}

pub fn expect_new_names(after_each_flood: fn()) {
  var previous = Set<Text>()
  for _ in 0..3 {
    previous = await_new_names(previous)
    after_each_flood()
  }
}
