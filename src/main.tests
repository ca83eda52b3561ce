// These tests run the real main on a simulated network and clock.
import server/scenarios { checkpoint, send_sigterm, write_bytes }

with scenarios

fn with_server(scenario: fn()) {
  scenarios.run(main, settings: ["--listen", "127.0.0.1:8090"], scenario)
}

// Sends text on the named connection, which stays open, and returns what has arrived.
fn send(connection: Str, text: Str) -> Text {
  write_bytes(connection, text, 200ms).bytes().utf8_lossy()
}

fn receive(connection: Str) -> Text { send(connection, "") }

test "a visitor is welcomed, forgiven a typing mistake, and can leave" {
  with_server(() => {
    expect receive("ann").starts_with("THE SEA MAKES COPIES\n")
    expect send("ann", "hlep\r\n") == "The wind takes your words. Type help.\n"
    expect send("ann", "help\r\n").contains("go home")

    reply = write_bytes("ann", "quit\nhelp\n", 1s)
    expect reply.bytes() == "You walk home over the dunes.\n"
    expect reply.is_closed()
  })
}

test "a line that's too long ends the connection" {
  with_server(() => {
    _ = receive("ann")
    reply = write_bytes("ann", "n".repeat(2_000), 1s)
    expect reply.bytes() == "That line is too long.\n"
    expect reply.is_closed()
  })
}

test "a shutdown doesn't wait for the players" {
  with_server(() => {
    _ = receive("ann")
    since = checkpoint()
    send_sigterm()
    expect since.exit_codes() == [0]
    expect checkpoint().at - since.at < 1000
  })
}
