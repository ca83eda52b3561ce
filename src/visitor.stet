// One connected player: what they know, and what they have yet to be sent.
import ./commands

const max_outbox_size = 128 << 10  // A client that falls further behind than this is disconnected.

const welcome = """
  THE SEA MAKES COPIES
  Type help for the commands.
  """

// If `is_last` is set, the connection ends after this text.
pub data Outbox { text: Text = "", is_last: Bool = false }

pub type Visitor { outbox: Outbox = Outbox {} }

pub fn Visitor.new() -> Visitor {
  var visitor = Visitor {}
  visitor.tell(welcome)
  visitor
}

pub fn Visitor.tell(edit self, message: Str) {
  if @outbox.is_last { return }
  @outbox.is_last = @outbox.text.size + message.size > max_outbox_size
  @outbox.text.add(if @outbox.is_last { "You fell too far behind." } else { message })
  @outbox.text.push('\n')
}

pub fn Visitor.has_output(self) -> Bool { not @outbox.text.is_empty() }

pub fn Visitor.take_outbox(edit self) -> Outbox { replace(edit @outbox, Outbox {}) }

pub fn Visitor.obey(edit self, line: Str) {
  command = commands.parse(line) else return @tell("The wind takes your words. Type help.")
  match command {
    :help => @tell(commands.help)
    :quit => {
      @tell("You walk home over the dunes.")
      @outbox.is_last = true
    }
  }
}

test "a client that never reads is cut off" {
  var visitor = Visitor()
  for _ in 0..10_000 { visitor.obey("help") }
  outbox = visitor.take_outbox()
  expect outbox.is_last and outbox.text.ends_with("You fell too far behind.\n")
  expect outbox.text.size < max_outbox_size + 100
}
