// What a player can type.

pub type Command = help | quit

pub const help = """
  help              this list
  quit              go home
  """

pub fn parse(line: Str) -> Command? {
  lowered = line.lower_ascii()
  match lowered.words().list() {
    ["help"] | ["?"] => :help
    ["quit"] => :quit
    else => none
  }
}

expect parse("  HELP ") == :help
expect parse("help me") is none
