// What a player can type.
import ./actions { Action, Gesture }
import ./ballot { Guess }
import ./tide { beats_per_tide }

pub type Command =
  | act(List<Action>)
  | stop
  | look
  | guess(Guess, name: Text)
  | pledge(name: Text)
  | who
  | locate(name: Text?)  // none for the pledged figure
  | trace(name: Text)
  | help
  | quit

pub const help = """
  Everyone does one thing each beat. You can plan ahead, as in: e 3 n
    n s e w     walk a step
    take        pick up a shell that's next to you
    stack       put a shell on a cairn, or begin one
    lift        take hold of a boulder that's next to you (needs two)
    crown       take hold of a finished cairn's capstone (needs two)
    wave nod bow shrug beckon dance
                gesture to everyone in sight
    wait        stand still
  These take no time, and nobody sees them:
    stop        forget your plan
    look        draw the map (an empty line does too)
    trust NAME  guess that someone is a person (the start of a name will do)
    doubt NAME  guess that someone is a copy
    pledge NAME trust someone, and pick them in the hope that they'll pick you
                (a later pledge replaces it, and doubting them withdraws it)
    who         list those you've met, your guesses and your pledge
    where NAME  count the steps to where you last saw someone
                (where alone asks about the figure that you're pledged to)
    trace NAME  after an ebb, list where a copy got each action
    help        this list
    quit        go home
  At the ebb, a task pays if your partner was a person, and costs you if not.
  Guesses pay by the odds. If P of the N other figures are people and C copies:
    trust       earns 10 x C / N if right, and costs 10 x P / N if wrong
    doubt       earns 10 x P / N if right, and costs 10 x C / N if wrong
  Each guess is rounded against you, and a wrong one costs at least 1.
  On top of its trust, a pledge earns you both 15 if it's returned, and nothing
  if it isn't. A pledge to a copy costs 5.
  On the map: @ you  * shell  1 2 ^ a growing cairn
              ! crowned  # boulder  ~ sea  " dunes
  """

pub fn parse(line: Str) -> Command? {
  lowered = line.lower_ascii()
  words = lowered.words().list()
  match words {
    [] | ["look"] | ["l"] => :look
    ["trace", name] => :trace(name)
    ["trust", name] => :guess(:trust, name)
    ["doubt", name] => :guess(:doubt, name)
    ["pledge", name] => :pledge(name)
    ["who"] => :who
    ["where"] => :locate(none)
    ["where", name] => :locate(name)
    ["stop"] => :stop
    ["help"] | ["?"] => :help
    ["quit"] => :quit
    else => :act(try parse_plan(words))
  }
}

// Each action may be followed by how many times to do it.
fn parse_plan(words: [Str]) -> List<Action>? {
  var plan = List<Action>(), repeatable: Action? = none
  for word in words {
    if word.to_int() is some(times) {
      if not (1 <= times <= beats_per_tide) { return none }
      plan.grow_by(times - 1, try repeatable.take())
    } else {
      action = try parse_action(word)
      plan.push(action)
      repeatable = action
    }
  }

  plan
}

fn parse_action(word: Str) -> Action? {
  match word {
    "n" => :step(:north)
    "s" => :step(:south)
    "e" => :step(:east)
    "w" => :step(:west)
    "t" => :gather
    else => actions.all.first_where(action => action.word() == word)
  }
}

expect parse("  HELP ") == :help
expect parse("") == :look
expect parse("e 2 North wait") == :act([:step(:east), :step(:east), :step(:north), :rest])

test "a plan with a mistake in it is refused whole" {
  expect parse(each("n fly", "3", "n 0", "n -1", "n 81", "n 2 2", "help me")) is none
}
