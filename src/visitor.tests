import ./memory { Memory, Recording }
import ./staging { first_season, huddle, memory_of_only, play_out, stage }
import ./tide { Luck, Tide }
import ./archive

fn on_beach(rows: [Str]) -> Visitor {
  var visitor = Visitor()
  visitor.flood(1, View(stage(rows), 0))
  _ = visitor.take_outbox()
  visitor
}

fn Visitor.reply(edit self, line: Str) -> Text {
  @obey(line)
  @take_outbox().text.trim_end()
}

test "a client that never reads is cut off" {
  var visitor = Visitor()
  for _ in 0..10_000 { visitor.obey("help") }
  outbox = visitor.take_outbox()
  expect outbox.is_last and outbox.text.ends_with("You fell too far behind.\n")
  expect outbox.text.size < max_outbox_size + 100
}

test "a plan is followed in order, until it's stopped" {
  var visitor = on_beach(["A"])
  expect visitor.reply("e") == "" and visitor.reply("s 79") == ""
  expect visitor.reply("w") == "That's more than a tide has time for."
  expect visitor.take_choice() == :step(:east)
  expect visitor.take_choice() == :step(:south)
  expect visitor.reply("stop") == "You forget your plan."
  expect visitor.take_choice() == :rest
}

test "an action that's refused ends the plan" {
  var visitor = on_beach(["A"]), beach = stage(["A"])
  visitor.obey("n e")
  beach.advance([visitor.take_choice()])
  visitor.show(View(beach, 0))
  expect visitor.take_outbox().text
    .starts_with("The sand ends there.\nYou give up the rest of your plan.\n")
  expect visitor.take_choice() == :rest
}

test "no line upsets a visitor" (lines: List<Text>) {
  var visitor = each(Visitor(), on_beach(["AB"]))
  for line in lines { visitor.obey(line) }
}

test "who says so if I've met nobody" {
  var visitor = on_beach(["A...B"])
  expect visitor.reply("who") == "You've met nobody yet."
}

test "l, ? and t are short for look, help and take" {
  var visitor = on_beach(["A"])
  expect visitor.reply(each("l", "look")) == narration.picture(View(stage(["A"]), 0))
  expect visitor.reply(each("?", "help")) == commands.help
  expect visitor.reply(each("t", "take")) == ""
  expect visitor.take_choice() == :gather
  expect visitor.take_choice() == :rest
}

test "a guess is about someone who was met, and can be changed" {
  var visitor = on_beach(["AB....C"])
  expect visitor.reply("who") == "You've met Bob."
  expect visitor.reply("trust B") == "You take Bob for a person."
  expect visitor.reply("doubt bob") == "You take Bob for a copy."
  expect visitor.reply("who") == "You've met Bob (a copy?)."
  expect visitor.reply("trust cat") == visitor.reply("trust nobody")
  expect visitor.reply("trust ann") == visitor.reply("trust nobody")
}

test "a pledge is a trust, which moves with a later pledge and is withdrawn by a doubt" {
  var visitor = on_beach(["ABC"])
  expect visitor.reply("doubt c") == "You take Cat for a copy."
  expect visitor.reply("pledge C") == "You pledge yourself to Cat."
  expect visitor.reply("who") == "You've met Bob, Cat (pledged)."

  for (line, listed) in [
    ("pledge b", "Bob (pledged), Cat (a person?)"),
    ("trust b", "Bob (pledged), Cat (a person?)"),
    ("doubt c", "Bob (pledged), Cat (a copy?)"),
    ("doubt b", "Bob (a copy?), Cat (a copy?)"),
    ("trust b", "Bob (a person?), Cat (a copy?)"),
  ] {
    _ = visitor.reply(line)
    expect visitor.reply("who") == "You've met {listed}."
  }
}

test "a pledge is refused as a trust is, which leaves the earlier one and the plan alone" {
  var visitor = Visitor()
  expect visitor.reply("pledge bob").ends_with("\nYou are up on the dunes, waiting for the tide.")

  visitor.flood(1, View(huddle(["Ann", "Bob", "Vera", "Verain"]), 0))
  for line in ["e s", "pledge bob"] { _ = visitor.reply(line) }
  expect visitor.reply("pledge {each("ann", "cat", "ver")}")
    == "That doesn't pick out anyone you've met. Type who."
  expect visitor.reply("pledge") == "The wind takes your words. Type help."
  expect visitor.reply("who") == "You've met Bob (pledged), Vera, Verain."
  expect visitor.take_choice() == :step(:east)
  expect visitor.take_choice() == :step(:south)
}

test "where finds names, and is refused, as a trust is" {
  var visitor = Visitor()
  visitor.flood(1, View(huddle(["Ann", "Bob", "Vera", "Verain"]), 0))
  _ = visitor.take_outbox()
  expect visitor.reply("where verai") == "Look for Verain right here."
  expect visitor.reply("where {each("ann", "cat", "ver")}")
    == "That doesn't pick out anyone you've met. Type who."
  expect visitor.reply("where bob vera") == "The wind takes your words. Type help."
}

test "where doesn't let on that someone I haven't met is on the beach" {
  var visitor = on_beach(["AB..C"])
  expect visitor.reply("where cat") == "That doesn't pick out anyone you've met. Type who."
}

// Plays a tide alone, among copies that only know this recording. Returns the player's own
// recording, if there is one, and all that the ebb and its traces say.
fn Visitor.play(edit self, number: Int, plan: Str, lent: Recording) -> (Recording?, Text) {
  memory = Memory { recordings: [lent] }
  var current =
    Tide(1, first_season.batch_for(number), memory, Luck { scenery: u64(number), secrets: 1 })
  @flood(number, current.views()[0])
  @obey(plan)
  _ = play_out(edit current, _ => [@take_choice()])

  (revealed, recordings) = current.ebb(number)
  @ebb(Frozen.of(revealed), Poll {}, Standing(revealed, Poll {}))
  for figure in revealed.figures { @obey("trace {figure.name}") }
  (recordings.first(), @take_outbox().text)
}

test "trace refuses a name that wasn't in my last tide" {
  var visitor = Visitor()
  _ = visitor.play(1, "wait", memory_of_only(:rest).recordings[0])
  expect visitor.reply("trace zzz") == "That doesn't pick out a name from tide 1."
}

test "a visit is still mine after I've only watched for 200 tides" {
  var visitor = Visitor()
  (kept, _) = visitor.play(1, "wave 8", memory_of_only(:rest).recordings[0])
  mine = kept else panic("it wasn't recorded")
  for number in 2..=201 { _ = visitor.play(number, "wait", mine) }
  expect visitor.play(202, "wait", mine).1.contains("YOU (as ")
}

// Copies borrow from my oldest visit that the sea still has, which is the first that I might lose.
test "each visit of mine that the sea remembers is credited to me" {
  set_time_limit(120s)
  one_in = each(1, 3, 500)  // how often I do enough to be recorded
  var visitor = Visitor(), remembered = List<Recording>()
  for number in 1..=archive.max_recordings + 10 {
    oldest = remembered.last_items(archive.max_recordings).first()
    plan = if (number - 1) % one_in == 0 { "wave 8" } else { "wait" }
    (kept, told) = visitor.play(number, plan, oldest else memory_of_only(:rest).recordings[0])
    if oldest is not none {
      expect told.count("YOU (as ") >= 7 * 80 and not told.contains("(tide ")
    }

    if kept is some(recording) { remembered.push(recording) }
  }
}

// The sea can still have an older one, if the later ones couldn't be saved.
test "a trace only knows my latest 200 visits for mine" {
  var visitor = Visitor()
  (kept, _) = visitor.play(1, "wave 8", memory_of_only(:rest).recordings[0])
  mine = kept else panic("it wasn't recorded")
  for number in 2..=200 { _ = visitor.play(number, "wave 8", mine) }
  expect visitor.play(201, "wave 8", mine).1.count(", tide 1) at beat") == 7 * 80
  expect visitor.play(202, "wave 8", mine).1.count(" (tide 1) at beat") == 7 * 80
}
