// These tests run the real main on a simulated network and clock. Those of restarts and disk faults
// are in recovery.tests.
import sim
import tasks
import server/scenarios {
  checkpoint, close, run_command, send_sigterm, wait, write_bytes, write_bytes_until,
}
import ./memory { Fragment, Recording }
import ./players {
  await_name, crowd, expect_new_names, play, receive, receive_until, send, trace_everyone,
}
import ./situation { Situation }

with scenarios

fn settings_for(beat: Duration) -> List<Text> { ["--listen", "127.0.0.1:8090", "--beat", "{beat}"] }

pub fn with_server(beat: Duration = 1s, scenario: fn()) {
  scenarios.run(main, settings: settings_for(beat), scenario)
}

// ## Connections

test "a visitor is welcomed, forgiven a typing mistake, and can leave" {
  with_server(() => {
    expect receive("ann").starts_with("THE SEA MAKES COPIES\n")
    expect send("ann", "hlep\r\n") == "The wind takes your words. Type help.\n"
    expect send("ann", "help\r\n").contains("go home")

    reply = write_bytes("ann", "quit\nhelp\n", 1s)
    expect reply.bytes() == "You walk home over the dunes.\n"
    expect reply.is_closed()
  })
}

test "a line that's too long ends the connection" {
  with_server(() => {
    _ = receive("ann")
    reply = write_bytes("ann", "n".repeat(2_000), 1s)
    expect reply.bytes() == "That line is too long.\n"
    expect reply.is_closed()
  })
}

test "a newcomer to a slow game can wait for the tide without typing" {
  with_server(beat: 10s, () => {
    wait(105s)
    expect receive("ann").ends_with("The next tide is due in 1,000 seconds.\n")
    wait(1_000s, jumps: 200)
    expect receive("ann").contains("TIDE 2 comes in")
  })
}

test "at any speed, a player can watch a whole tide in silence, but not keep a place forever" {
  set_time_limit(120s)
  beat = each(1500ms, 6s, 1m)
  with_server(beat, () => {
    wait(beat * 10 + 1s)  // The first tide has just come in, so this is the longest wait.
    _ = receive("ann")
    for _ in 0..180 { wait(beat, jumps: 1) }
    expect receive("ann").contains("THE EBB")

    wait(max(15m - beat * 180, beat * 20), jumps: 20)
    expect receive("ann").ends_with("You doze off, and wake up at home.\n")
  })
}

// ## Starting and stopping

test "a beat that's too short or too long is a bad option" {
  beat = each("0ms", "2m")
  scenarios.run(main, autostart: false, () => {
    ended = run_command("--listen 127.0.0.1:8090 --beat {beat}")
    expect ended.exit_code == 2 and ended.stderr.contains("--beat")
  })
}

test "a second server on the same data exits with 3, and the first plays on" {
  with_server(() => {
    _ = await_name("ann")
    expect run_command("--listen 127.0.0.1:8091").exit_code == 3
    expect receive_until("ann", "TIDE 2 comes in").contains("THE EBB of tide 1")
  })
}

test "a shutdown says goodbye and ends the connection, on the dunes or on the beach" {
  is_playing = each(false, true)
  with_server(() => {
    _ = if is_playing { await_name("ann") } else { receive("ann") }
    since = checkpoint()
    send_sigterm()
    reply = write_bytes("ann", "", 1s)
    expect reply.bytes() == "The beach is closing.\n"
    expect reply.is_closed()
    expect since.exit_codes() == [0]
  })
}

test "a shutdown doesn't wait for the players" {
  with_server(() => {
    _ = await_name("ann")
    since = checkpoint()
    send_sigterm()
    expect since.exit_codes() == [0]
    expect checkpoint().at - since.at < 1000
  })
}

// ## Tides

test "a newcomer waits for the next tide, which renames everyone" {
  with_server(() => {
    first_name = await_name("ann")
    expect receive("bob").ends_with("The next tide is due in 100 seconds.\n")
    expect send("bob", "look\n") == "You are up on the dunes, waiting for the tide.\n"

    _ = receive_until("ann", "THE EBB")
    expect Set.of([first_name, await_name("ann"), await_name("bob")]).size == 3
  })
}

test "nobody in a crowd gets a name from the tide before" {
  set_time_limit(120s)
  with_server(() => expect_new_names(() => {}))
}

// No real play makes this recording. Comparing anything with it overflows, so every tide panics on
// its first beat.
fn main_with_faulty_tides() -> u8 {
  fragment = Fragment { situation: Situation { shells: Int.min_value() }, action: :rest }
  opened = database.open_in("data") catch _ { return 1 }
  with saved_state.Store = take opened {
    archive.save_recordings(0, [Recording { origin: :visit(0, "Eve"), fragments: [fragment] }])
  }

  main()
}

test "a tide that panics is called off, and the next has new names" {
  run_as_written()  // With --for, stet would blame these panics on the faults that it adds.
  sim.allow_panics(3)
  scenarios.run(main_with_faulty_tides, settings: settings_for(1s), () => expect_new_names(() => {
    expect receive_until(crowd[0], "The next tide")
      .ends_with("this tide is called off.\nThe next tide is due in 20 seconds.\n")
  }))
}

test "typing faster doesn't make anyone walk faster" {
  with_server(() => {
    _ = await_name("ann")
    _ = send("ann", "w 20\n")
    _ = receive_until("ann", "The sand ends there.")
    _ = send("ann", "e\n".repeat(10))
    wait(3s)
    expect receive("ann").count("You walk east.") == 3
  })
}

// ## Secrecy

test "a tide that everyone has left runs its course" {
  with_server(() => {
    _ = await_name("ann")
    _ = receive("bob")
    close("ann")
    wait(79s)
    expect receive("bob") == ""
    wait(1s)
    expect receive("bob") == "The next tide is due in 20 seconds.\n"
  })
}

// What Ann, who comes as the server starts, is doing while Bob waits.
type Company = absent | gone | leaving | staying

// Lists what Bob is told in each ten seconds, from his arrival until he's given a name.
fn told_while_waiting(arrival: Duration, ann: Company) -> List<Text> {
  var told = List<Text>()
  with_server(() => {
    if ann is not :absent { _ = receive("ann") }
    wait(arrival - Duration.from_ms(checkpoint().at) - 2s)
    if ann is :gone { close("ann") }
    wait(2s)

    told.push(receive("bob"))
    if ann is :leaving { close("ann") }
    while not told.any(text => text.contains("TIDE")) {
      wait(10s)
      told.push(receive("bob").cut_text("Your name is ").0)
    }
  })

  told
}

test "a newcomer can't tell from the wait whether anyone else is there" {
  arrival = each(5.5s, 55.5s, 95.5s, 125.5s)
  expect told_while_waiting(arrival, each<Company>(:gone, :leaving, :staying))
    == told_while_waiting(arrival, :absent)
}

test "only the ebb says who was who" {
  with_server(() => {
    _ = receive("bob")
    (ann, bob) = (await_name("ann"), await_name("bob"))
    expect send("ann", "trace {bob}\n").contains("Only the ebb can tell you that.")

    close("bob")
    _ = receive_until("ann", "The next tide")
    for name in [ann, bob] {
      expect send("ann", "trace {name}\n") == "{name} was a person, and borrowed nothing.\n"
    }

    traces = trace_everyone("ann")
    expect traces.count("tried at each beat") == 6 and traces.count("(seed ") == 6 * 80
  })
}

// With lots that were the same at each tide, a person's place in the alphabet would give them away.
test "lots are drawn afresh at each tide" {
  with_server(() => {
    var places = Set<Int>()
    for _ in 0..6 {
      _ = play("ann", "wait")
      places.add(trace_everyone("ann").cut_text("was a person").0.count("tried at each beat"))
    }

    expect places.size > 1
  })
}

// ## Recordings

test "every dancer is in the standing, but at most 10 are credited with a copy's dance" {
  set_time_limit(120s)
  with_server(() => {
    dancers = crowd[..15]
    ebbs = tasks.map(dancers, player => {
      _ = await_name(player)
      _ = send(player, "dance 80\n")
      receive_until(player, "The next tide")
    })

    expect ebbs.all(text => text.contains("You came 1 of 15.\n"))

    _ = tasks.map(dancers, player => play(player, "wait"))
    expect 1 <= dancers.count(player => trace_everyone(player).contains("YOU (as ")) <= 10
  })
}

// ## Several players at once

test "players who come and go just as the tide comes in are each on the beach or on the dunes" {
  set_time_limit(120s)
  offset = Duration.from_ms(each(-10..=-5))  // Some are in time for the tide, and some aren't.
  with_server(() => {
    _ = receive("goes")
    _ = await_name("stays")
    wait(100s - 100ms + offset)  // A read returns about 100 ms after its text has arrived.

    told = simulate(only: [], () => tasks.map(["stays", "goes", "comes"], player => {
      if player == "goes" { return send(player, "quit\n") }
      send(player, "look\n") + receive(player)
    }))

    expect told[0].count("TIDE 2 comes in") == 1
    expect told[1].contains("You walk home over the dunes.\n")
    is_playing = told[2].contains("TIDE 2 comes in")
    expect send("comes", "who\n").contains("on the dunes") != is_playing
  })
}

test "players who act and leave at the same time each get their own beat" {
  set_time_limit(120s)
  with_server(() => {
    gestures = ["wave", "nod", "bow"]
    names = tasks.map(gestures, player => await_name(player))
    expect Set.of(names).size == 3

    replies = simulate(only: [], () => tasks.map(gestures, player => {
      if player == "bow" { return send(player, "bow\nquit\n") }
      first = send(player, "{player}\n")
      wait(2s)
      first + receive(player)
    }))

    expect replies[0].count("You ") == 1 and replies[0].contains("You wave.")
    expect replies[1].count("You ") == 1 and replies[1].contains("You nod.")
    expect replies[2] == "You walk home over the dunes.\n"
  })
}

// Walks these players to the north-west corner in the next tide, and returns their names.
fn meet(players: [Str]) -> List<Text> {
  tasks.map(players, player => {
    name = await_name(player)
    for plan in ["w 20\n", "n 20\n"] {
      _ = write_bytes_until(player, plan, 1m, so_far => so_far.bytes().contains("The sand ends"))
    }

    name
  })
}

test "a pledge stands after its connection drops, and whoever reconnects is a newcomer" {
  with_server(() => {
    // The shore may already have kept and forgotten someone's ballot, in an earlier tide.
    if each(false, true) {
      _ = await_name("cat")
      close("cat")
      wait(85s)
    }

    [ann, bob] = meet(["ann", "bob"]) else panic("each has a name")
    expect send("bob", "pledge {ann}\n").contains("You pledge yourself to {ann}.\n")
    close("bob")
    wait(20s)
    _ = send("ann", "pledge {bob}\n")
    expect receive("bob").starts_with("THE SEA MAKES COPIES\n")

    told = receive_until("ann", "The next tide")
    best = if ann < bob { "YOU 23, {bob} 23" } else { "{bob} 23, YOU 23" }
    expect told.contains("\n{bob} was a person, and pledged to you.\n")
    expect told.contains("\nBest of the tide: {best}. You came 1 of 2.\n")
    expect receive("bob") == "The next tide is due in 20 seconds.\n"

    for (player, total) in [("ann", 23), ("bob", 0)] {
      next = receive_until(player, "You came")
      expect next.contains("Your score is 0, which makes {total} ") and not next.contains("pledge")
    }
  })
}

test "a pledge pays both or neither, when players pledge and leave just as the tide ebbs" {
  set_time_limit(120s)
  offset = Duration.from_ms(each(-2..=0))  // Some are in time for the ebb, and some aren't.
  with_server(() => {
    [ann, bob, _] = meet(["ann", "bob", "cat"]) else panic("each has a name")
    _ = receive_until("cat", "The tide is turning.")
    wait(15s - 100ms + offset)

    lines = [("ann", "pledge {bob}\n"), ("bob", "pledge {ann}\nquit\n"), ("cat", "pledge {ann}\n")]
    told = simulate(only: [], () => tasks.map(lines, ((player, line)) => send(player, line)))
    is_mutual = told[..2].all(text => text.contains("You pledge yourself"))
    expect told[0].contains("pledged to each other") == is_mutual
    for seat, name in [ann, bob] {
      points = if is_mutual {
        22
      } else if told[seat].contains("You pledge yourself") {
        7
      } else {
        0
      }

      expect told[0].contains("{if seat == 0 { "YOU" } else { name }} {points}")
      expect told[2].contains("{name} {points}")
    }
  })
}

test "where leads two players back to each other, in this tide only" {
  set_time_limit(120s)
  with_server(() => {
    on_the_dunes = "You are up on the dunes, waiting for the tide.\n".repeat(2)
    expect send("ann", "help\n").contains("\n  where NAME ")
    expect send("ann", "where\nwhere bob\n") == on_the_dunes

    [ann, bob] = meet(["ann", "bob"]) else panic("each has a name")
    _ = send("ann", "pledge {bob}\ne 6 s 2\n")
    wait(9s)
    lines = [("ann", "where\n"), ("bob", "where {ann}\n")]
    told = simulate(only: [], () => tasks.map(lines, ((player, line)) => send(player, line)))
    expect told[0].contains("\nYou last saw {bob} 2 north 6 west.\n")
    expect told[1].contains("\nYou last saw {ann} 3 east.\n")
    expect told.all(text => text.count("You last saw") == 1 and not text.contains("Look for"))

    _ = receive_until("ann", "The next tide")
    expect send("ann", "where\nwhere {bob}\n") == on_the_dunes
    _ = await_name("ann")
    expect send("ann", "where\n") == "You're pledged to nobody. Type where NAME.\n"
    expect send("ann", "where {bob}\n") == "That doesn't pick out anyone you've met. Type who.\n"
  })
}
