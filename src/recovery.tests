// Restarts and disk faults. These tests run the real main on a simulated disk, network and clock.
import tasks
import server/scenarios {
  checkpoint, close, DiskFault, kill, power_loss, send_sigterm, set_disk_fault, start, wait,
}
import ./main { with_server }
import ./players {
  await_name, await_new_names, crowd, expect_new_names, greetings, play, receive, receive_until,
  trace_everyone,
}

with scenarios

// ## Restarts

type Stop = shutdown | crash | power_cut

fn connect(players: [Text]) { _ = tasks.map(players, player => receive(player)) }

fn restart(stop: Stop, players: [Text] = crowd) {
  match stop {
    :shutdown => send_sigterm()
    :crash => kill()
    :power_cut => power_loss()
  }

  for player in players { close(player) }
  start([])
  connect(players)
}

test "nobody gets a name from the tide before a restart, however and whenever it stopped" {
  set_time_limit(120s)
  (stop, delay) = (each(Stop.all), each(0s, 40s, 85s))
  with_server(() => expect_new_names(() => {
    wait(delay)
    restart(stop)
  }))
}

test "a tide that's cut off keeps its number, whether or not it was the server's first" {
  (stop, tides) = (each(Stop.all), each(1, 2))
  with_server(() => {
    for _ in 1..=tides { _ = await_name("ann") }
    restart(stop, ["ann"])
    expect receive_until("ann", "Your name").starts_with("\nTIDE {tides + 1} comes in.")
  })
}

// Copies choose by likeness and by whim, so one tide may pass without a given visit being used.
fn is_borrowed_soon(connection: Str, credit: Str) -> Bool {
  for _ in 0..5 {
    _ = play(connection, "wait")
    if trace_everyone(connection).contains(credit) { return true }
  }

  false
}

test "copies borrow from a real visit, which outlasts a power failure" {
  set_time_limit(120s)
  with_server(() => {
    name = play("ann", greetings)
    expect is_borrowed_soon("ann", "YOU (as {name}, tide 1)")

    power_loss()
    start([])
    expect is_borrowed_soon("bob", "{name} (tide 1)")
  })
}

// ## Disk faults

test "the game goes on when the disk is full or its syncs fail, and saves again once it works" {
  fault = each<DiskFault>(:full, :error)
  with_server(() => {
    _ = play("ann", "wait")
    set_disk_fault(fault)
    _ = play("ann", greetings)
    set_disk_fault(:ok)
    _ = play("ann", greetings)
    if fault is :full { expect not trace_everyone("ann").contains("tide 2)") }

    power_loss()
    start([])
    expect receive_until("bob", "Your name").contains("TIDE 4 comes in")
  })
}

// In a scene, the disk is the only work that takes time. On the slower one, saving outlasts a beat.
test "work doesn't delay later beats, unless it makes the sea miss a whole one" {
  (disk_delay, cycle) = each((100ms, 100s), (900ms, 100s), (1100ms, 101s))
  with_server(() => {
    _ = await_name("ann")  // The first tide only comes in after its save, so time the second.
    set_disk_fault(:slow(disk_delay))
    _ = await_name("ann")
    since = checkpoint()
    _ = await_name("ann")
    expect (checkpoint().at - since.at - cycle.ms()).abs() <= 1  // A sleep can be 1 ms late.
  })
}

test "someone who comes while the first tide is being saved is in time for it" {
  with_server(() => {
    set_disk_fault(:slow(3s))
    wait(11s)
    expect receive("ann").ends_with("The next tide is due in 1 second.\n")
    expect receive_until("ann", "Your name").starts_with("\nTIDE 1 comes in.")
  })
}

// ## Disk faults and restarts together

test "nobody gets a name from a tide that couldn't be saved, after a restart" {
  set_time_limit(120s)
  (unsaved, restarts) = each((1, 1), (2, 1), (3, 1), (1, 2))
  with_server(() => {
    started = checkpoint()
    var previous = await_new_names(Set())
    set_disk_fault(:full)
    for later in 1..=unsaved {
      previous = await_new_names(previous)
      expect (checkpoint().at - started.at) / 1000 == 10 + 100 * later
    }

    set_disk_fault(:ok)
    for _ in 0..restarts { restart(:shutdown) }
    _ = await_new_names(previous)
  })
}

table DiskState | fault: DiskFault {
  working       | :ok
  full          | :full
  failing_syncs | :error
}

// What happens before a tide is due. A server may be stopped before it has had a tide.
data Upset { stop: Stop?, disk: DiskState }
type Upsets = List<Upset> where it.size <= 6

test "whichever saves fail and whenever it restarts, no tide has a name from the one before" (
  upsets: Upsets,
) {
  set_time_limit(120s)
  players = crowd[..15]
  with_server(() => {
    connect(players)
    var previous = Set<Text>(), is_new = true, may_have_saved = false
    for upset in upsets + [Upset { stop: :crash, disk: :working }] {
      if upset.stop is some(stop) {
        set_disk_fault(:ok)
        restart(stop, players)
        is_new = true

        // A number whose sync failed may be on the disk, and then it was a tide that had nobody.
        if may_have_saved { previous = Set() }
      }

      set_disk_fault(upset.disk.fault, optional: true)

      if is_new and upset.disk is not :working {
        expect receive_until(players[0], "\n") == "The next tide is due in 20 seconds.\n"
        may_have_saved = may_have_saved or upset.disk is :failing_syncs
      } else {
        previous = await_new_names(previous, players)
        is_new = false
        may_have_saved = false
      }
    }
  })
}

test "a new server holds back its first tide until it can save, whoever is there" {
  set_time_limit(120s)
  (fault, has_company) = (each<DiskFault>(:full, :error), each(false, true))
  with_server(beat: 1500ms, () => {
    for _ in 1..=5 { _ = await_name("cat") }
    kill()
    if fault is :full { set_disk_fault(fault) }  // The store won't open while syncs fail.
    start([])
    set_disk_fault(fault)

    started = checkpoint()
    _ = receive("ann")
    if has_company { _ = receive("bob") }
    for beat in [10, 30] {
      since = checkpoint()
      expect receive_until("ann", "\n") == "The next tide is due in 30 seconds.\n"
      expect (checkpoint().at - started.at) / 1500 == beat
      expect since.was_logged("tide 6 is held back")
    }

    set_disk_fault(:ok)
    expect receive_until("ann", "Your name").starts_with("\nTIDE 6 comes in.")
    expect (checkpoint().at - started.at) / 1500 == 50
  })
}
