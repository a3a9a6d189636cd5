// However a move is stopped, it has one ending, and its source hears that one.
import sim
import tasks
import server/scenarios {
  checkpoint, kill, power_loss, send_sigterm, set_disk_fault, start, wait, write_bytes,
}
import ./fake_source { ask, FakeSource, page_message, send }
import ./server { image_of, with_server }
import ./steps { bring_to, paused_source, Progress, source_at, Stage, Stop }

with scenarios

// ## Being cut off or settled

test "a move that's cut off is abandoned, and leaves no image" {
  with_server(() => {
    var source = FakeSource("web", 2)
    request = source.begin(1s)
    (stop, reason) = each(
      (Stop.hang_up, "interrupted"),
      (Stop.silence(61s), "silent"),
      (Stop.settle, "canceled"),
      (Stop.full_disk, "disk"),
      (Stop.shutdown, "shutdown"),
    )
    expected = "ABANDONED 1 {reason} "
    since = checkpoint()
    stop.apply()
    if stop is :settle | :full_disk { expect source.run_round(request, []).starts_with(expected) }
    if stop is :silence(_) | :shutdown { expect source.send("").starts_with(expected) }
    if stop is :shutdown {
      expect since.exit_codes() == [0]
      start([])
    }

    set_disk_fault(:ok)
    wait(2s)
    expect ask("STATUS web").starts_with(expected) and image_of("web") is none
  })
}

test "settling a move stops its copy, and frees its image" {
  with_server(() => {
    source = FakeSource("web", 3)
    _ = source.begin(1s)
    _ = write_bytes("web", source.pages([0]), 100ms)
    ending = ask("SETTLE web 1")
    expect write_bytes("web", source.pages([1]), 1s).bytes() == ending and image_of("web") is none
  })
}

test "wherever a move is settled, its source is told at once, and its image is freed" {
  with_server(() => {
    bring_to(each(Stage.all))
    ending = ask("SETTLE web 1")
    expect ending.starts_with("ABANDONED 1 canceled ")
    reply = write_bytes("web", "", 1s)
    expect reply.bytes() == ending and reply.is_closed() and image_of("web") is none
  })
}

test "when a SETTLE races a COMMIT, both are told the same ending" {
  with_server(() => {
    source = paused_source("web")
    request = source.send(source.final_list())
    set_disk_fault(:slow(100ms))
    (committed, settled) = simulate(
      only: [],
      () => tasks.all(
        () => source.commit(request),
        () => {
          wait(sim.one_of([0ms, 50ms, 150ms, 500ms]))
          ask("SETTLE web 1")
        },
      ),
    )
    expect committed == settled
    wait(1s)
    if settled == "TAKEN_OVER 1\n" {
      expect image_of("web") == source.memory()
    } else {
      expect settled.starts_with("ABANDONED 1 canceled ") and image_of("web") is none
    }
  })
}

// ## A shutdown

test "a shutdown lets a pause finish" {
  with_server(() => {
    source = paused_source("web")
    (_, reply) = tasks.all(send_sigterm, () => {
      wait(1s)
      source.finish()
    })

    expect reply == "TAKEN_OVER 1\n"
  })
}

test "a server that's shutting down doesn't begin a pause" {
  with_server(() => {
    source = FakeSource("web", 1)
    _ = source.begin(1m)
    expect source.send(concat([source.pages([0]), "SENT\n"])) == "REPORT\n"
    _ = write_bytes("web", "CHANGED 1\n", 100ms)
    (_, reply) = tasks.all(send_sigterm, () => {
      wait(1s)
      source.send("0 1\n")
    })

    expect reply == "ABANDONED 1 shutdown The server is shutting down.\n"
  })
}

test "a shutdown that cuts a sync short isn't blamed on the disk" {
  with_server(() => {
    bring_to(:syncing)
    send_sigterm()
    expect send("web", "") == "ABANDONED 1 shutdown The server is shutting down.\n"
  })
}

test "wherever a shutdown finds a move stuck, its source hears of that and nothing else" {
  with_server(() => {
    bring_to(each(Stage.all))
    send_sigterm()
    expect send("web", "") == "ABANDONED 1 shutdown The server is shutting down.\n"
    expect image_of("web") is none
  })
}

// ## Crashes and a failing disk

// Checks what a source finds when it asks how its move ended, having last heard `reply`.
fn expect_one_ending(source: FakeSource, reply: Str) {
  wait(2s)
  ending = ask("SETTLE web 1")
  was_taken = ending == "TAKEN_OVER 1\n"
  expect was_taken or ending.starts_with("ABANDONED 1 ")
  if reply.starts_with("TAKEN_OVER") { expect was_taken }
  if reply.starts_with("ABANDONED") { expect not was_taken }

  power_loss()
  start([])
  expect ask("SETTLE web 1") == ending
  expect image_of("web") == if was_taken { some(source.memory()) } else { none }
}

// These run many times, with a crash, a power loss or a disk failure at each write and sync.
test "whatever fails in a takeover, the machine ends up whole in exactly one place" {
  with_server(() => {
    source = paused_source("web")
    expect_one_ending(source, simulate(() => source.finish()))
  })
}

test "whatever fails in a round, no damaged machine is taken over" {
  with_server(() => {
    var source = FakeSource("web", 3)
    request = source.begin(5s)
    var reply = simulate(() => source.run_round(request, [1]))
    if reply.starts_with("PAUSE ") { reply = source.finish() }
    expect_one_ending(source, reply)
  })
}

test "a takeover whose record can't be saved is blamed on the disk" {
  with_server(() => {
    bring_to(:asked_to_finish)
    set_disk_fault(:full)
    _ = write_bytes("web", "COMMIT\n", 3s)
    set_disk_fault(:ok)
    wait(15s)
    expect ask("STATUS web").starts_with("ABANDONED 1 disk ") and image_of("web") is none
  })
}

test "wherever the disk fails for a while, the source is told that it was the disk" {
  with_server(() => {
    var source = FakeSource("web", 1)
    _ = source.begin(1m)
    source.write([0])
    messages = [
      page_message(0, 0),
      concat(["SENT\nCHANGED 1\n0 1\n"]),
      source.final_list(),
      page_message(0, 1),
      concat(["COMMIT\n"]),
    ]

    sent = each(0..messages.size)
    _ = write_bytes("web", messages[..sent].join([]), 1s)
    set_disk_fault(each(scenarios.DiskFault.full, :error))
    var heard = write_bytes("web", messages[sent..].join([]), 3s).bytes().utf8_lossy()
    wait(3s)
    set_disk_fault(:ok)
    wait(15s)
    if not heard.contains("ABANDONED") { heard += source.send("") }
    ending = ask("STATUS web")
    expect ending.starts_with("ABANDONED 1 disk ") and heard.ends_with(ending)
  })
}

test "a server that restarts on a full disk frees what it can, and says how moves ended" {
  with_server(() => {
    _ = FakeSource("web", 3).begin(5s)
    expect paused_source("db").finish() == "TAKEN_OVER 1\n"
    set_disk_fault(:full)
    kill()
    start([])
    expect ask("SETTLE db 1") == "TAKEN_OVER 1\n" and image_of("web") is none
  })
}

type ServerStop = Stop where it is :shutdown | :crash | :power_loss

test "however the server stops, and even on a full disk, it keeps just the machines it took over" (
  progress: [Progress; 3],
  stop: ServerStop,
  is_disk_full: Bool,
) {
  with_server(() => {
    sources = List.filled_by(3, i => source_at("web-{i}", progress[i]))
    if is_disk_full { set_disk_fault(:full) }
    for i in 0..3 {
      if progress[i] is :committing { _ = write_bytes("web-{i}", "COMMIT\n", 100ms) }
    }

    stop.apply()
    start([])
    was_taken = progress.map(it => it is :taken_over or (it is :committing and not is_disk_full))
    for i, source in sources {
      expect image_of("web-{i}") == if was_taken[i] { some(source.memory()) } else { none }
      expect (ask("STATUS web-{i}") == "TAKEN_OVER 1\n") == was_taken[i]
    }

    // Once there's room, the rest are on record as abandoned, without anyone having to ask.
    set_disk_fault(:ok)
    wait(15s)
    for i in 0..3 {
      ending = if was_taken[i] { "TAKEN_OVER 1\n" } else { "ABANDONED 1 " }
      expect ask("STATUS web-{i}").starts_with(ending)
    }
  })
}
