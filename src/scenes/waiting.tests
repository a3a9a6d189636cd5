// Moves that wait for other machines' pauses.
import sim
import tasks
import server/scenarios { wait, write_bytes }
import ./fake_source { FakeSource, requested_pages }
import ./server { image_of, with_server }
import ./steady_source { Neighbors, predicted_pause, SteadySource }
import ./steps {
  first_pages, send_every_page, send_unanswered, source_asked_for_list, source_with_kept_pages,
}
import ./workload { DelayMs, Fading, FewPages, PageMs, SpareMs, Workload, Writes }

with scenarios

// Its 24 pages take 960 ms to send, and it allows 300 ms.
fn slow_source() -> SteadySource { SteadySource(FakeSource("slow", 24), 300ms, page_time: 40ms) }

// ## How long they wait

test "another machine's round gives way to a pause, but only for its predicted length" {
  with_server(() => {
    var stalled = FakeSource("web", 3), other = FakeSource("db", 3)
    request = other.begin(1m)
    first_round = stalled.begin(1m)
    wait(3s)
    pause = stalled.run_round(first_round, [1]).trim().strip_prefix("PAUSE ")
    predicted = Duration.from_ms(pause?.to_int() else panic("there was no pause"))
    expect predicted > 3s

    began = Clock.monotonic()
    expect other.run_round(request, []).starts_with("PAUSE ")
    expect predicted - 200ms <= Clock.monotonic() - began <= predicted + 200ms
  })
}

test "a pause holds up another move for only 10 s, however long it's predicted to take" {
  with_server(() => {
    var a = SteadySource(FakeSource("a", 8), 10m, page_time: 3750ms)
    expect predicted_pause(a.run_round(first_pages(8))) is some(predicted) and predicted > 1m

    began = Clock.monotonic()
    var b = SteadySource(FakeSource("b", 8), 5s)
    expect b.heard == "SEND 1 0 1\n0 8\n" and 9900ms <= Clock.monotonic() - began <= 10100ms
    expect b.run_to_end() == "TAKEN_OVER 1\n" and image_of("b") == b.machine.memory()
    a.page_time = 0s
    expect a.run_to_end() == "TAKEN_OVER 1\n" and image_of("a") == a.machine.memory()
  })
}

test "two machines that waited for the same pause are both paused once it's due to end" {
  with_server(() => {
    var a = SteadySource(FakeSource("a", 8), 1m, page_time: 125ms)
    a.answer()
    var others: List<SteadySource> = [
      SteadySource(FakeSource("b", 8), 1m),
      SteadySource(FakeSource("c", 8), 1m),
    ]
    for edit source in others { source.answer() }
    expect a.heard == "REPORT\n" and others.all(source => source.heard == "REPORT\n")

    reported = Clock.monotonic()
    a.answer()
    predicted = predicted_pause(a.heard) else panic("it got {a.heard}")
    for edit source in others { source.report_without_listening() }
    expect a.run_to_end() == "TAKEN_OVER 1\n" and image_of("a") == a.machine.memory()
    expect Clock.monotonic() - reported < predicted

    for edit source in others {
      source.listen()
      expect source.heard.starts_with("PAUSE ")
      expect predicted - 1ms <= Clock.monotonic() - reported <= predicted + 50ms
    }

    for edit source in others {
      expect source.run_to_end() == "TAKEN_OVER 1\n"
      expect image_of(source.machine.name) == source.machine.memory()
    }
  })
}

test "machines that move at the same time each get their own memory" {
  with_server(() => {
    simulate(only: [], () => {
      _ = tasks.map_index(3, i => {
        var source = FakeSource("web-{i}", 3)
        source.write([i])
        expect source.run_round(source.begin(5s), [i, 0]).starts_with("PAUSE ")
        expect source.finish() == "TAKEN_OVER 1\n"
        expect image_of("web-{i}") == source.memory()
      })
    })
  })
}

// ## A wait doesn't make a source seem faster

test "a slow machine that moves alone gets another round, and then a pause" {
  with_server(() => {
    var source = slow_source()
    expect source.run_round(first_pages(24)) == "SEND 2 20 1\n0 24\n"
    expect predicted_pause(source.run_round([])) is some(predicted) and predicted <= 300ms
    expect source.run_to_end() == "TAKEN_OVER 1\n"
  })
}

test "waiting in its first round doesn't make a source seem faster" {
  with_server(() => {
    var neighbors = Neighbors(800ms, answer_pauses: each(true, false)), source = slow_source()
    neighbors.pause_one()
    expect source.run_round(first_pages(24)) == "SEND 2 20 1\n0 24\n"
    expect source.run_to_end() == "TAKEN_OVER 1\n"
  })
}

test "waiting in a later round doesn't make a source seem faster" {
  with_server(() => {
    var neighbors = Neighbors(0s), source = slow_source()
    expect source.run_round(first_pages(24)) == "SEND 2 20 1\n0 24\n"
    neighbors.pause_one()
    expect source.run_round(first_pages(24)).starts_with("SEND 3 ")
    expect source.run_to_end() == "TAKEN_OVER 1\n"
  })
}

test "a source that sends ahead while its round waits to begin doesn't seem faster" {
  with_server(() => {
    is_first_round = each(true, false)
    var neighbors = Neighbors(800ms)
    if is_first_round { neighbors.pause_one() }
    var source = SteadySource(FakeSource("slow", 24), 300ms, page_time: 40ms, sends_ahead: true)
    if not is_first_round {
      source.machine.write(first_pages(24))
      neighbors.pause_one()
      source.report_and_send_ahead()
    }

    source.machine.write(first_pages(24))
    source.answer()
    expect source.heard.starts_with("SEND ")
    expect source.run_to_end() == "TAKEN_OVER 1\n"
  })
}

test "a resumed source that sends ahead while its check waits doesn't seem faster" {
  with_server(() => {
    var neighbors = Neighbors(800ms), source = source_asked_for_list(24, 300ms)
    source.page_time = 40ms
    source.machine.write(first_pages(24))
    neighbors.pause_one()
    source.send(source.machine.list())
    source.send_every_page()
    source.skip_request()
    source.machine.write(first_pages(24))
    source.answer()
    expect source.heard.starts_with("SEND 2 ")
    expect source.run_to_end() == "TAKEN_OVER 2\n"
  })
}

test "a machine isn't paused on a report that went out of date while it waited" {
  with_server(() => {
    var neighbors = Neighbors(0s), source = slow_source()
    source.answer()
    neighbors.pause_one()
    source.answer()
    source.machine.write(first_pages(24))  // It kept working until the reply came.
    expect source.heard.starts_with("SEND 2 ")
    expect source.run_to_end() == "TAKEN_OVER 1\n"
  })
}

// ## Nor does it use up a source's time

test "minutes of waiting aren't taken for a source that has stalled" {
  with_server(() => {
    var neighbors = Neighbors(10s)
    source = FakeSource("web", 1)
    _ = source.begin(10m)

    // Each copy is followed by a wait of 10 s, and only the first was asked for.
    for _ in 0..9 {
      neighbors.pause_one()
      expect write_bytes("web", source.pages([0]), 10100ms).bytes() == ""
    }

    expect source.send("SENT\n") == "REPORT\n"
  })
}

test "a long report gives way to a pause, and the wait doesn't use up its source's time" {
  with_server(() => {
    source = FakeSource("web", 300)
    _ = source.begin(10m)
    send_every_page(source)

    // It has 120 s for its lines. The last is only found to be wrong once it's read.
    send_unanswered("CHANGED 300\n")
    wait(45s)
    var neighbors = Neighbors(10s)
    neighbors.pause_one()
    (is_wrong, lines) = (each(true, false), first_pages(299).map(number => "{number} 0\n"))
    expect write_bytes("web", lines.join("") + if is_wrong { "x\n" } else { "" }, 9s).bytes() == ""
    if is_wrong {
      expect source.send("").starts_with("ABANDONED 1 protocol ")
    } else {
      wait(30s)
      send_unanswered("299")
      wait(30s)
      expect source.send(" 0\n").starts_with("PAUSE ")
    }
  })
}

test "waits for others' pauses don't use up a source's time for its list" {
  with_server(() => {
    var neighbors = Neighbors(10s)
    source = source_with_kept_pages()
    _ = source.begin(1s, "RESUME")
    list = source.list()
    send_unanswered(list[..7])

    // Each of these bytes is followed by a wait of 10 s.
    for at in 7..16 {
      neighbors.pause_one()
      expect write_bytes("web", list[at..at + 1], 10100ms).bytes() == ""
    }

    expect source.send(list[16..]) == "SEND 1 0 1\n2 1\n"
  })
}

// ## Nor does it cost a machine its move

test "a quick machine that waited in its first round is taken over" {
  with_server(() => {
    var neighbors = Neighbors(800ms), source = SteadySource(FakeSource("quick", 1), 300ms)
    neighbors.pause_one()
    expect source.run_round([]) == "SEND 2 0 1\n0 1\n"
    expect source.run_round([]).starts_with("PAUSE ")
    expect source.run_to_end() == "TAKEN_OVER 1\n"
  })
}

test "a distant machine that waited copies as much as it takes to show that its pause fits" {
  sim.set_max_delay(0s)
  with_server(() => {
    // A small round is mostly delay, so it takes a larger one, or even a whole copy.
    (page_count, downtime, last_round, copied) =
      each((1, 850ms, 3, 1), (24, 650ms, 4, 4), (24, 530ms, 3, 24))
    var neighbors = Neighbors(800ms), source = SteadySource(FakeSource("far", page_count), downtime)
    source.delay = 200ms
    source.answer()
    neighbors.pause_one()
    source.answer()
    while source.heard.starts_with("SEND ") and requested_pages(source.heard).size < copied {
      _ = source.run_round([])
    }

    expect source.heard.starts_with("SEND {last_round} 0 ")
    expect requested_pages(source.heard).size == copied
    expect source.run_to_end() == "TAKEN_OVER 1\n"
    expect image_of("far") == source.machine.memory()
  })
}

test "among endless pauses, a move still ends as it would alone" {
  with_server(() => {
    (page_time, ending) =
      each((0s, "TAKEN_OVER 1\n"), (40ms, "ABANDONED 1 too_busy After 30 rounds"))
    var neighbors = Neighbors(800ms), source = SteadySource(FakeSource("web", 24), 300ms, page_time)
    while source.heard.starts_with("SEND ") {
      neighbors.pause_one()
      _ = source.run_round(first_pages(24))
    }

    expect source.run_to_end().starts_with(ending)
  })
}

test "a machine that's too busy is abandoned after one pass that didn't wait" {
  with_server(() => {
    var neighbors = Neighbors(800ms), source = slow_source()
    neighbors.pause_one()
    while source.heard.starts_with("SEND ") { _ = source.run_round(first_pages(24)) }
    expect source.heard.starts_with("ABANDONED 1 too_busy After 13 rounds")
  })
}

// Moves a machine alone, and again with another's pause before each answer that `pauses` marks.
fn expect_unharmed_by_pauses(load: Workload, spare: Duration, pauses: [Bool; 8]) {
  sim.set_max_delay(0s)
  with_server(() => {
    downtime = load.downtime_sparing(spare)

    // The network's jitter differs between the two moves, so this one has to fit with some room.
    var alone = load.begin("alone", downtime - 40ms)
    ending_alone = load.run(edit alone)
    wait(downtime)

    var neighbors = Neighbors(800ms)
    var source = load.begin("web", downtime)
    ending = load.run(edit source, answers => {
      if pauses[answers % pauses.size] { neighbors.pause_one() }
    })

    expect not ending.contains("overran")
    if ending_alone == "TAKEN_OVER 1\n" {
      expect ending == ending_alone and image_of("web") == source.machine.memory()
    }
  })
}

test "whenever others pause, a pause allows for the source's speed, and no move is lost" (
  page_count: FewPages,
  page_ms: PageMs,
  delay_ms: DelayMs,
  writes: Fading,
  spare_ms: SpareMs,
  pauses: [Bool; 8],
) {
  load = Workload { page_count, page_time: page_ms * 1ms, delay: delay_ms * 1ms, writes }
  expect_unharmed_by_pauses(load, spare_ms * 1ms, pauses)
}

test "whenever others pause, a machine that sends ZERO doesn't lose its move" (
  page_count: FewPages,
  page_ms: PageMs,
  delay_ms: DelayMs,
  writes: Fading,
  spare_ms: SpareMs,
  pauses: [Bool; 8],
) {
  load = Workload { page_count, page_time: page_ms * 1ms, delay: delay_ms * 1ms, writes }
  expect_unharmed_by_pauses(load.with_zeros(each(3, 4)), spare_ms * 1ms, pauses)
}

test "a small machine isn't lost for having filled its zeros while it waited" {
  writes = Writes.fading([0, 2, 0, 0], true)
  load = Workload { page_count: 2, data_pages: 0, page_time: 20ms, delay: 109ms, writes }
  expect_unharmed_by_pauses(load, 100ms, [false, false, false, false, true, true, false, false])
}

// Its pause fits only just after a whole copy whose report is empty, if it has 100 ms to spare.
const barely_movable = Workload { page_count: 2, delay: 71ms, writes: :fading([0, 0, 0, 0], true) }

test "a move isn't lost for what it changed while it waited between passes" {
  expect_unharmed_by_pauses(
    barely_movable,
    100ms,
    each([true, false, false, false, false, false, true, false], [true; 8]),
  )
}

test "a move isn't lost for what it changed while it waited to begin" {
  sim.set_max_delay(0s)
  with_server(() => {
    var neighbors = Neighbors(800ms)
    neighbors.pause_one()
    var source = barely_movable.begin("web", 277ms)
    source.machine.write([0, 1])
    expect barely_movable.run(edit source) == "TAKEN_OVER 1\n"
  })
}
