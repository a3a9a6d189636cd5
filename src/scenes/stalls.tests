// One stall, of a source or of the disk, mustn't cost a machine its move or get it paused too soon.
import sim
import tasks
import server/scenarios { set_disk_fault, wait }
import ./fake_source { FakeSource, requested_pages, with_zeros }
import ./server { expect_only_image, image_of, with_server }
import ./steady_source { predicted_pause, SteadySource }
import ./steps { first_pages, stalled_round }
import ./workload {
  DataPages, DelayMs, distant, Fading, FewPages, PageMicros, PageMs, SpareMs, SparePercent,
  Workload, Writes,
}

with scenarios

// Moves a machine, and again with one stall after this many answers.
fn expect_unharmed_by_stall(load: Workload, spare: Duration, after_answers: Int, stall: Duration) {
  sim.set_max_delay(0s)
  with_server(() => {
    downtime = load.downtime_sparing(spare)
    var steady = load.begin("steady", downtime - 40ms)
    if load.run(edit steady) != "TAKEN_OVER 1\n" { return }
    wait(downtime)

    var source = load.begin("web", downtime)
    expect load.run_with_stall(edit source, after_answers, stall) == "TAKEN_OVER 1\n"
    expect image_of("web") == source.machine.memory()
  })
}

type AnswerCount = Int where 0 <= it <= 9
type StallSeconds = Int where 1 <= it <= 50
type StallScale = Int where 0 <= it <= 11

// Tries a MOVE and a resumed move, each with one stall of 10 ms to 20 s.
fn expect_moved_with_room(
  load: Workload,
  spare: SparePercent,
  after_answers: Int,
  scale: StallScale,
) {
  // A MOVE that isn't disturbed in its first round has no second.
  (attempt, stalled) = each((1, after_answers % 2), (2, after_answers))
  sim.set_max_delay(0s)
  with_server(() => {
    downtime = load.downtime_with_room(spare)
    var source = if attempt == 1 {
      load.begin("web", downtime)
    } else {
      load.begin_resumed(downtime)
    }

    expect load.run_with_stall(edit source, stalled, 10ms * (1 << scale))
      == "TAKEN_OVER {attempt}\n"
    expect_only_image(source.machine, attempt)
  })
}

// ## A source that stalls

// Its final list is as large as 20 pages, and its second round has 19.
fn source_in_small_round() -> SteadySource {
  var source = SteadySource(FakeSource("web", 2_048), 60ms, page_time: 1ms)
  expect source.run_round(first_pages(19)) == "SEND 2 0 1\n0 19\n"
  source
}

test "one slow round doesn't cost a machine its move" {
  sim.set_max_delay(0s)
  with_server(() => {
    var source = source_in_small_round()
    source.page_time = 40ms
    _ = source.run_round([])
    source.page_time = 1ms
    expect source.run_to_end() == "TAKEN_OVER 1\n"
  })
}

test "a source that has shown that its link got slower isn't paused at its old speed" {
  sim.set_max_delay(0s)
  with_server(() => {
    var source = source_in_small_round()
    source.page_time = 40ms  // Its final list would now take 800 ms.
    while source.heard.starts_with("SEND ") { _ = source.run_round([]) }
    expect source.heard.starts_with("ABANDONED 1 downtime_too_short ")
  })
}

test "an idle machine that stalls in its first round is measured again, and taken over" {
  sim.set_max_delay(0s)
  with_server(() => {
    var source = SteadySource(FakeSource("web", 4_096), 50ms)
    request = stalled_round(edit source, 5s)
    expect request.starts_with("SEND 2 0 ") and requested_pages(request).size >= 40
    expect predicted_pause(source.run_round([])) is some(predicted) and predicted <= 50ms
    expect source.run_to_end() == "TAKEN_OVER 1\n"
  })
}

test "a machine that stalls in a later round is measured again, and taken over" {
  sim.set_max_delay(0s)
  with_server(() => {
    var source = SteadySource(FakeSource("web", 1_024), 100ms, page_time: 1ms)
    expect source.run_round(first_pages(200)) == "SEND 2 0 1\n0 200\n"
    request = stalled_round(edit source, 3s)
    expect request.starts_with("SEND 3 0 ") and requested_pages(request).size >= 10
    expect source.run_to_end() == "TAKEN_OVER 1\n"
  })
}

test "a stall in a machine's fiftieth round isn't blamed on its downtime" {
  sim.set_max_delay(0s)
  with_server(() => {
    var source = SteadySource(FakeSource("web", 24), 100ms, page_time: 10ms)
    for round in 1..50 {
      _ = source.run_round(first_pages(if round % 2 == 1 { 12 } else { 24 }))
    }

    expect source.heard.starts_with("SEND 50 ")
    expect stalled_round(edit source, 5s).starts_with("ABANDONED 1 too_busy ")
  })
}

test "wherever a source stalls once, a machine that could be moved still is" (
  page_count: FewPages,
  page_ms: PageMs,
  delay_ms: DelayMs,
  writes: Fading,
  spare_ms: SpareMs,
  after_answers: AnswerCount,
  stall: StallSeconds,
) {
  load = Workload { page_count, page_time: page_ms * 1ms, delay: delay_ms * 1ms, writes }

  // The first round's two answers stall too, since most drawn moves have no others.
  expect_unharmed_by_stall(load, spare_ms * 1ms, each(after_answers % 2, after_answers), stall * 1s)
}

// ## A distant one

test "a distant machine that stalls isn't judged only by rounds that are mostly delay" {
  sim.set_max_delay(0s)
  with_server(() => {
    var source = SteadySource(FakeSource("web", 2_048), 310ms, page_time: 1ms)
    source.delay = 100ms
    _ = stalled_round(edit source, each(0s, 5s))
    expect source.run_to_end() == "TAKEN_OVER 1\n"
  })
}

test "a distant machine isn't lost for a stall, however small its later rounds are" {
  (load, after_answers) = each(
    (Workload { page_count: 4, delay: 75ms, writes: :fading([0, 0, 2, 1], true) }, 0),
    (
      Workload {
        page_count: 11,
        page_time: 30ms,
        delay: 91ms,
        writes: :fading([2, 1, 3, 1], true),
      },
      4,
    ),
  )
  expect_unharmed_by_stall(load, 100ms, after_answers, 1s)
}

test "one late answer doesn't cost a distant machine its move" {
  set_time_limit(240s)
  sim.set_max_delay(0s)
  with_server(() => {
    (load, downtime, after_answers, stall) = each(
      (distant(:two_then_one), 350ms, 1, 100ms),
      (distant(:two_then_one), 350ms, 0, 15s),
      (distant(:twenty_a_second), 350ms, 1, 100ms),
      (distant(:endless(100, false)), 420ms, 1, 100ms),
    )
    var source = load.begin("web", downtime)
    expect load.run_with_stall(edit source, after_answers, stall) == "TAKEN_OVER 1\n"
    expect_only_image(source.machine, 1)
  })
}

type SomePages = Int where 64 <= it <= 512
type BusyPages = Int where 0 <= it <= 24

test "neither a stall nor resuming costs a move that's made undisturbed with room to spare" (
  page_count: SomePages,
  page_micros: PageMicros,
  delay_ms: DelayMs,
  busy_pages: BusyPages,
  is_uneven: Bool,
  spare: SparePercent,
  after_answers: AnswerCount,
  stall_scale: StallScale,
) {
  set_time_limit(240s)
  writes = Writes.endless(busy_pages, is_uneven)
  load = Workload { page_count, page_time: page_micros * 1us, delay: delay_ms * 1ms, writes }
  expect_moved_with_room(load, spare, after_answers, stall_scale)
}

// ## One that has zeros

test "a machine that's mostly zeros, and stalls, is measured again by its other pages" {
  sim.set_max_delay(0s)
  with_server(() => {
    // Its final list is as large as 40 pages.
    (data_pages, measured) = each((1_000, 40), (40, 40), (4, 4), (3, 4_096), (0, 4_096))
    var source = SteadySource(with_zeros("web", 4_096, first_pages(4_096)[data_pages..]), 150ms)
    source.page_time = 1ms
    request = stalled_round(edit source, 30s)
    expect request.starts_with("SEND 2 0 ") and requested_pages(request).size == measured
    expect source.run_round([]).starts_with("PAUSE ")
    expect source.run_to_end() == "TAKEN_OVER 1\n"
    expect_only_image(source.machine, 1)
  })
}

test "a source that sends its zeros as PAGEs is measured on pages from all over its machine" {
  sim.set_max_delay(0s)
  with_server(() => {
    var source = SteadySource(with_zeros("web", 1_024, first_pages(1_000)), 100ms)
    source.machine.sends_zero = false
    source.page_time = 1ms
    expect requested_pages(stalled_round(edit source, 30s))
      == List.filled_by(10, i => i * 1_024 / 10)
    expect source.run_to_end() == "TAKEN_OVER 1\n"
    expect_only_image(source.machine, 1)
  })
}

test "wherever a machine that sends ZERO stalls once, it doesn't lose its move" (
  page_count: FewPages,
  page_ms: PageMs,
  delay_ms: DelayMs,
  writes: Fading,
  spare_ms: SpareMs,
  after_answers: AnswerCount,
  stall: StallSeconds,
) {
  load = Workload { page_count, page_time: page_ms * 1ms, delay: delay_ms * 1ms, writes }
  stalled = each(after_answers % 2, after_answers)
  expect_unharmed_by_stall(load.with_zeros(each(3, 4)), spare_ms * 1ms, stalled, stall * 1s)
}

type FewBusyPages = Int where 0 <= it <= 3

test "neither a stall nor resuming costs a nearly empty machine a move with room to spare" (
  data_pages: DataPages,
  page_micros: PageMicros,
  delay_ms: DelayMs,
  busy_pages: FewBusyPages,
  is_uneven: Bool,
  spare: SparePercent,
  after_answers: AnswerCount,
  stall_scale: StallScale,
) {
  set_time_limit(240s)
  load = Workload {
    page_count: 512,
    data_pages: each(data_pages % 8, data_pages),
    page_time: page_micros * 1us,
    delay: delay_ms * 1ms,
    writes: :endless(busy_pages, is_uneven),
  }

  expect_moved_with_room(load, spare, after_answers, stall_scale)
}

// ## A disk that stalls

// Does `work`, while each sync that begins between `after` and 100 ms later takes `length`.
fn with_disk_stall(after: Duration, length: Duration, work: concurrent fn()) {
  _ = tasks.all(work, () => {
    _ = tasks.sleep(after)
    set_disk_fault(:slow(length), optional: true)
    _ = tasks.sleep(100ms)
    set_disk_fault(:ok)
  })
}

test "a source that sends ahead while the disk holds up its move doesn't seem faster" {
  with_server(() => with_disk_stall(0s, 1s, () => {
    var source = SteadySource(FakeSource("slow", 24), 300ms, page_time: 40ms, sends_ahead: true)
    source.machine.write(first_pages(24))
    source.answer()
    expect source.heard == "SEND 2 20 1\n0 24\n"
    expect source.run_to_end() == "TAKEN_OVER 1\n"
  }))
}

type StallMs = Int where 0 <= it <= 1_500

test "whenever the disk stalls, a pause allows for the source's speed" (
  page_count: FewPages,
  page_ms: PageMs,
  delay_ms: DelayMs,
  writes: Fading,
  spare_ms: SpareMs,
  sends_ahead: Bool,
  after_ms: StallMs,
  length_ms: StallMs,
) {
  sim.set_max_delay(0s)
  load = Workload { page_count, page_time: page_ms * 1ms, delay: delay_ms * 1ms, writes }

  // The stall comes at the start too, since few drawn times would fall there.
  after = each(0, after_ms) * 1ms
  with_server(() => with_disk_stall(after, length_ms * 1ms, () => {
    var source = load.begin("web", load.downtime_sparing(spare_ms * 1ms), sends_ahead)
    if sends_ahead {
      source.machine.write(first_pages(load.page_count))
      source.answer()
    }

    _ = load.run(edit source)
  }))
}
