// These tests run the real main on a simulated network, disk and clock.
import sim
import tasks
import server/scenarios {
  close, kill, power_loss, read_file_bytes, start, wait, write_bytes, write_file,
}
import ./scenes/fake_source { ask, FakeSource, open, page_message, requested_pages, with_zeros }
import ./scenes/server { expect_only_image, image_files, image_of, with_server }
import ./scenes/steady_source { predicted_pause, resume, SteadySource }
import ./scenes/steps {
  expect_nothing_to_finish, expect_takeover, first_pages, hang_up, interrupted, keep_sending,
  PageNumber, partly_sent, relist, run_until_pause, send_and_hang_up, send_every_page,
  send_unanswered, settle_latest, source_asked_for_list, source_in_check, source_with_kept_pages,
  stalled_round, Stop, stuck_source,
}
import ./scenes/workload {
  DataPages, DelayMs, distant, PageMicros, PageMs, SpareMs, SparePercent, Workload,
}

with scenarios

// ## Keeping pages

test "with nothing kept, a RESUME goes as a MOVE does" {
  with_server(() => {
    var source = FakeSource("web", 3)
    request = source.begin(5s, "RESUME")
    expect request == "ACCEPTED 1\nSEND 1 0 1\n0 3\n"
    expect ask("{each("MOVE", "RESUME")} web 4 1000") == "ERROR already_moving\n"
    expect source.run_round(request, [1]).starts_with("PAUSE ")
    expect source.finish() == "TAKEN_OVER 1\n"
    expect ask("RESUME web 4 1000") == "ERROR already_here\n"
    power_loss()
    start([])
    expect image_of("web") == source.memory() and image_files() == ["web.1.img"]
  })
}

// ## Resuming

test "a resumed move sends only the pages that are missing or have changed" {
  with_server(() => {
    var source = partly_sent(1_024, 900)
    hang_up("web")
    expect ask("STATUS web") == interrupted
    source.write(first_pages(20))
    request = relist(source, 2)
    expect request == "SEND 1 0 2\n0 20\n900 124\n"
    expect_takeover(edit source, request, 2)
  })
}

fn is_list_sized_first_round(request: Str) -> Bool {
  request.starts_with("SEND 1 0 ") and 10 <= requested_pages(request).size <= 20
}

test "each attempt is measured afresh, on a round as large as the final list" {
  sim.set_max_delay(0s)
  with_server(() => {
    machine = FakeSource("web", 1_024)
    var first = resume(machine, 1, 300ms)
    expect first.run_round([]).starts_with("PAUSE ")
    wait(1s)
    expect ask("STATUS web").starts_with("ABANDONED 1 overran ")

    var second = resume(machine, 2, 300ms)
    second.page_time = 40ms
    second.answer()
    expect is_list_sized_first_round(second.heard)
    while second.heard.starts_with("SEND ") { _ = second.run_round([]) }
    expect second.heard.starts_with("ABANDONED 2 downtime_too_short ")
    wait(1s)

    var third = resume(machine, 3, 300ms)
    third.answer()
    expect is_list_sized_first_round(third.heard)
    expect third.run_to_end() == "TAKEN_OVER 3\n"
    expect_only_image(machine, 3)
  })
}

test "after a crash, a kept page that was damaged on disk is sent again" {
  with_server(() => {
    var source = partly_sent(1_024, 1_024)
    expect source.send("SENT\n") == "REPORT\n"
    kill()
    close("web")
    var bytes = image_of("web") else panic("the crash left the image")
    bytes[7 * 4_096 + 100] ^= 1
    write_file("data/images/web.1.img", bytes)
    source.write(first_pages(120)[100..])
    start([])
    expect ask("STATUS web").starts_with("ABANDONED 1 restarted ")
    request = relist(source, 2)
    expect request == "SEND 1 0 2\n7 1\n100 20\n"
    expect_takeover(edit source, request, 2)
  })
}

test "a source that restarts may count its versions afresh" {
  with_server(() => {
    var source = FakeSource("web", 1_024)
    for _ in 0..9 { source.write(first_pages(1_024)) }
    _ = source.begin(1s, "RESUME")
    send_every_page(source)
    hang_up("web")
    source.write(first_pages(20))
    source.restart()
    request = relist(source, 2)
    expect request == "SEND 1 0 1\n0 20\n"
    expect source.run_round(request, []).starts_with("PAUSE ")
    expect source.send(source.final_list()) == "FINISH 0\n"
    expect source.send("COMMIT\n") == "TAKEN_OVER 2\n"
    expect_only_image(source, 2)
  })
}

test "a move can be resumed straight after a SETTLE, while its old connection is still sending" {
  with_server(() => {
    var source = FakeSource("web", 1_024)
    _ = open("old", "RESUME web 1024 1000")
    _ = write_bytes("old", source.pages(first_pages(1_024)), 100ms)
    source.write(first_pages(20))
    _ = tasks.all(
      () => {
        wait(250ms)
        expect ask("SETTLE web 1").starts_with("ABANDONED 1 canceled ")
        expect source.begin(1s, "RESUME") == "ACCEPTED 2\nLIST\n"
        send_unanswered(source.list()[..20_000])
        hang_up("web")
        request = relist(source, 3)
        expect request == "SEND 1 0 1\n0 20\n"
        expect_takeover(edit source, request, 3)
      },
      () => {
        while not write_bytes("old", page_message(0, 0), 100ms).is_closed() {}
      },
    )
  })
}

test "a RESUME isn't kept waiting by an old connection whose source has stopped reading" {
  set_time_limit(120s)
  with_server(() => {
    _stuck = stuck_source(resume(FakeSource("web", 40_000), 1, 10ms))
    began = Clock.monotonic()
    expect ask("SETTLE web 1").starts_with("ABANDONED 1 canceled ")
    expect open("again", "RESUME web 40000 1000") == "ACCEPTED 2\nLIST\n"
    expect Clock.monotonic() - began < 1s
  })
}

test "kept pages for a machine of another size refuse a RESUME, and nothing changes" {
  with_server(() => {
    source = partly_sent(1_024, 900)
    hang_up("web")
    expect ask("RESUME web {each(1_023, 2_048)} 1000") == "ERROR wrong_size\n"
    expect ask("STATUS web") == interrupted
    expect relist(source, 2) == "SEND 1 0 1\n900 124\n"
  })
}

test "a source has as long for its list as for a report of that many lines" {
  with_server(() => {
    source = partly_sent(300, 299)
    hang_up("web")
    _ = source.begin(1s, "RESUME")
    list = source.list()
    (opening, repeated, limit) = each(
      (List<u8>(), "", 60s),
      (copy list[..6], " ", 60s),
      (copy list[..100], "", 60s),
      (copy list[..100], "x", 120s),
    )
    send_unanswered(opening)
    (reply, took) = keep_sending(repeated, 7s)
    expect reply.starts_with("ABANDONED 2 silent ") and limit - 1s <= took <= limit + 1s
    hang_up("web")

    _ = source.begin(1s, "RESUME")
    for part in [list[..0], list[..7], list[7..6_000]] {
      expect write_bytes("web", part, 59s).bytes() == ""
    }

    expect source.send(list[6_000..]) == "SEND 1 0 4\n0 1\n100 1\n200 1\n299 1\n"
  })
}

test "nothing can stand in for the list" {
  with_server(() => {
    source = source_with_kept_pages()
    _ = source.begin(1s, "RESUME")
    answer =
      each(source.final_list(), source.pages([2]), concat(["ZERO 2 0\n"]), concat(["LISTED 3\n"]))
    expect source.send(answer) == "ABANDONED 2 protocol Expected LISTED.\n"
  })
}

test "the check gives way to a pause, and what changes meanwhile doesn't slow the machine" {
  with_server(() => {
    var source = source_in_check()
    began = Clock.monotonic()
    expect ask("STATUS web") == "MOVING 2\n" and Clock.monotonic() - began < 1s
    source.machine.write(first_pages(1_000))
    source.listen()
    expect source.heard.starts_with("SEND 1 0 ") and 9s < Clock.monotonic() - began < 11s
    source.page_time = 500us
    sent = requested_pages(source.heard)
    expect source.run_round([]).starts_with("SEND 2 0 ")
    expect requested_pages(source.heard) == first_pages(1_000).filter(it => not sent.has(it))
    expect source.run_to_end() == "TAKEN_OVER 2\n"
    expect_only_image(source.machine, 2)
  })
}

test "a SETTLE or a shutdown ends a check at once, and loses no page" {
  with_server(() => {
    var source = source_in_check()
    (stop, reason) = each((Stop.settle, "canceled"), (Stop.shutdown, "shutdown"))
    began = Clock.monotonic()
    stop.apply(attempt: 2)
    source.listen()
    expect source.heard.starts_with("ABANDONED 2 {reason} ") and Clock.monotonic() - began < 5s
    expect read_file_bytes("data/images/web.1.kept") == source.machine.memory()
  })
}

test "a resumed machine is slowed if its first round leaves as much as was missing" {
  with_server(() => {
    var source = source_asked_for_list(24, 300ms)
    source.page_time = 40ms
    source.machine.write(first_pages(12))
    source.answer()
    (changed, slowdown) = each((12, 20), (9, 0))
    expect source.run_round(first_pages(changed)) == "SEND 2 {slowdown} 1\n0 {changed}\n"
  })
}

// These come at once, and lose nothing that the server has written.
type HarmlessStop = Stop where it is :hang_up | :settle | :bad_line | :shutdown | :crash

// One attempt, and what happens before it.
data Try {
  changed: List<PageNumber>,
  damaged: PageNumber?,
  is_source_restarted: Bool,
  is_discarded: Bool,
  is_move: Bool,
  sent: List<PageNumber>,
  stop: HarmlessStop,
}

test "whatever came before, a RESUME asks for exactly the pages that aren't on disk as they are" (
  tries: [Try; 4],
) {
  with_server(() => {
    // `kept` has how often each kept page had been written, and is none if nothing is kept.
    var source = FakeSource("web", 8), kept: Map<Int, Int>? = none
    for i, step in tries {
      source.write(step.changed.map(it => it))
      if step.is_source_restarted { source.restart() }
      if step.damaged is some(number) and edit kept is some(pages) {
        path = "data/images/{image_files()[0]}"
        var bytes = read_file_bytes(path) else panic("it was listed")
        bytes[4_096 * number + 4_095 - i] ^= 1
        write_file(path, bytes)
        _ = pages.swap_remove(number)
      }

      if step.is_discarded and i > 0 { expect ask("DISCARD web") == "DISCARDED\n" }
      if step.is_discarded or step.is_move { kept = none }
      if kept is some(pages) {
        missing = first_pages(8).filter(number => pages.get(number) != source.versions[number])
        expect requested_pages(relist(source, i + 1))
          == if missing.is_empty() { [0] } else { missing }
      } else {
        expect source.begin(1s, if step.is_move { "MOVE" } else { "RESUME" })
          == "ACCEPTED {i + 1}\nSEND 1 0 1\n0 8\n"
      }

      sent = Set.of(step.sent.map(it => Int(it))).keys()
      send_unanswered(source.pages(sent))
      if not step.is_move and (not sent.is_empty() or step.stop is :crash) {
        var pages = take kept else Map()
        for number in sent { pages[number] = source.versions[number] }
        kept = pages
      }

      step.stop.apply(attempt: i + 1)
      if step.stop is not :hang_up { close("web") }
      wait(1s)
      if step.stop is :shutdown | :crash { start([]) }
      expect image_files().map(it => it.ends_with(".kept"))
        == if kept is none { [] } else { [true] }
    }

    expect try_to_resume(edit source) == "TAKEN_OVER 5\n"
    expect_only_image(source, 5)
  })
}

// ## Kept pages on a failing disk

// Returns the last reply.
fn try_to_resume(edit source: FakeSource, max_rounds: Int = 1) -> Text {
  var reply = source.begin(5s, "RESUME")
  if reply.ends_with("LIST\n") { reply = source.send(source.list()) }
  for _ in 0..max_rounds {
    if reply.contains("SEND ") { reply = source.run_round(reply, [1]) }
  }

  if reply.starts_with("PAUSE ") { source.finish() } else { reply }
}

fn expect_resumed_despite_failures(edit source: FakeSource, max_rounds: Int = 1) {
  reply = simulate(() => try_to_resume(edit source, max_rounds))
  var (attempt, ending) = settle_latest()
  if reply.starts_with("TAKEN_OVER ") { expect ending == reply }
  if ending.starts_with("ABANDONED ") {
    attempt += 1
    expect try_to_resume(edit source, max_rounds) == "TAKEN_OVER {attempt}\n"
  }

  power_loss()
  start([])
  expect_only_image(source, attempt)
}

// These run many times, with a crash, a power loss or a disk failure at each write and sync.
test "whatever fails in a resumed move, the image that's taken over outlasts a power failure" {
  with_server(() => {
    var source = source_with_kept_pages()
    source.write([0])
    expect_resumed_despite_failures(edit source)
  })
}

// ## Pages of zeros

// Sends all eight pages in the first round, and then `extras`. Returns the server's reply.
fn first_round_with(source: FakeSource, extras: [u8]) -> Text {
  expect source.begin(5s) == "ACCEPTED 1\nSEND 1 0 1\n0 8\n"
  source.send(concat([source.pages(first_pages(8)), extras, "SENT\n"]))
}

test "a machine that's half zeros is taken over whole" {
  with_server(() => {
    var source = with_zeros("web", 1_024, first_pages(512))
    expect source.run_round(source.begin(5s), []).starts_with("PAUSE ")
    expect_nothing_to_finish(source)
    expect image_of("web")?.size == 4_194_304
  })
}

test "a ZERO replaces the page that was stored" {
  with_server(() => {
    var source = with_zeros("web", 8, [])
    expect first_round_with(source, "ZERO 3 2\n") == "REPORT\n"
    source.clear([3])
    expect source.send("CHANGED 1\n3 2\n").starts_with("PAUSE ")
    expect_nothing_to_finish(source)
  })
}

test "an older ZERO doesn't replace a PAGE, nor an older PAGE a ZERO" {
  with_server(() => {
    var source = with_zeros("web", 8, [])
    for _ in 0..4 {
      source.write([3])
      source.clear([6])
    }

    expect first_round_with(source, concat(["ZERO 3 4\n", page_message(6, 4)])) == "REPORT\n"
    expect source.send("CHANGED 0\n").starts_with("PAUSE ")
    expect_nothing_to_finish(source)
  })
}

test "a ZERO in the pause has to agree with the final list" {
  with_server(() => {
    var source = with_zeros("web", 8, [])
    expect source.run_round(source.begin(5s), []).starts_with("PAUSE ")
    is_cleared = each(true, false)
    if is_cleared { source.clear([3]) } else { source.write([3]) }
    expect source.send(source.final_list()) == "FINISH 1\n3 1\n"
    reply = source.send("ZERO 3 2\nCOMMIT\n")
    if is_cleared {
      expect reply == "TAKEN_OVER 1\n" and image_of("web") == source.memory()
    } else {
      expect reply == "ABANDONED 1 mismatch Page 3 doesn't match the final list.\n"
    }
  })
}

test "a ZERO that's malformed, or is for no page, ends the move" {
  with_server(() => {
    var source = with_zeros("web", 8, [])
    request = source.begin(5s)
    if each(false, true) {
      expect source.run_round(request, []).starts_with("PAUSE ")
      expect source.send(source.final_list()) == "FINISH 0\n"
    }

    line = each("ZERO 8 1", "ZERO 3", "ZERO 3 1 1", "ZERO -1 1", "ZERO 3 18446744073709551616")
    expect source.send("{line}\n").starts_with("ABANDONED 1 protocol ")
  })
}

test "a ZERO can't stand in for a report or a list" {
  with_server(() => {
    source = with_zeros("web", 8, [])
    expect first_round_with(source, "") == "REPORT\n"
    opening = each("", "CHANGED 1\n", "CHANGED 0\n")
    expect source.send("{opening}ZERO 3 1\n").contains("ABANDONED 1 protocol ")
  })
}

test "a repeated ZERO is one of the round's extras" {
  with_server(() => {
    var source = with_zeros("web", 8, [0])
    repeats = each(108, 109)
    reply = first_round_with(source, "ZERO 0 1\n".repeat(repeats))
    if repeats == 108 {
      expect reply == "REPORT\n" and source.report().starts_with("PAUSE ")
      expect_nothing_to_finish(source)
    } else {
      expect reply == "ABANDONED 1 protocol The round has more than 108 extra pages.\n"
    }
  })
}

test "a ZERO has the time limits of a PAGE" {
  with_server(() => {
    _ = with_zeros("web", 3, [0, 1, 2]).begin(1s)
    for number in 0..2 {
      expect write_bytes("web", "ZERO {number} 1\n", 59s).bytes() == ""
    }

    (reply, took) = keep_sending("ZERO 2 1\n", 7s)
    expect reply.starts_with("ABANDONED 1 silent ") and 59s <= took <= 61s
  })
}

test "a ZERO replaces a kept page, and is kept in its turn" {
  with_server(() => {
    var source = with_zeros("web", 1_024, [])
    send_and_hang_up(source, source.begin(5s, "RESUME"))
    source.clear(first_pages(20))
    source.write(first_pages(40)[20..])
    request = relist(source, 2, 5s)
    expect request == "SEND 1 0 1\n0 40\n"
    send_and_hang_up(source, request)
    expect read_file_bytes("data/images/web.2.kept") == source.memory()
    run_until_pause(edit source, relist(source, 3, 5s))
    expect_nothing_to_finish(source, 3)
  })
}

test "ZEROs don't make a source seem faster" {
  sim.set_max_delay(0s)
  with_server(() => {
    // Its 124 other pages take 5 s, so the 100 that change would take 4 s.
    var source = SteadySource(with_zeros("web", 1_024, first_pages(900)), 2s)
    source.page_time = 40ms
    expect source.run_round(first_pages(100)).starts_with("SEND 2 0 ")
    expect source.run_to_end() == "TAKEN_OVER 1\n"
    expect_only_image(source.machine, 1)
  })
}

test "whatever fails as ZEROs replace kept pages, the image that's taken over is right" {
  with_server(() => {
    var source = source_with_kept_pages()
    source.clear([0, 2])

    // A first round of nothing but ZEROs doesn't show that a PAGE would fit in the pause.
    expect_resumed_despite_failures(edit source, max_rounds: 2)
  })
}

test "an idle machine of nothing but zeros is taken over, even from a distance" {
  with_server(() => {
    page_count = each(1, 8, 1_024)
    var source = with_zeros("web", page_count, first_pages(page_count))
    expect source.run_round(source.begin(1500ms), []).starts_with("PAUSE ")
    expect_nothing_to_finish(source)
  })
}

test "a machine of zeros isn't paused if its link is too slow for its final list" {
  sim.set_max_delay(0s)
  with_server(() => {
    // Its ZEROs take 120 ms, and its final list would take 400.
    var source = SteadySource(with_zeros("web", 1_024, first_pages(1_024)), 350ms)
    source.page_time = 40ms
    while source.heard.starts_with("SEND ") { _ = source.run_round([]) }
    expect source.heard.starts_with("ABANDONED 1 downtime_too_short ")
  })
}

test "pages aren't left for the pause on the word of a burst of ZEROs" {
  sim.set_max_delay(0s)
  with_server(() => {
    var source = SteadySource(with_zeros("web", 1_024, first_pages(1_024)), 1s)
    source.answer()
    source.page_time = 40ms  // These pages would take 2 s.
    source.machine.write(first_pages(50))
    source.answer()
    expect source.heard.starts_with("SEND 2 0 ")
    expect source.run_to_end() == "TAKEN_OVER 1\n"
    expect_only_image(source.machine, 1)
  })
}

test "a resumed machine whose first round is all ZEROs is measured again, and isn't slowed" {
  sim.set_max_delay(0s)
  with_server(() => {
    machine = with_zeros("web", 1_024, first_pages(1_000))
    send_and_hang_up(machine, machine.begin(5s, "RESUME"))
    var source = resume(machine, 2, 3s)
    source.answer()
    expect requested_pages(source.heard).all(number => number < 1_000)

    // Its final list would take 4 s on the slower link, which lets the first ZEROs through at once.
    (delay, page_time, ending) =
      each((0s, 400ms, "ABANDONED 2 downtime_too_short "), (1s, 1ms, "TAKEN_OVER 2\n"))
    request = stalled_round(edit source, delay)
    expect request.starts_with("SEND 2 0 ")
      and requested_pages(request).all(number => number >= 1_000)
    source.page_time = page_time
    expect source.run_to_end().starts_with(ending)
  })
}

type Eighths = Int where 0 <= it <= 8

// What a machine of 256 pages does before one report. Each pair is a range, in eighths of it.
data Activity { written: (Eighths, Eighths), cleared: (Eighths, Eighths), sends_zero: Bool }

fn pages_between(range: (Eighths, Eighths)) -> List<Int> {
  first_pages(32 * max(range.0, range.1)).filter(number => number >= 32 * min(range.0, range.1))
}

test "whatever is cleared or filled, a pause allows for the link, and the machine is moved whole" (
  data_pages: u8,
  page_ms: PageMs,
  delay_ms: DelayMs,
  spare_ms: SpareMs,
  rounds: [Activity; 4],
) {
  sim.set_max_delay(0s)
  with_server(() => {
    // A small round of ZEROs is mostly delay, so that counts several times.
    downtime = (10 * delay_ms + 6 * page_ms + spare_ms) * 1ms
    zeros = first_pages(256)[each(0, 1, Int(data_pages))..]
    var source = SteadySource(with_zeros("web", 256, zeros), downtime)
    source.page_time = page_ms * 1ms
    source.delay = delay_ms * 1ms
    for activity in rounds {
      if not source.heard.starts_with("SEND ") { break }
      source.answer()
      source.machine.write(pages_between(activity.written))
      source.machine.clear(pages_between(activity.cleared))
      source.machine.sends_zero = activity.sends_zero
      source.answer()
    }

    while source.heard.starts_with("SEND ") { _ = source.run_round([]) }
    predicted = predicted_pause(source.heard) else panic("it got {source.heard}")
    source.answer()
    bytes = 256 * 40 + requested_pages(source.heard).size * 4_096
    expect source.page_time * bytes / 4_096 <= predicted
    expect source.run_to_end() == "TAKEN_OVER 1\n"
    expect_only_image(source.machine, 1)
  })
}

test "a machine of zeros can show its link's speed by sending them as PAGEs after all" {
  sim.set_max_delay(0s)
  with_server(() => {
    var source = SteadySource(with_zeros("web", 1_024, first_pages(1_024)), 100ms)
    expect stalled_round(edit source, 50ms).starts_with("SEND 2 0 ")
    source.machine.sends_zero = false
    expect stalled_round(edit source, 50ms).starts_with("PAUSE ")
    expect source.run_to_end() == "TAKEN_OVER 1\n"
  })
}

// ## Distant machines

test "a distant machine that's resumed isn't lost, slowed or copied whole again" {
  set_time_limit(240s)
  sim.set_max_delay(0s)
  with_server(() => {
    (load, downtime) = each((distant(:two_then_one), 350ms), (distant(:endless(100, false)), 420ms))
    var source = load.begin_resumed(downtime)
    expect source.heard == "LIST\n"
    expect load.run(edit source) == "TAKEN_OVER 2\n"
    expect source.sends.all(request => request.words().get(2) == "0")
    expect source.sends.sum(request => requested_pages(request).size) < 1_638
    expect_only_image(source.machine, 2)
  })
}

// ## Machines that are nearly empty

// Begins a move from 100 ms away. One page in `gap` has data, or none does.
fn nearly_empty_source(page_count: Size, gap: Int?) -> SteadySource {
  zeros = first_pages(page_count).filter(number => gap.map(it => number % it) != 0)
  var source = SteadySource(with_zeros("web", page_count, zeros), 500ms)
  source.delay = 100ms
  source
}

const advice = "Too few pages had data to measure the link, so send zeros as PAGE.\n"

test "a distant machine with data in one page in 200 is taken over" {
  sim.set_max_delay(0s)
  with_server(() => {
    var source = nearly_empty_source(4_096, 200)
    expect source.run_to_end() == "TAKEN_OVER 1\n"
    expect_only_image(source.machine, 1)
  })
}

// The simulated network is too slow over this many ZEROs for either's rounds to show that it fits.
test "a distant machine with too little data is told to send its zeros as PAGE" {
  set_time_limit(240s)
  sim.set_max_delay(0s)
  with_server(() => {
    var source = nearly_empty_source(65_536, each(some(200), none))
    ending = source.run_to_end()
    expect ending.starts_with("ABANDONED 1 downtime_too_short ") and ending.ends_with(advice)
    wait(1s)
    expect ask("STATUS web") == ending
  })
}

test "a distant machine that sends its zeros as PAGE after the first round is taken over" {
  sim.set_max_delay(0s)
  with_server(() => {
    var source = nearly_empty_source(4_096, each(some(200), some(500), none))
    source.answer()
    source.machine.sends_zero = false
    expect source.run_to_end() == "TAKEN_OVER 1\n"
    expect_only_image(source.machine, 1)
  })
}

test "a machine that's moved as PAGEs is moved with ZEROs too, or is told to send PAGEs" (
  data_pages: DataPages,
  page_micros: PageMicros,
  delay_ms: DelayMs,
  spare: SparePercent,
) {
  set_time_limit(240s)
  sim.set_max_delay(0s)
  with_server(() => {
    load = Workload { page_count: 512, page_time: page_micros * 1us, delay: delay_ms * 1ms }
    downtime = load.downtime_with_room(spare)
    emptied = Workload { ..load, data_pages }
    var source = emptied.begin("web", downtime)
    ending = emptied.run(edit source)
    if source.predicted is none {
      expect ending.starts_with("ABANDONED 1 downtime_too_short ") and ending.ends_with(advice)
    } else {
      expect ending == "TAKEN_OVER 1\n"
    }
  })
}

test "a machine that sends ZERO gets no advice that couldn't help it" {
  sim.set_max_delay(0s)
  with_server(() => {
    // One's round trips don't fit. The other has the data to show that its link is too slow.
    (data_pages, delay, page_time) = each((0, 100ms, 0s), (100, 0s, 40ms))
    var source = SteadySource(with_zeros("web", 1_024, first_pages(1_024)[data_pages..]), 150ms)
    source.delay = delay
    source.page_time = page_time
    ending = source.run_to_end()
    expect ending.starts_with("ABANDONED 1 downtime_too_short ") and not ending.contains("zeros")
  })
}
