// Pages that are sent as ZERO.
import sim
import server/scenarios { wait, write_bytes }
import ./fake_source { ask, FakeSource, page_message, requested_pages, with_zeros }
import ./server { expect_only_image, image_of, with_server }
import ./steady_source { predicted_pause, SteadySource }
import ./steps { expect_nothing_to_finish, first_pages, keep_sending, stalled_round }
import ./workload { DataPages, DelayMs, PageMicros, PageMs, SpareMs, SparePercent, Workload }

with scenarios

// ## What a ZERO stores

test "a machine that's half zeros is taken over whole" {
  with_server(() => {
    var source = with_zeros("web", 1_024, first_pages(512))
    expect source.run_round(source.begin(5s), []).starts_with("PAUSE ")
    expect_nothing_to_finish(source)
    expect image_of("web")?.size == 4_194_304
  })
}

// Sends all eight pages in the first round, and then `extras`. Returns the server's reply.
fn first_round_with(source: FakeSource, extras: [u8]) -> Text {
  expect source.begin(5s) == "ACCEPTED 1\nSEND 1 0 1\n0 8\n"
  source.send(concat([source.pages(first_pages(8)), extras, "SENT\n"]))
}

test "a ZERO replaces the page that was stored" {
  with_server(() => {
    var source = with_zeros("web", 8, [])
    expect first_round_with(source, "ZERO 3 2\n") == "REPORT\n"
    source.clear([3])
    expect source.send("CHANGED 1\n3 2\n").starts_with("PAUSE ")
    expect_nothing_to_finish(source)
  })
}

test "an older ZERO doesn't replace a PAGE, nor an older PAGE a ZERO" {
  with_server(() => {
    var source = with_zeros("web", 8, [])
    for _ in 0..4 {
      source.write([3])
      source.clear([6])
    }

    expect first_round_with(source, concat(["ZERO 3 4\n", page_message(6, 4)])) == "REPORT\n"
    expect source.send("CHANGED 0\n").starts_with("PAUSE ")
    expect_nothing_to_finish(source)
  })
}

test "a ZERO in the pause has to agree with the final list" {
  with_server(() => {
    var source = with_zeros("web", 8, [])
    expect source.run_round(source.begin(5s), []).starts_with("PAUSE ")
    is_cleared = each(true, false)
    if is_cleared { source.clear([3]) } else { source.write([3]) }
    expect source.send(source.final_list()) == "FINISH 1\n3 1\n"
    reply = source.send("ZERO 3 2\nCOMMIT\n")
    if is_cleared {
      expect reply == "TAKEN_OVER 1\n" and image_of("web") == source.memory()
    } else {
      expect reply == "ABANDONED 1 mismatch Page 3 doesn't match the final list.\n"
    }
  })
}

test "a ZERO that's malformed, or is for no page, ends the move" {
  with_server(() => {
    var source = with_zeros("web", 8, [])
    request = source.begin(5s)
    if each(false, true) {
      expect source.run_round(request, []).starts_with("PAUSE ")
      expect source.send(source.final_list()) == "FINISH 0\n"
    }

    line = each("ZERO 8 1", "ZERO 3", "ZERO 3 1 1", "ZERO -1 1", "ZERO 3 18446744073709551616")
    expect source.send("{line}\n").starts_with("ABANDONED 1 protocol ")
  })
}

test "a ZERO can't stand in for a report or a list" {
  with_server(() => {
    source = with_zeros("web", 8, [])
    expect first_round_with(source, "") == "REPORT\n"
    opening = each("", "CHANGED 1\n", "CHANGED 0\n")
    expect source.send("{opening}ZERO 3 1\n").contains("ABANDONED 1 protocol ")
  })
}

test "a repeated ZERO is one of the round's extras" {
  with_server(() => {
    var source = with_zeros("web", 8, [0])
    repeats = each(108, 109)
    reply = first_round_with(source, "ZERO 0 1\n".repeat(repeats))
    if repeats == 108 {
      expect reply == "REPORT\n" and source.report().starts_with("PAUSE ")
      expect_nothing_to_finish(source)
    } else {
      expect reply == "ABANDONED 1 protocol The round has more than 108 extra pages.\n"
    }
  })
}

test "a ZERO has the time limits of a PAGE" {
  with_server(() => {
    _ = with_zeros("web", 3, [0, 1, 2]).begin(1s)
    for number in 0..2 {
      expect write_bytes("web", "ZERO {number} 1\n", 59s).bytes() == ""
    }

    (reply, took) = keep_sending("ZERO 2 1\n", 7s)
    expect reply.starts_with("ABANDONED 1 silent ") and 59s <= took <= 61s
  })
}

// ## Measuring the speed

test "ZEROs don't make a source seem faster" {
  sim.set_max_delay(0s)
  with_server(() => {
    // Its 124 other pages take 5 s, so the 100 that change would take 4 s.
    var source = SteadySource(with_zeros("web", 1_024, first_pages(900)), 2s)
    source.page_time = 40ms
    expect source.run_round(first_pages(100)).starts_with("SEND 2 0 ")
    expect source.run_to_end() == "TAKEN_OVER 1\n"
    expect_only_image(source.machine, 1)
  })
}

test "an idle machine of nothing but zeros is taken over, even from a distance" {
  with_server(() => {
    page_count = each(1, 8, 1_024)
    var source = with_zeros("web", page_count, first_pages(page_count))
    expect source.run_round(source.begin(1500ms), []).starts_with("PAUSE ")
    expect_nothing_to_finish(source)
  })
}

test "a machine of zeros isn't paused if its link is too slow for its final list" {
  sim.set_max_delay(0s)
  with_server(() => {
    // Its ZEROs take 120 ms, and its final list would take 400.
    var source = SteadySource(with_zeros("web", 1_024, first_pages(1_024)), 350ms)
    source.page_time = 40ms
    while source.heard.starts_with("SEND ") { _ = source.run_round([]) }
    expect source.heard.starts_with("ABANDONED 1 downtime_too_short ")
  })
}

test "pages aren't left for the pause on the word of a burst of ZEROs" {
  sim.set_max_delay(0s)
  with_server(() => {
    var source = SteadySource(with_zeros("web", 1_024, first_pages(1_024)), 1s)
    source.answer()
    source.page_time = 40ms  // These pages would take 2 s.
    source.machine.write(first_pages(50))
    source.answer()
    expect source.heard.starts_with("SEND 2 0 ")
    expect source.run_to_end() == "TAKEN_OVER 1\n"
    expect_only_image(source.machine, 1)
  })
}

type Eighths = Int where 0 <= it <= 8

// What a machine of 256 pages does before one report. Each pair is a range, in eighths of it.
data Activity { written: (Eighths, Eighths), cleared: (Eighths, Eighths), sends_zero: Bool }

fn pages_between(range: (Eighths, Eighths)) -> List<Int> {
  first_pages(32 * max(range.0, range.1)).filter(number => number >= 32 * min(range.0, range.1))
}

test "whatever is cleared or filled, a pause allows for the link, and the machine is moved whole" (
  data_pages: u8,
  page_ms: PageMs,
  delay_ms: DelayMs,
  spare_ms: SpareMs,
  rounds: [Activity; 4],
) {
  sim.set_max_delay(0s)
  with_server(() => {
    // A small round of ZEROs is mostly delay, so that counts several times.
    downtime = (10 * delay_ms + 6 * page_ms + spare_ms) * 1ms
    zeros = first_pages(256)[each(0, 1, Int(data_pages))..]
    var source = SteadySource(with_zeros("web", 256, zeros), downtime)
    source.page_time = page_ms * 1ms
    source.delay = delay_ms * 1ms
    for activity in rounds {
      if not source.heard.starts_with("SEND ") { break }
      source.answer()
      source.machine.write(pages_between(activity.written))
      source.machine.clear(pages_between(activity.cleared))
      source.machine.sends_zero = activity.sends_zero
      source.answer()
    }

    while source.heard.starts_with("SEND ") { _ = source.run_round([]) }
    predicted = predicted_pause(source.heard) else panic("it got {source.heard}")
    source.answer()
    bytes = 256 * 40 + requested_pages(source.heard).size * 4_096
    expect source.page_time * bytes / 4_096 <= predicted
    expect source.run_to_end() == "TAKEN_OVER 1\n"
    expect_only_image(source.machine, 1)
  })
}

test "a machine of zeros can show its link's speed by sending them as PAGEs after all" {
  sim.set_max_delay(0s)
  with_server(() => {
    var source = SteadySource(with_zeros("web", 1_024, first_pages(1_024)), 100ms)
    expect stalled_round(edit source, 50ms).starts_with("SEND 2 0 ")
    source.machine.sends_zero = false
    expect stalled_round(edit source, 50ms).starts_with("PAUSE ")
    expect source.run_to_end() == "TAKEN_OVER 1\n"
  })
}

// ## Machines that are nearly empty

// Begins a move from 100 ms away. One page in `gap` has data, or none does.
fn nearly_empty_source(page_count: Size, gap: Int?) -> SteadySource {
  zeros = first_pages(page_count).filter(number => gap.map(it => number % it) != 0)
  var source = SteadySource(with_zeros("web", page_count, zeros), 500ms)
  source.delay = 100ms
  source
}

test "a distant machine with data in one page in 200 is taken over" {
  sim.set_max_delay(0s)
  with_server(() => {
    var source = nearly_empty_source(4_096, 200)
    expect source.run_to_end() == "TAKEN_OVER 1\n"
    expect_only_image(source.machine, 1)
  })
}

const advice = "Too few pages had data to measure the link, so send zeros as PAGE.\n"

// The simulated network is too slow over this many ZEROs for either's rounds to show that it fits.
test "a distant machine with too little data is told to send its zeros as PAGE" {
  set_time_limit(240s)
  sim.set_max_delay(0s)
  with_server(() => {
    var source = nearly_empty_source(65_536, each(some(200), none))
    ending = source.run_to_end()
    expect ending.starts_with("ABANDONED 1 downtime_too_short ") and ending.ends_with(advice)
    wait(1s)
    expect ask("STATUS web") == ending
  })
}

test "a distant machine that sends its zeros as PAGE after the first round is taken over" {
  sim.set_max_delay(0s)
  with_server(() => {
    var source = nearly_empty_source(4_096, each(some(200), some(500), none))
    source.answer()
    source.machine.sends_zero = false
    expect source.run_to_end() == "TAKEN_OVER 1\n"
    expect_only_image(source.machine, 1)
  })
}

test "a machine that's moved as PAGEs is moved with ZEROs too, or is told to send PAGEs" (
  data_pages: DataPages,
  page_micros: PageMicros,
  delay_ms: DelayMs,
  spare: SparePercent,
) {
  set_time_limit(240s)
  sim.set_max_delay(0s)
  with_server(() => {
    load = Workload { page_count: 512, page_time: page_micros * 1us, delay: delay_ms * 1ms }
    downtime = load.downtime_with_room(spare)
    emptied = Workload { ..load, data_pages }
    var source = emptied.begin("web", downtime)
    ending = emptied.run(edit source)
    if source.predicted is none {
      expect ending.starts_with("ABANDONED 1 downtime_too_short ") and ending.ends_with(advice)
    } else {
      expect ending == "TAKEN_OVER 1\n"
    }
  })
}

test "a machine that sends ZERO gets no advice that couldn't help it" {
  sim.set_max_delay(0s)
  with_server(() => {
    // One's round trips don't fit. The other has the data to show that its link is too slow.
    (data_pages, delay, page_time) = each((0, 100ms, 0s), (100, 0s, 40ms))
    var source = SteadySource(with_zeros("web", 1_024, first_pages(1_024)[data_pages..]), 150ms)
    source.delay = delay
    source.page_time = page_time
    ending = source.run_to_end()
    expect ending.starts_with("ABANDONED 1 downtime_too_short ") and not ending.contains("zeros")
  })
}
