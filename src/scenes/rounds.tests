// The rounds of a move that runs alone: what they ask for, and what a source has to send in them.
import sha256
import sim
import server/scenarios { wait, write_bytes }
import ./fake_source { ask, FakeSource, open, page_message, requested_pages, send }
import ./server { image_of, with_server }
import ./steady_source { SteadySource }
import ./steps { first_pages, keep_sending, PageNumber }
import ./workload { distant }

with scenarios

// Takes a second for each page, as a slow link would.
fn slow_round(edit source: FakeSource, request: Str, writes: [Int]) -> Text {
  wait(1s * requested_pages(request).size)
  source.run_round(request, writes)
}

// ## When they end

test "rounds go on until the pause fits, and the busiest pages wait for it" {
  with_server(() => {
    var source = FakeSource("web", 20)
    var reply = slow_round(edit source, source.begin(8s), first_pages(12))
    expect reply == "SEND 2 0 1\n0 12\n"

    reply = slow_round(edit source, reply, [3, 4, 13, 14, 15, 16, 18])
    expect reply == "SEND 3 0 2\n13 4\n18 1\n"
    expect slow_round(edit source, reply, [3, 4]).starts_with("PAUSE ")

    // This page changes after the last report, so only the final list shows it.
    source.write([9])
    reply = source.send(source.final_list())
    expect reply == "FINISH 2\n3 2\n9 1\n"
    expect source.commit(reply) == "TAKEN_OVER 1\n"
    expect image_of("web") == source.memory()
  })
}

test "whatever a machine writes, it's taken over whole once it calms down" (
  rounds: [List<PageNumber>; 5],
  last: List<PageNumber>,
) {
  with_server(() => {
    var source = FakeSource("web", 8), reply = source.begin(4s)
    for writes in rounds {
      if reply.contains("SEND") { reply = slow_round(edit source, reply, writes.map(it => it)) }
    }

    while reply.contains("SEND") { reply = slow_round(edit source, reply, []) }
    expect reply.trim().strip_prefix("PAUSE ")?.to_int() is some(predicted_ms)
      and predicted_ms <= 4_000
    source.write(last.map(it => it))
    expect source.finish() == "TAKEN_OVER 1\n"
    expect image_of("web") == source.memory()
  })
}

test "a source whose rounds don't shrink is slowed, until they do" {
  with_server(() => {
    var source = FakeSource("web", 10)
    var reply = slow_round(edit source, source.begin(4s), first_pages(10))
    expect reply.starts_with("SEND 2 20 ")
    reply = slow_round(edit source, reply, first_pages(10))
    expect reply.starts_with("SEND 3 40 ")
    reply = slow_round(edit source, reply, first_pages(5))
    expect reply.starts_with("SEND 4 40 ")
    expect slow_round(edit source, reply, []).starts_with("PAUSE ")
  })
}

test "a machine that never settles down is abandoned without a pause, and the reason is kept" {
  with_server(() => {
    var source = FakeSource("web", 4), reply = source.begin(3s)
    while reply.contains("SEND") { reply = slow_round(edit source, reply, first_pages(4)) }
    expect reply.starts_with("ABANDONED 1 too_busy After 10 rounds, and slowed by 99%")
    expect ask("STATUS web") == reply and image_of("web") is none
  })
}

test "a downtime that's shorter than the round trips is abandoned" {
  with_server(() => {
    var source = FakeSource("web", 4), reply = source.begin(150ms)
    while reply.contains("SEND") { reply = source.run_round(reply, []) }
    expect reply.starts_with("ABANDONED 1 downtime_too_short ")
  })
}

test "a distant machine whose round trips don't fit is never paused, and hears nothing of zeros" {
  set_time_limit(120s)
  sim.set_max_delay(0s)
  with_server(() => {
    load = distant(:two_then_one)
    var source = load.begin("web", 150ms)
    ending = load.run(edit source)
    expect ending.starts_with("ABANDONED 1 downtime_too_short ") and not ending.contains("zeros")
    expect source.predicted is none
  })
}

test "an idle machine isn't told that it's too busy" {
  sim.set_max_delay(0s)
  with_server(() => {
    // A pause of 310 ms only fits after a round that's large enough to make up for the delay.
    (downtime, ending) = each((270ms, "ABANDONED 1 downtime_too_short "), (310ms, "TAKEN_OVER 1\n"))
    var source = SteadySource(FakeSource("web", 2_048), downtime, page_time: 1ms)
    source.delay = 100ms
    _ = source.run_round(first_pages(19))
    expect source.run_to_end().starts_with(ending)
  })
}

test "a source that's always too slow is measured ten more times, and is never slowed" {
  sim.set_max_delay(0s)
  with_server(() => {
    var source = SteadySource(FakeSource("web", 1_024), 10ms, page_time: 2ms)
    for round in 2..=11 {
      request = source.run_round([])
      expect request.starts_with("SEND {round} 0 ") and requested_pages(request).size >= 10
    }

    expect source.run_round([]).starts_with("ABANDONED 1 downtime_too_short ")
  })
}

// ## What a source has to send

test "a source that breaks the protocol is told how" {
  with_server(() => {
    source = FakeSource("web", 1)
    _ = source.begin(1s)
    sent = "{page_message(0, 0).utf8_lossy()}SENT\n"
    (message, problem) = each(
      ("PAGE 1 0\n", "There is no page 1."),
      ("PAGE 0 18446744073709551616\n", "Expected PAGE or SENT."),
      ("SENT\n", "Expected 1 pages, and got 0."),
      ("x".repeat(300), "A line is too long."),
      ("{sent}SENT\n", "Expected CHANGED."),
      ("{sent}CHANGED 2\n", "The machine doesn't have 2 pages."),
      ("{sent}CHANGED 1\n1 1\n", "There is no page 1."),
      ("{sent}CHANGED 1\n0\n", "Expected a page's number and version."),
    )
    expect source.send(message).ends_with("ABANDONED 1 protocol {problem}\n")
  })
}

test "a line may end with a carriage return too, and a version may use all 64 bits" {
  with_server(() => {
    (version, page) = (u64.max_value(), List.filled(4_096, u8('x')))
    expect open("web", "MOVE web 1 5000\r") == "ACCEPTED 1\nSEND 1 0 1\n0 1\n"
    expect send("web", concat(["PAGE 0 {version}\r\n", page, "SENT\r\n"])) == "REPORT\n"
    expect send("web", "CHANGED 1\r\n0 {version}\r\n").starts_with("PAUSE ")
    expect send("web", concat(["FINAL\r\n", version.be_bytes(), sha256.sha256(page)]))
      == "FINISH 0\n"
    expect send("web", "COMMIT\r\n") == "TAKEN_OVER 1\n" and image_of("web") == page
  })
}

test "no other page makes up for one that a round asked for" {
  with_server(() => {
    var source = FakeSource("web", 4)
    request = source.begin(3s)
    (is_first_round, sent, problem) = each(
      (true, [0, 0, 0, 0], "Expected 4 pages, and got 1."),
      (true, [3, 2, 1, 1], "Expected 4 pages, and got 3."),
      (false, [0, 1, 2, 2], "Expected 3 pages, and got 2."),
    )
    if not is_first_round {
      expect slow_round(edit source, request, [1, 2, 3]) == "SEND 2 0 1\n1 3\n"
    }

    expect source.send(concat([source.pages(sent), "SENT\n"])) == "ABANDONED 1 protocol {problem}\n"
  })
}

test "a round's pages may come in any order, and extra copies don't make a source seem faster" {
  with_server(() => {
    var source = FakeSource("web", 4)
    _ = source.begin(3s)
    wait(4s)
    extras = List.filled(each(0, 40), 2)
    expect source.send(concat([source.pages(extras + [3, 1, 0, 2]), "SENT\n"])) == "REPORT\n"
    source.write([0, 1, 2])
    expect source.report() == "SEND 2 0 1\n0 3\n"
  })
}

test "a round ends in a report exactly when every page that it asked for has come" (
  stale: List<PageNumber>,
  sent: List<PageNumber>,
) {
  with_server(() => {
    var source = FakeSource("web", 8)
    request = slow_round(edit source, source.begin(1s), stale.map(it => it))

    // Its first round was slow, so the next has at least one page.
    wanted = Set.of(if stale.is_empty() { [0] } else { stale.map(it => Int(it)) })
    expect request.starts_with("SEND 2 ") and requested_pages(request) == wanted.keys().sorted()

    numbers = sent.map(it => Int(it))
    got = wanted.count(number => numbers.has(number))
    expected = if got == wanted.size {
      "REPORT\n"
    } else {
      "ABANDONED 1 protocol Expected {wanted.size} pages, and got {got}.\n"
    }

    reply = source.send(concat([source.pages(numbers), "SENT\n"]))
    expect if numbers.size - got > 108 { reply.contains("extra pages") } else { reply == expected }
  })
}

test "a round can't be kept going by sending the same page again and again" {
  with_server(() => {
    _ = FakeSource("web", 2).begin(1s)
    (reply, _) = keep_sending(page_message(0, 0), 50ms)
    expect reply == "ABANDONED 1 protocol The round has more than 102 extra pages.\n"
    expect ask("STATUS web") == reply and image_of("web") is none
  })
}

test "a round may have as many extra pages as the machine has pages, and 100 more" {
  with_server(() => {
    source = FakeSource("web", 2)
    _ = source.begin(1s)
    (extras, reply) = each((102, "REPORT\n"), (103, "ABANDONED 1 protocol "))
    pages = source.pages([0, 1] + List.filled(extras, 1))
    expect source.send(concat([pages, "SENT\n"])).starts_with(reply)
  })
}

// ## How long it may take

test "wherever a source drags a round out, the move is abandoned after a minute" {
  with_server(() => {
    _ = FakeSource("web", 1).begin(1s)
    page = page_message(0, 0).utf8_lossy()
    (opening, repeated) = each(
      ("PAGE", " "),
      ("PAGE 0 0\n", "x"),
      (page, page),
      ("{page}SENT", " "),
      ("{page}SENT\nCHANGED", " "),
      ("{page}SENT\nCHANGED 1\n0 ", "0"),
    )
    _ = write_bytes("web", opening, 100ms)
    (reply, took) = keep_sending(repeated, 7s)
    expect reply == "ABANDONED 1 silent The source stopped sending what it was asked for.\n"
    expect 59s <= took <= 61s
    expect ask("STATUS web") == reply and image_of("web") is none
  })
}

test "a round may take many minutes, if what it asked for keeps arriving" {
  with_server(() => {
    source = FakeSource("web", 300)
    _ = source.begin(10m)
    for number in 0..3 {
      expect write_bytes("web", source.pages([number]), 59s).bytes() == ""
    }

    expect source.send(concat([source.pages(first_pages(300)[3..]), "SENT\n"])) == "REPORT\n"

    lines = first_pages(300).map(number => "{number} 0\n")
    for part in ["CHANGED 300\n", lines[..150].join("")] {
      expect write_bytes("web", part, 59s).bytes() == ""
    }

    expect source.send(lines[150..].join("")).starts_with("PAUSE ")
  })
}
