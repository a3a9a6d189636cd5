// Attempts that begin from kept pages.
import sim
import tasks
import server/scenarios {
  close, kill, power_loss, read_file_bytes, start, wait, write_bytes, write_file,
}
import ./fake_source { ask, FakeSource, open, page_message, requested_pages, with_zeros }
import ./server { expect_only_image, image_files, image_of, with_server }
import ./steady_source { resume }
import ./steps {
  expect_nothing_to_finish, expect_takeover, first_pages, hang_up, interrupted, keep_sending,
  PageNumber, partly_sent, relist, run_until_pause, send_and_hang_up, send_every_page,
  send_unanswered, settle_latest, source_asked_for_list, source_in_check, source_with_kept_pages,
  stalled_round, Stop, stuck_source,
}
import ./workload { distant }

with scenarios

// Returns the last reply.
fn try_to_resume(edit source: FakeSource, max_rounds: Int = 1) -> Text {
  var reply = source.begin(5s, "RESUME")
  if reply.ends_with("LIST\n") { reply = source.send(source.list()) }
  for _ in 0..max_rounds {
    if reply.contains("SEND ") { reply = source.run_round(reply, [1]) }
  }

  if reply.starts_with("PAUSE ") { source.finish() } else { reply }
}

// ## Which pages are sent

test "with nothing kept, a RESUME goes as a MOVE does" {
  with_server(() => {
    var source = FakeSource("web", 3)
    request = source.begin(5s, "RESUME")
    expect request == "ACCEPTED 1\nSEND 1 0 1\n0 3\n"
    expect ask("{each("MOVE", "RESUME")} web 4 1000") == "ERROR already_moving\n"
    expect source.run_round(request, [1]).starts_with("PAUSE ")
    expect source.finish() == "TAKEN_OVER 1\n"
    expect ask("RESUME web 4 1000") == "ERROR already_here\n"
    power_loss()
    start([])
    expect image_of("web") == source.memory() and image_files() == ["web.1.img"]
  })
}

test "a resumed move sends only the pages that are missing or have changed" {
  with_server(() => {
    var source = partly_sent(1_024, 900)
    hang_up("web")
    expect ask("STATUS web") == interrupted
    source.write(first_pages(20))
    request = relist(source, 2)
    expect request == "SEND 1 0 2\n0 20\n900 124\n"
    expect_takeover(edit source, request, 2)
  })
}

test "after a crash, a kept page that was damaged on disk is sent again" {
  with_server(() => {
    var source = partly_sent(1_024, 1_024)
    expect source.send("SENT\n") == "REPORT\n"
    kill()
    close("web")
    var bytes = image_of("web") else panic("the crash left the image")
    bytes[7 * 4_096 + 100] ^= 1
    write_file("data/images/web.1.img", bytes)
    source.write(first_pages(120)[100..])
    start([])
    expect ask("STATUS web").starts_with("ABANDONED 1 restarted ")
    request = relist(source, 2)
    expect request == "SEND 1 0 2\n7 1\n100 20\n"
    expect_takeover(edit source, request, 2)
  })
}

test "a source that restarts may count its versions afresh" {
  with_server(() => {
    var source = FakeSource("web", 1_024)
    for _ in 0..9 { source.write(first_pages(1_024)) }
    _ = source.begin(1s, "RESUME")
    send_every_page(source)
    hang_up("web")
    source.write(first_pages(20))
    source.restart()
    request = relist(source, 2)
    expect request == "SEND 1 0 1\n0 20\n"
    expect source.run_round(request, []).starts_with("PAUSE ")
    expect source.send(source.final_list()) == "FINISH 0\n"
    expect source.send("COMMIT\n") == "TAKEN_OVER 2\n"
    expect_only_image(source, 2)
  })
}

test "kept pages for a machine of another size refuse a RESUME, and nothing changes" {
  with_server(() => {
    source = partly_sent(1_024, 900)
    hang_up("web")
    expect ask("RESUME web {each(1_023, 2_048)} 1000") == "ERROR wrong_size\n"
    expect ask("STATUS web") == interrupted
    expect relist(source, 2) == "SEND 1 0 1\n900 124\n"
  })
}

test "a ZERO replaces a kept page, and is kept in its turn" {
  with_server(() => {
    var source = with_zeros("web", 1_024, [])
    send_and_hang_up(source, source.begin(5s, "RESUME"))
    source.clear(first_pages(20))
    source.write(first_pages(40)[20..])
    request = relist(source, 2, 5s)
    expect request == "SEND 1 0 1\n0 40\n"
    send_and_hang_up(source, request)
    expect read_file_bytes("data/images/web.2.kept") == source.memory()
    run_until_pause(edit source, relist(source, 3, 5s))
    expect_nothing_to_finish(source, 3)
  })
}

// These come at once, and lose nothing that the server has written.
type HarmlessStop = Stop where it is :hang_up | :settle | :bad_line | :shutdown | :crash

// One attempt, and what happens before it.
data Try {
  changed: List<PageNumber>,
  damaged: PageNumber?,
  is_source_restarted: Bool,
  is_discarded: Bool,
  is_move: Bool,
  sent: List<PageNumber>,
  stop: HarmlessStop,
}

test "whatever came before, a RESUME asks for exactly the pages that aren't on disk as they are" (
  tries: [Try; 4],
) {
  with_server(() => {
    // `kept` has how often each kept page had been written, and is none if nothing is kept.
    var source = FakeSource("web", 8), kept: Map<Int, Int>? = none
    for i, step in tries {
      source.write(step.changed.map(it => it))
      if step.is_source_restarted { source.restart() }
      if step.damaged is some(number) and edit kept is some(pages) {
        path = "data/images/{image_files()[0]}"
        var bytes = read_file_bytes(path) else panic("it was listed")
        bytes[4_096 * number + 4_095 - i] ^= 1
        write_file(path, bytes)
        _ = pages.swap_remove(number)
      }

      if step.is_discarded and i > 0 { expect ask("DISCARD web") == "DISCARDED\n" }
      if step.is_discarded or step.is_move { kept = none }
      if kept is some(pages) {
        missing = first_pages(8).filter(number => pages.get(number) != source.versions[number])
        expect requested_pages(relist(source, i + 1))
          == if missing.is_empty() { [0] } else { missing }
      } else {
        expect source.begin(1s, if step.is_move { "MOVE" } else { "RESUME" })
          == "ACCEPTED {i + 1}\nSEND 1 0 1\n0 8\n"
      }

      sent = Set.of(step.sent.map(it => Int(it))).keys()
      send_unanswered(source.pages(sent))
      if not step.is_move and (not sent.is_empty() or step.stop is :crash) {
        var pages = take kept else Map()
        for number in sent { pages[number] = source.versions[number] }
        kept = pages
      }

      step.stop.apply(attempt: i + 1)
      if step.stop is not :hang_up { close("web") }
      wait(1s)
      if step.stop is :shutdown | :crash { start([]) }
      expect image_files().map(it => it.ends_with(".kept"))
        == if kept is none { [] } else { [true] }
    }

    expect try_to_resume(edit source) == "TAKEN_OVER 5\n"
    expect_only_image(source, 5)
  })
}

// ## Straight after a SETTLE

test "a move can be resumed straight after a SETTLE, while its old connection is still sending" {
  with_server(() => {
    var source = FakeSource("web", 1_024)
    _ = open("old", "RESUME web 1024 1000")
    _ = write_bytes("old", source.pages(first_pages(1_024)), 100ms)
    source.write(first_pages(20))
    _ = tasks.all(
      () => {
        wait(250ms)
        expect ask("SETTLE web 1").starts_with("ABANDONED 1 canceled ")
        expect source.begin(1s, "RESUME") == "ACCEPTED 2\nLIST\n"
        send_unanswered(source.list()[..20_000])
        hang_up("web")
        request = relist(source, 3)
        expect request == "SEND 1 0 1\n0 20\n"
        expect_takeover(edit source, request, 3)
      },
      () => {
        while not write_bytes("old", page_message(0, 0), 100ms).is_closed() {}
      },
    )
  })
}

test "a RESUME isn't kept waiting by an old connection whose source has stopped reading" {
  set_time_limit(120s)
  with_server(() => {
    _stuck = stuck_source(resume(FakeSource("web", 40_000), 1, 10ms))
    began = Clock.monotonic()
    expect ask("SETTLE web 1").starts_with("ABANDONED 1 canceled ")
    expect open("again", "RESUME web 40000 1000") == "ACCEPTED 2\nLIST\n"
    expect Clock.monotonic() - began < 1s
  })
}

// ## The list and the check

test "a source has as long for its list as for a report of that many lines" {
  with_server(() => {
    source = partly_sent(300, 299)
    hang_up("web")
    _ = source.begin(1s, "RESUME")
    list = source.list()
    (opening, repeated, limit) = each(
      (List<u8>(), "", 60s),
      (copy list[..6], " ", 60s),
      (copy list[..100], "", 60s),
      (copy list[..100], "x", 120s),
    )
    send_unanswered(opening)
    (reply, took) = keep_sending(repeated, 7s)
    expect reply.starts_with("ABANDONED 2 silent ") and limit - 1s <= took <= limit + 1s
    hang_up("web")

    _ = source.begin(1s, "RESUME")
    for part in [list[..0], list[..7], list[7..6_000]] {
      expect write_bytes("web", part, 59s).bytes() == ""
    }

    expect source.send(list[6_000..]) == "SEND 1 0 4\n0 1\n100 1\n200 1\n299 1\n"
  })
}

test "nothing can stand in for the list" {
  with_server(() => {
    source = source_with_kept_pages()
    _ = source.begin(1s, "RESUME")
    answer =
      each(source.final_list(), source.pages([2]), concat(["ZERO 2 0\n"]), concat(["LISTED 3\n"]))
    expect source.send(answer) == "ABANDONED 2 protocol Expected LISTED.\n"
  })
}

test "the check gives way to a pause, and what changes meanwhile doesn't slow the machine" {
  with_server(() => {
    var source = source_in_check()
    began = Clock.monotonic()
    expect ask("STATUS web") == "MOVING 2\n" and Clock.monotonic() - began < 1s
    source.machine.write(first_pages(1_000))
    source.listen()
    expect source.heard.starts_with("SEND 1 0 ") and 9s < Clock.monotonic() - began < 11s
    source.page_time = 500us
    sent = requested_pages(source.heard)
    expect source.run_round([]).starts_with("SEND 2 0 ")
    expect requested_pages(source.heard) == first_pages(1_000).filter(it => not sent.has(it))
    expect source.run_to_end() == "TAKEN_OVER 2\n"
    expect_only_image(source.machine, 2)
  })
}

test "a SETTLE or a shutdown ends a check at once, and loses no page" {
  with_server(() => {
    var source = source_in_check()
    (stop, reason) = each((Stop.settle, "canceled"), (Stop.shutdown, "shutdown"))
    began = Clock.monotonic()
    stop.apply(attempt: 2)
    source.listen()
    expect source.heard.starts_with("ABANDONED 2 {reason} ") and Clock.monotonic() - began < 5s
    expect read_file_bytes("data/images/web.1.kept") == source.machine.memory()
  })
}

// ## Measuring the speed

fn is_list_sized_first_round(request: Str) -> Bool {
  request.starts_with("SEND 1 0 ") and 10 <= requested_pages(request).size <= 20
}

test "each attempt is measured afresh, on a round as large as the final list" {
  sim.set_max_delay(0s)
  with_server(() => {
    machine = FakeSource("web", 1_024)
    var first = resume(machine, 1, 300ms)
    expect first.run_round([]).starts_with("PAUSE ")
    wait(1s)
    expect ask("STATUS web").starts_with("ABANDONED 1 overran ")

    var second = resume(machine, 2, 300ms)
    second.page_time = 40ms
    second.answer()
    expect is_list_sized_first_round(second.heard)
    while second.heard.starts_with("SEND ") { _ = second.run_round([]) }
    expect second.heard.starts_with("ABANDONED 2 downtime_too_short ")
    wait(1s)

    var third = resume(machine, 3, 300ms)
    third.answer()
    expect is_list_sized_first_round(third.heard)
    expect third.run_to_end() == "TAKEN_OVER 3\n"
    expect_only_image(machine, 3)
  })
}

test "a resumed machine is slowed if its first round leaves as much as was missing" {
  with_server(() => {
    var source = source_asked_for_list(24, 300ms)
    source.page_time = 40ms
    source.machine.write(first_pages(12))
    source.answer()
    (changed, slowdown) = each((12, 20), (9, 0))
    expect source.run_round(first_pages(changed)) == "SEND 2 {slowdown} 1\n0 {changed}\n"
  })
}

test "a resumed machine whose first round is all ZEROs is measured again, and isn't slowed" {
  sim.set_max_delay(0s)
  with_server(() => {
    machine = with_zeros("web", 1_024, first_pages(1_000))
    send_and_hang_up(machine, machine.begin(5s, "RESUME"))
    var source = resume(machine, 2, 3s)
    source.answer()
    expect requested_pages(source.heard).all(number => number < 1_000)

    // Its final list would take 4 s on the slower link, which lets the first ZEROs through at once.
    (delay, page_time, ending) =
      each((0s, 400ms, "ABANDONED 2 downtime_too_short "), (1s, 1ms, "TAKEN_OVER 2\n"))
    request = stalled_round(edit source, delay)
    expect request.starts_with("SEND 2 0 ")
      and requested_pages(request).all(number => number >= 1_000)
    source.page_time = page_time
    expect source.run_to_end().starts_with(ending)
  })
}

test "a distant machine that's resumed isn't lost, slowed or copied whole again" {
  set_time_limit(240s)
  sim.set_max_delay(0s)
  with_server(() => {
    (load, downtime) = each((distant(:two_then_one), 350ms), (distant(:endless(100, false)), 420ms))
    var source = load.begin_resumed(downtime)
    expect source.heard == "LIST\n"
    expect load.run(edit source) == "TAKEN_OVER 2\n"
    expect source.sends.all(request => request.words().get(2) == "0")
    expect source.sends.sum(request => requested_pages(request).size) < 1_638
    expect_only_image(source.machine, 2)
  })
}

// ## Crashes and a failing disk

fn expect_resumed_despite_failures(edit source: FakeSource, max_rounds: Int = 1) {
  reply = simulate(() => try_to_resume(edit source, max_rounds))
  var (attempt, ending) = settle_latest()
  if reply.starts_with("TAKEN_OVER ") { expect ending == reply }
  if ending.starts_with("ABANDONED ") {
    attempt += 1
    expect try_to_resume(edit source, max_rounds) == "TAKEN_OVER {attempt}\n"
  }

  power_loss()
  start([])
  expect_only_image(source, attempt)
}

// These run many times, with a crash, a power loss or a disk failure at each write and sync.
test "whatever fails in a resumed move, the image that's taken over outlasts a power failure" {
  with_server(() => {
    var source = source_with_kept_pages()
    source.write([0])
    expect_resumed_despite_failures(edit source)
  })
}

test "whatever fails as ZEROs replace kept pages, the image that's taken over is right" {
  with_server(() => {
    var source = source_with_kept_pages()
    source.clear([0, 2])

    // A first round of nothing but ZEROs doesn't show that a PAGE would fit in the pause.
    expect_resumed_despite_failures(edit source, max_rounds: 2)
  })
}
