// Steps that bring a move to where a test wants it. Unless one takes a name, the machine is "web".
import tasks
import server/scenarios { close, kill, power_loss, send_sigterm, set_disk_fault, wait, write_bytes }
import ./fake_source { ask, FakeSource, open, requested_pages, send }
import ./server { expect_only_image }
import ./steady_source { Neighbors, resume, SteadySource }

// ## Sending

pub fn first_pages(count: Size) -> List<Int> { List.filled_by(count, number => number) }

// One of the pages of a machine that has eight.
pub type PageNumber = Int where 0 <= it < 8

// Begins a move, and returns the server's first two lines.
pub fn first_lines(connection: Str, request: Str) -> Text {
  var heard = open(connection, request)
  if heard.lines().size < 2 { heard += send(connection, "") }
  heard.lines()[..2].join("\n")
}

pub fn send_unanswered(bytes: [u8]) { expect write_bytes("web", bytes, 100ms).bytes() == "" }

// The sync that follows these bytes takes 10 s.
pub fn send_and_stall(bytes: [u8]) {
  set_disk_fault(:slow(10s))
  send_unanswered(bytes)
  set_disk_fault(:ok)
}

// Sends `bytes` again and again until there's a reply. Returns that, and how long it took.
pub fn keep_sending(bytes: [u8], gap: Duration) -> (Text, Duration) {
  began = Clock.monotonic()
  for _ in 0..200 {
    reply = write_bytes("web", bytes, gap).bytes().utf8_lossy()
    if not reply.is_empty() { return (reply, Clock.monotonic() - began) }
  }

  panic("the move is still going")
}

pub fn send_every_page(source: FakeSource) {
  pages = source.pages(first_pages(source.versions.size))
  expect source.send(concat([pages, "SENT\n"])) == "REPORT\n"
}

// Stalls for this long before it sends a round's pages, and then reports no changes.
pub fn stalled_round(edit source: SteadySource, stall: Duration) -> Text {
  _ = tasks.sleep(stall)
  source.run_round([])
}

// Leaves the server in the middle of a long list of runs, which its source isn't reading.
pub fn stuck_source(take source: SteadySource) -> SteadySource {
  source.page_time = 10us
  source.answer()
  source.machine.write(List.filled_by(20_000, i => 2 * i))
  source.report_without_listening()
  wait(1s)
  source
}

// ## Reaching the pause

// Answers SENDs with no more changes, until the server asks for a pause.
pub fn run_until_pause(edit source: FakeSource, request: Str) {
  var reply = copy request
  while reply.contains("SEND ") { reply = source.run_round(reply, []) }
  expect reply.starts_with("PAUSE ")
}

// A source that has been asked to pause, and whose page 1 has yet to be copied.
pub fn paused_source(name: Str) -> FakeSource {
  var source = FakeSource(name, 3)
  expect source.run_round(source.begin(5s), [1]).starts_with("PAUSE ")
  source
}

// Answers a SEND and all that follows, with no more changes.
pub fn expect_takeover(edit source: FakeSource, request: Str, attempt: Int) {
  run_until_pause(edit source, request)
  expect source.finish() == "TAKEN_OVER {attempt}\n"
  expect_only_image(source, attempt)
}

// Answers a PAUSE, when the image already has every page.
pub fn expect_nothing_to_finish(source: FakeSource, attempt: Int = 1) {
  expect source.send(source.final_list()) == "FINISH 0\n"
  expect source.send("COMMIT\n") == "TAKEN_OVER {attempt}\n"
  expect_only_image(source, attempt)
}

// Each place where a move waits, for its source, the disk or another's pause.
pub type Stage =
  | asked_for_pages
  | half_a_page
  | giving_way
  | syncing
  | asked_for_report
  | half_a_report
  | giving_way_after_report
  | asked_to_pause
  | half_a_list
  | asked_to_finish
  | sealing

// Leaves a move of "web" waiting at this stage. It allows 10 minutes of downtime.
pub fn bring_to(stage: Stage, verb: Str = "MOVE") {
  var neighbors = Neighbors(10s)
  source = FakeSource("web", 1)
  _ = source.begin(10m, verb)
  round = concat([source.pages([0]), "SENT\n"])
  if stage is :giving_way { neighbors.pause_one() }
  match stage {
    :asked_for_pages => return
    :half_a_page => return send_unanswered(round[..2_000])
    :giving_way => return send_unanswered(round)
    :syncing => return send_and_stall(round)
    else => expect source.send(round) == "REPORT\n"
  }

  if stage is :giving_way_after_report { neighbors.pause_one() }
  match stage {
    :asked_for_report => return
    :half_a_report => return send_unanswered("CHANGED 1\n")
    :giving_way_after_report => return send_unanswered("CHANGED 0\n")
    else => expect source.send("CHANGED 0\n").starts_with("PAUSE ")
  }

  match stage {
    :asked_to_pause => return
    :half_a_list => return send_unanswered(source.final_list()[..20])
    else => expect source.send(source.final_list()) == "FINISH 0\n"
  }

  if stage is :sealing { send_and_stall("COMMIT\n") }
}

pub type Progress = copying | paused | settled | committing | taken_over

// One that's `committing` has sent everything but its COMMIT.
pub fn source_at(name: Str, progress: Progress) -> FakeSource {
  if progress is :copying | :settled {
    source = FakeSource(name, 3)
    _ = source.begin(5s)
    if progress is :settled { _ = ask("SETTLE {name} 1") }
    return source
  }

  var source = FakeSource(name, 3)
  expect source.run_round(source.begin(1m), []).starts_with("PAUSE ")
  if progress is :committing { expect source.send(source.final_list()) == "FINISH 0\n" }
  if progress is :taken_over { expect source.finish() == "TAKEN_OVER 1\n" }
  wait(1s)  // The next would have to wait for this pause.
  source
}

// ## Stopping

// The ways in which a test stops a move.
pub type Stop =
  | settle
  | hang_up
  | bad_line
  | silence(Duration)
  | full_disk
  | shutdown
  | crash
  | power_loss

// The move's connection has to have its machine's name. A server that this stops stays stopped.
pub fn Stop.apply(self, name: Str = "web", attempt: Int = 1) {
  match self {
    :settle => _ = ask("SETTLE {name} {attempt}")
    :hang_up => close(name)
    :bad_line => _ = send(name, "HELLO\n")
    :silence(time) => wait(time, jumps: 20)
    :full_disk => set_disk_fault(:full)
    :shutdown => send_sigterm()
    :crash => kill()
    :power_loss => power_loss()
  }
}

pub fn hang_up(connection: Str) {
  close(connection)
  wait(1s)
}

// Answers a SEND, and hangs up at its REPORT.
pub fn send_and_hang_up(source: FakeSource, request: Str) {
  expect source.send(concat([source.pages(requested_pages(request)), "SENT\n"])) == "REPORT\n"
  hang_up("web")
}

pub const interrupted = "ABANDONED 1 interrupted The connection ended before the takeover.\n"

// ## Keeping and resuming

// Returns the first attempt's source, which has sent this many of its pages.
pub fn partly_sent(page_count: Size, sent: Size) -> FakeSource {
  source = FakeSource("web", page_count)
  expect source.begin(1s, "RESUME") == "ACCEPTED 1\nSEND 1 0 1\n0 {page_count}\n"
  send_unanswered(source.pages(first_pages(sent)))
  source
}

// Returns a source whose first attempt has left two of its three pages.
pub fn source_with_kept_pages() -> FakeSource {
  source = partly_sent(3, 2)
  hang_up("web")
  source
}

// Begins this attempt, which has to get LIST. Returns the server's reply to the list.
pub fn relist(source: FakeSource, attempt: Int, downtime: Duration = 1s) -> Text {
  expect source.begin(downtime, "RESUME") == "ACCEPTED {attempt}\nLIST\n"
  source.send(source.list())
}

// A source whose first attempt sent every page, and whose second has been asked for its list.
pub fn source_asked_for_list(page_count: Size, downtime: Duration) -> SteadySource {
  machine = partly_sent(page_count, page_count)
  hang_up("web")
  source = resume(machine, 2, downtime)
  expect source.heard == "LIST\n"
  source
}

// Leaves a second attempt in its check, which has begun to wait for a pause of 10 s. Each read of
// the simulated disk takes 2 ms.
pub fn source_in_check() -> SteadySource {
  var neighbors = Neighbors(10s), source = source_asked_for_list(4_096, 100ms)
  source.send(source.machine.list())
  _ = tasks.sleep(20ms)
  neighbors.pause_one()
  source
}

// Ends whatever attempt a failure has left, and returns the latest's number and ending.
pub fn settle_latest() -> (Int, Text) {
  close("web")
  wait(15s)
  attempt = ask("STATUS web").words().get(1)?.to_int() else panic("web has no record")
  (attempt, ask("SETTLE web {attempt}"))
}
