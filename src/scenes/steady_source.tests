// Sources for the scenes that depend on timing. Unlike a FakeSource's exchanges,
// theirs take only the time that the test asks for.
import net
import tasks
import server/listener { Connection }
import ./fake_source { FakeSource, requested_pages, token }

pub type SteadySource {
  pub machine: FakeSource,
  pub readonly heard: Text = "",  // the server's latest message
  pub readonly sends: List<Text> = [],  // each SEND so far
  pub readonly predicted: Duration? = none,  // what its PAUSE said, if it has had one
  pub delay: Duration = 0s,  // how long it takes to begin each answer
  pub page_time: Duration,  // how long it takes to send each PAGE, and a ZERO in proportion
  socket: net.Conn,
  server: Connection,
}

// Begins an attempt, and waits for what follows its ACCEPTED, or with `sends_ahead` for its first
// REPORT.
pub fn SteadySource.new(
  take machine: FakeSource,
  downtime: Duration,
  page_time: Duration = 0s,
  sends_ahead: Bool = false,
  verb: Str = "MOVE",
  attempt: Int = 1,
) -> SteadySource {
  socket = net.connect("127.0.0.1", 8090)
  server = listener.wrap_outgoing(socket.id(), 2m)
  request = machine.request(downtime, verb)
  var source = SteadySource { machine, socket, server, page_time }
  source.send("AUTH {token}\n{request}\n")
  if sends_ahead { source.send_every_page() }
  source.listen()
  expect source.heard == "ACCEPTED {attempt}\n"
  if sends_ahead { source.skip_request() } else { source.listen() }
  source
}

pub fn resume(take machine: FakeSource, attempt: Int, downtime: Duration) -> SteadySource {
  SteadySource(machine, downtime, verb: "RESUME", attempt: attempt)
}

pub fn SteadySource.send(edit self, bytes: [u8]) {
  @server.send(bytes)
  @server.flush()
}

fn SteadySource.read_line(edit self) -> Text { "{@server.read_line(1_000).utf8_lossy()}\n" }

pub fn SteadySource.listen(edit self) {
  @heard = @read_line()
  if predicted_pause(@heard) is some(length) { @predicted = length }
  if not @heard.starts_with("SEND ") and not @heard.starts_with("FINISH ") { return }
  runs = @heard.words().last()?.to_int() else panic("the number of runs is missing")
  for _ in 0..runs {
    line = @read_line()
    @heard += line
  }

  if @heard.starts_with("SEND ") { @sends.push(@heard) }
}

// Real sockets go on taking megabytes while the server isn't reading, and simulated ones only 64
// KB. So pages keep to their schedule, and those that were held up arrive together.
fn SteadySource.send_pages(edit self, numbers: [Int], ending: Str) {
  var due = Clock.monotonic()
  for number in numbers {
    message = @machine.pages([number])
    due += @page_time * min(message.size, 4_096) / 4_096
    _ = tasks.sleep(due - Clock.monotonic())
    @send(message)
  }

  @send(ending)
}

pub fn SteadySource.send_every_page(edit self) {
  @send_pages(List.filled_by(@machine.versions.size, number => number), "SENT\n")
}

// Reads past a SEND whose pages went before it came.
pub fn SteadySource.skip_request(edit self) {
  @listen()
  expect @heard.starts_with("SEND ")
  @listen()
}

pub fn SteadySource.report_without_listening(edit self) {
  changes = @machine.take_changes()
  @send(changes)
}

pub fn SteadySource.report_and_send_ahead(edit self) {
  @report_without_listening()
  @send_every_page()
  @skip_request()
}

// Answers the server's latest message, and waits for its next.
pub fn SteadySource.answer(edit self) {
  _ = tasks.sleep(@delay)
  match @heard.trim().cut(' ').0 {
    "LIST" => @send(@machine.list())
    "SEND" => @send_pages(requested_pages(@heard), "SENT\n")
    "REPORT" => @report_without_listening()
    "PAUSE" => @send(@machine.final_list())
    "FINISH" => @send_pages(requested_pages(@heard), "COMMIT\n")
    else => panic("there's no answer to {@heard}")
  }

  @listen()
}

// Answers a SEND, changes some pages and reports them. Returns the server's reply.
pub fn SteadySource.run_round(edit self, writes: [Int]) -> Text {
  @answer()
  @machine.write(writes)
  @answer()
  @heard
}

pub fn SteadySource.has_ended(self) -> Bool {
  @heard.starts_with("TAKEN_OVER ") or @heard.starts_with("ABANDONED ")
}

// Carries on with no more changes, and returns how the move ended.
pub fn SteadySource.run_to_end(edit self) -> Text {
  while not @has_ended() { @answer() }
  @heard
}

// Returns none if the message isn't a PAUSE.
pub fn predicted_pause(message: Str) -> Duration? {
  Duration.from_ms(try message.trim().strip_prefix("PAUSE ")?.to_int())
}

// Other machines, of one page each. The next is always in its first round, and its pause will be
// predicted to take a quarter longer than that round has.
pub type Neighbors {
  next: SteadySource,
  answer_pauses: Bool,
  stalled: List<SteadySource> = [],
  count: Int = 1,
  paused_until: MonotonicTime = MonotonicTime.distant_past(),
}

pub fn Neighbors.new(head_start: Duration, answer_pauses: Bool = true) -> Neighbors {
  next = SteadySource(FakeSource("other", 1), 10m)
  _ = tasks.sleep(head_start)
  Neighbors { next, answer_pauses }
}

// Has the server pause one of them, unless the last one's predicted pause isn't over.
pub fn Neighbors.pause_one(edit self) {
  if Clock.monotonic() < @paused_until { return }
  @count += 1
  var source = replace(edit @next, SteadySource(FakeSource("other-{@count}", 1), 10m))
  predicted = predicted_pause(source.run_round([])) else panic("a neighbor wasn't paused")
  @paused_until = Clock.monotonic() + min(predicted, 10s)
  if @answer_pauses {
    expect source.run_to_end() == "TAKEN_OVER 1\n"
  } else {
    @stalled.push(source)
  }
}
