// A source for the scripts that need a 64 GiB machine. It makes each page as it's sent, and lets
// the script's other tasks run meanwhile.
import io
import net
import sha256
import tasks
import ./built_server { Client, connect }

pub const largest = 1 << 24

const zero_digest: [u8; 32] = sha256.sha256([u8(0); 4_096])
const data_page: [u8; 4_096] = ['.'; 4_096]
const data_digest: [u8; 32] = sha256.sha256(data_page)

// One page in `data_gap` has data, and the rest are sent as ZERO.
pub data Machine { name: Text, page_count: Int, downtime_ms: Int, data_gap: Int? = 1 }

fn Machine.has_data(self, number: Int) -> Bool { @data_gap is some(gap) and number % gap == 0 }

pub type Source {
  machine: Machine,
  pub readonly heard: Text = "",  // the server's latest line, apart from its runs
  pub delay: Duration = 0s,       // how long it takes to begin each answer
  odd_version: Int = 0,           // Only the odd pages ever change.
  has_changed: Bool = false,
  runs: List<u32> = [],  // each one's first page, and then its size
  batch: List<u8> = [],
  client: Client,
}

// Makes the request, without waiting for a reply.
pub fn request(port: net.Port, verb: Str, machine: Machine) -> Source {
  line = "{verb} {machine.name} {machine.page_count} {machine.downtime_ms}"
  Source { machine, client: connect(port, line, patience: 20m) }
}

pub fn Source.listen(edit self) {
  @heard = @client.read_line()
  if not @heard.starts_with("SEND ") and not @heard.starts_with("FINISH ") { return }
  @runs.clear()
  for _ in 0..(@heard.words().last()?.to_int() else panic("{@heard} has no count")) {
    line = @client.read_line()
    for word in line.words() {
      @runs.push(u32(word.to_int() else panic("{line} isn't a run")))
    }

    _ = tasks.yield_now()
  }
}

pub fn Source.change_odd_pages(edit self) {
  @odd_version += 1
  @has_changed = true
}

fn Source.version_of(self, number: Int) -> Int { @odd_version * (number % 2) }

fn Source.add(edit self, bytes: [u8]) {
  @batch.extend(bytes)
  if @batch.size >= 64 << 10 { @flush() }
}

fn Source.flush(edit self) {
  @client.send(@batch)
  @batch.clear()
  _ = tasks.yield_now()
}

fn Source.add_pages(edit self, ending: Str) {
  for run in replace(edit @runs, []).chunks(2) {
    for number in Int(run[0])..Int(run[0]) + run[1] {
      has_data = @machine.has_data(number)
      @add("{if has_data { "PAGE" } else { "ZERO" }} {number} {@version_of(number)}\n")
      if has_data { @add(data_page) }
    }
  }

  @add(ending)
}

fn Source.add_list(edit self, heading: Str) {
  @add(heading)
  for number in 0..@machine.page_count {
    @add(u64(@version_of(number)).be_bytes())
    @add(if @machine.has_data(number) { data_digest } else { zero_digest })
  }
}

fn Source.add_report(edit self) {
  count = if replace(edit @has_changed, false) { @machine.page_count / 2 } else { 0 }
  @add("CHANGED {count}\n")
  for i in 0..count { @add("{2 * i + 1} {@odd_version}\n") }
}

pub data Unexpected { name: Text, line: Text }

pub fn Source.unexpected(self) -> Unexpected { Unexpected { name: @machine.name, line: @heard } }

// Answers the server's latest line, without waiting for its next.
pub fn Source.answer(edit self) {
  if @heard.is_empty() or @heard.starts_with("ACCEPTED ") { return }
  _ = tasks.sleep(@delay)
  match @heard.cut(' ').0 {
    "LIST" => @add_list("LISTED\n")
    "SEND" => @add_pages("SENT\n")
    "REPORT" => @add_report()
    "PAUSE" => @add_list("FINAL\n")
    "FINISH" => @add_pages("COMMIT\n")
    else => fail @unexpected()
  }

  @flush()
}

// Answers the server's latest line, and all that follow until one begins like this.
pub fn Source.run_until(edit self, start: Str) {
  loop {
    @answer()
    @listen()
    if @heard.starts_with(start) { return }
  }
}

// A machine is only let in if the disk and the memory have room for all of it. If they don't, this
// has the script skipped.
pub fn has_room_for_largest(port: net.Port) -> Bool {
  var source = request(port, "MOVE", Machine { name: "trial", page_count: largest, downtime_ms: 1 })
  for _ in 0..2 { source.listen() }
  if source.heard.starts_with("SEND ") {
    source.client.send("HELLO\n")
    source.listen()
    return true
  }

  skip_file = Env.get("SKIP_FILE") else fail source.unexpected()
  if source.heard.words().get(2) is not some("disk" | "no_memory") { fail source.unexpected() }
  io.save("{skip_file}", "a 64 GiB machine gets {source.heard}")
  false
}
