// The scripts' source, which speaks the whole protocol for any Memory. It makes each page as it's
// sent, and lets the script's other tasks run meanwhile.
import net
import sha256
import tasks
import ./built_server { Client, connect }

pub const page_size = 4_096

pub type Page = [u8; page_size]
pub type Digest = [u8; 32]

pub const zero_digest: Digest = sha256.sha256([u8(0); page_size])

// What a source needs of the machine that it moves.
pub trait Memory {
  size(self) -> Int  // in pages
  version_of(self, number: Int) -> u64
  has_data(self, number: Int) -> Bool  // If not, the page is sent as ZERO.
  read_page(edit self, number: Int) -> Page
  digest_of(edit self, number: Int) -> Digest

  // Makes the writes of the time that has passed.
  catch_up(edit self, slowdown: Int)

  // How many pages have changed since the last report, and then each in turn.
  count_changes(self) -> Int
  take_change(edit self) -> Int
}

pub type Source<M> {
  pub readonly name: Text,
  pub memory: M,
  pub readonly heard: Text = "",      // the server's latest line, apart from its runs
  pub readonly runs: List<u32> = [],  // each one's first page, and then its size
  pub delay: Duration = 0s,           // how long it takes to begin each answer
  slowdown: Int = 0,
  batch: List<u8> = [],
  client: Client,
}

// Makes the request, without waiting for a reply.
pub fn request<M: Memory>(
  port: net.Port,
  verb: Str,
  name: Str,
  take memory: M,
  downtime_ms: Int,
) -> Source<M> {
  // The server is silent while it checks the kept pages.
  patience = if verb == "RESUME" { 20m } else { 2m }
  client = connect(port, "{verb} {name} {memory.size()} {downtime_ms}", patience)
  Source { name, memory, client }
}

// Returns its memory, and its connection, which is still open.
pub fn Source.into_parts(take self) -> (M, Client) { (take @memory, take @client) }

// ## Listening

pub fn Source.listen(edit self) {
  @heard = @client.read_line()
  if not @has_heard("SEND") and not @has_heard("FINISH") { return }
  @runs.clear()
  for _ in 0..@last_number() {
    line = @client.read_line()
    for word in line.words() {
      @runs.push(u32(word.to_int() else panic("{line} isn't a run")))
    }

    _ = tasks.yield_now()
  }
}

// Whether the server's latest line begins with these words.
pub fn Source.has_heard(self, words: Str) -> Bool {
  @heard.strip_prefix(words) is some(rest) and (rest.is_empty() or rest.starts_with(" "))
}

pub fn Source.last_number(self) -> Int {
  @heard.words().last()?.to_int() else panic("{@heard} doesn't end with a number")
}

pub data Unexpected { name: Text, line: Text }

pub fn Source.unexpected(self) -> Unexpected { Unexpected { name: @name, line: @heard } }

// Waits for the server's next line, which has to begin with these words.
pub fn Source.expect_line(edit self, words: Str) {
  @listen()
  if not @has_heard(words) { fail @unexpected() }
}

// The latest SEND or FINISH has to have asked for just these pages.
pub fn Source.expect_run(self, first: Int, size: Int) {
  if @runs != [u32(first), u32(size)] { panic("{@name} was asked for {@runs}") }
}

// ## Sending

// Sends these bytes at once, whether or not they follow the protocol.
pub fn Source.send(edit self, bytes: [u8]) {
  @batch.extend(bytes)
  @flush()
}

fn Source.add(edit self, bytes: [u8]) {
  @batch.extend(bytes)
  if @batch.size >= 64 << 10 { @flush() }
}

fn Source.flush(edit self) {
  @client.send(@batch)
  @batch.clear()
  _ = tasks.yield_now()
}

fn Source.add_page<M: Memory>(edit self, number: Int) {
  has_data = @memory.has_data(number)
  @add("{if has_data { "PAGE" } else { "ZERO" }} {number} {@memory.version_of(number)}\n")
  if has_data { @add(@memory.read_page(number)) }
}

// Sends the machine's first pages, whatever was asked for, and no SENT.
pub fn Source.send_first_pages<M: Memory>(edit self, count: Int) {
  for number in 0..count { @add_page(number) }
  @flush()
}

fn Source.send_runs<M: Memory>(edit self, ending: Str) {
  for run in replace(edit @runs, []).chunks(2) {
    for number in Int(run[0])..Int(run[0]) + run[1] { @add_page(number) }
  }

  @send(ending)
}

fn Source.send_list<M: Memory>(edit self, heading: Str) {
  @memory.catch_up(@slowdown)
  @add(heading)
  for number in 0..@memory.size() {
    @add(@memory.version_of(number).be_bytes())
    @add(@memory.digest_of(number))
  }

  @flush()
}

fn Source.send_report<M: Memory>(edit self) {
  @memory.catch_up(@slowdown)
  count = @memory.count_changes()
  @add("CHANGED {count}\n")
  for _ in 0..count {
    number = @memory.take_change()
    @add("{number} {@memory.version_of(number)}\n")
  }

  @flush()
}

// Answers the server's latest line, without waiting for its next.
pub fn Source.answer<M: Memory>(edit self) {
  if @heard.is_empty() or @has_heard("ACCEPTED") { return }
  _ = tasks.sleep(@delay)
  match @heard.cut(' ').0 {
    "LIST" => @send_list("LISTED\n")
    "SEND" => {
      @slowdown = @heard.words().get(2)?.to_int() else fail @unexpected()
      @send_runs("SENT\n")
    }
    "REPORT" => @send_report()
    "PAUSE" => @send_list("FINAL\n")
    "FINISH" => @send_runs("COMMIT\n")
    else => fail @unexpected()
  }
}

// Answers the server's latest line, and all that follow until one begins with these words.
pub fn Source.run_until<M: Memory>(edit self, words: Str) {
  loop {
    @answer()
    @listen()
    if @has_heard(words) { return }
  }
}
