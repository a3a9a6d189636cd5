// A source for the scenes, written from README.md's description of the protocol. Each
// exchange takes 100 ms of simulated time.
import sha256
import server/scenarios { close, write_bytes }

pub const token = "0123456789abcdef0123456789abcdef"

// Sends bytes on the named connection, which stays open, and returns the reply.
pub fn send(connection: Str, bytes: [u8]) -> Text {
  write_bytes(connection, bytes, 30s).bytes().utf8_lossy()
}

// Opens the named connection, and makes its request.
pub fn open(connection: Str, request: Str) -> Text { send(connection, "AUTH {token}\n{request}\n") }

// Makes one request on a connection of its own.
pub fn ask(request: Str) -> Text {
  reply = open("asker", request)
  close("asker")
  reply
}

pub fn page_message(number: Int, version: Int) -> List<u8> {
  concat(["PAGE {number} {version}\n", contents(number, version)])
}

fn contents(number: Int, version: Int) -> List<u8> {
  "page {number} at version {version}".pad_end(4_096, '.').into_bytes()
}

// Returns the pages that a SEND or a FINISH asks for.
pub fn requested_pages(reply: Str) -> List<Int> {
  reply.lines().flat_map(line => match line.words().filter_map(word => word.to_int()) {
    [first, size] if line.bytes[0].is_digit() => List.filled_by(size, i => first + i)
    else => []
  })
}

// Its connection has the same name as its machine.
pub type FakeSource {
  pub readonly name: Text,
  pub readonly versions: List<Int>,
  changed: Set<Int> = Set(),
  counted_from: List<Int>,      // each page's version when the source last restarted
  cleared: Set<Int> = Set(),    // the pages that are all zeros
  pub sends_zero: Bool = true,  // whether it sends those as ZERO
}

pub fn FakeSource.new(name: Str, page_count: Size) -> FakeSource {
  versions = List.filled(page_count, 0)
  FakeSource { name, versions, counted_from: versions }
}

pub fn FakeSource.send(self, bytes: [u8]) -> Text { send(@name, bytes) }

// The source restarts, and calls what each page now holds its version 0.
pub fn FakeSource.restart(edit self) {
  @counted_from = @versions
  @changed.clear()
}

fn FakeSource.version_of(self, number: Int) -> Int { @versions[number] - @counted_from[number] }

pub fn FakeSource.request(self, downtime: Duration, verb: Str) -> Text {
  "{verb} {@name} {@versions.size} {downtime.ms()}"
}

pub fn FakeSource.begin(self, downtime: Duration, verb: Str = "MOVE") -> Text {
  open(@name, @request(downtime, verb))
}

// The running machine writes to these pages.
pub fn FakeSource.write(edit self, numbers: [Int]) {
  for number in numbers {
    @versions[number] += 1
    _ = @changed.add(number)
    _ = @cleared.swap_remove(number)
  }
}

// The running machine fills these pages with zeros.
pub fn FakeSource.clear(edit self, numbers: [Int]) {
  @write(numbers)
  @cleared.extend(numbers)
}

// A machine whose pages all have version 1, and none of which has changed.
pub fn with_zeros(name: Str, page_count: Size, zeros: [Int]) -> FakeSource {
  FakeSource {
    name,
    versions: List.filled(page_count, 1),
    counted_from: List.filled(page_count, 0),
    cleared: Set.of(zeros),
  }
}

fn FakeSource.contents_of(self, number: Int) -> List<u8> {
  if @cleared.has(number) { List.filled(4_096, 0) } else { contents(number, @versions[number]) }
}

pub fn FakeSource.pages(self, numbers: [Int]) -> List<u8> {
  numbers.flat_map(number => {
    if @sends_zero and @cleared.has(number) {
      concat(["ZERO {number} {@version_of(number)}\n"])
    } else {
      concat(["PAGE {number} {@version_of(number)}\n", @contents_of(number)])
    }
  })
}

pub fn FakeSource.take_changes(edit self) -> Text {
  changed = replace(edit @changed, Set())
  lines = changed.map(number => "{number} {@version_of(number)}\n")
  "CHANGED {lines.size}\n{lines.join("")}"
}

pub fn FakeSource.report(edit self) -> Text {
  changes = @take_changes()
  @send(changes)
}

// Answers a SEND, changes some pages and reports them. Returns the server's last reply.
pub fn FakeSource.run_round(edit self, request: Str, writes: [Int]) -> Text {
  reply = @send(concat([@pages(requested_pages(request)), "SENT\n"]))
  if reply != "REPORT\n" { return reply }
  @write(writes)
  @report()
}

pub fn FakeSource.final_list(self) -> List<u8> { @list_after("FINAL\n") }

// Answers a LIST.
pub fn FakeSource.list(self) -> List<u8> { @list_after("LISTED\n") }

fn FakeSource.list_after(self, line: Str) -> List<u8> {
  var message = copy line.bytes
  for number in 0..@versions.size {
    message.put_be64(u64(@version_of(number)))
    message.extend(sha256.sha256(@contents_of(number)))
  }

  message
}

// Answers a FINISH.
pub fn FakeSource.commit(self, request: Str) -> Text {
  @send(concat([@pages(requested_pages(request)), "COMMIT\n"]))
}

// Answers a PAUSE, and all that follows. Returns the server's last reply.
pub fn FakeSource.finish(self) -> Text {
  reply = @send(@final_list())
  if reply.starts_with("FINISH ") { @commit(reply) } else { reply }
}

pub fn FakeSource.memory(self) -> List<u8> {
  List.filled_by(@versions.size, number => @contents_of(number)).join([])
}
