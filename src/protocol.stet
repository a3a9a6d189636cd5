// The protocol's messages, which README.md describes.
import ./machine { Downtime, list_entry_size, Machine, Name, page_size, PageCount }
import ./pages { Stamp }
import ./records { MoveId, Outcome }

pub const max_line_size = 256

// Returns the token from a connection's first line.
pub fn parse_auth(line: [u8]) -> Str? { (try line.utf8()).strip_prefix("AUTH ") }

// What a client may send outside a move.
pub type Request = move(Machine) | resume(Machine) | status(Name) | settle(MoveId) | discard(Name)

pub fn parse_request(line: [u8]) -> Request? {
  match (try line.utf8()).words().list() {
    ["MOVE", name, pages, downtime_ms] => :move(try parse_machine(name, pages, downtime_ms))
    ["RESUME", name, pages, downtime_ms] => :resume(try parse_machine(name, pages, downtime_ms))
    ["STATUS", name] => :status(try Name.of(name))
    ["SETTLE", name, attempt] =>
      :settle(MoveId { name: try Name.of(name), attempt: try attempt.parse_digits(10) })
    ["DISCARD", name] => :discard(try Name.of(name))
    else => none
  }
}

fn parse_machine(name: Str, pages: Str, downtime_ms: Str) -> Machine? {
  Machine {
    name: try Name.of(name),
    page_count: try PageCount.of(try pages.parse_digits(10)),
    downtime: try Downtime.of(Duration.from_ms(try downtime_ms.parse_digits(10))),
  }
}

// A PAGE's contents follow its line, and a ZERO is only a line. Its size includes the newline.
pub type Body = follows | zeros(line_size: Size)

// How many bytes a copy of a page counts for, when the link's speed is measured.
pub fn Body.size_on_link(self) -> Size {
  match self {
    :follows => page_size
    :zeros(line_size) => line_size
  }
}

// What a source may send during a move. A list follows its line.
pub type Message =
  | listed
  | page(number: Size, version: u64, body: Body)
  | sent
  | changed(count: Size)
  | final
  | commit

pub spec fn is_commit(line: [u8]) -> Bool { line.word_list() == ["COMMIT".bytes] }

pub fn parse_message(line: [u8]) -> Message? {
  claim if result is some(:commit) { is_commit(line) }
  claim if result is some(:page(_, _, body)) {
    match body {
      :follows => line.word_list()[0] == "PAGE".bytes
      :zeros(line_size) => line.word_list()[0] == "ZERO".bytes and line_size == line.size + 1
    }
  }

  match (try line.utf8()).words().list() {
    ["LISTED"] => :listed
    ["PAGE", number, version] => :page(try parse_size(number), try version.to_u64(), :follows)
    ["ZERO", number, version] =>
      :page(try parse_size(number), try version.to_u64(), :zeros(line.size + 1))
    ["SENT"] => :sent
    ["CHANGED", count] => :changed(try parse_size(count))
    ["FINAL"] => :final
    ["COMMIT"] => :commit
    else => none
  }
}

// Reads a line of a report, which has a page's number and its version.
pub fn parse_change(line: [u8]) -> (Size, u64)? {
  (number, version) = line.cut(' ')
  (try parse_size(number), try (try version).to_u64())
}

// Both the final list and the one that follows LISTED have an entry for each page, which is a
// version and then a digest.
pub spec fn is_entry_for(bytes: [u8], stamp: Stamp) -> Bool {
  bytes.size == 40 and big_endian(bytes[..8]) == stamp.version and bytes[8..] == stamp.digest
}

// Whether the bytes from `start` on are exactly these entries.
pub spec fn is_list(bytes: [u8], start: Int, list: [Stamp]) -> Bool {
  start >= 0 and bytes.size == start + 40 * list.size and every n in 0..list.size {
    is_entry_for(bytes[start + 40 * n..start + 40 * n + 40], list[n])
  }
}

pub fn parse_list_entry(entry: [u8]) -> Stamp {
  require entry.size == list_entry_size
  claim is_entry_for(entry, result)

  var digest: [u8; 32] = [0; 32]
  digest.copy_from(entry[8..])
  Stamp { version: entry.load_be64(0), digest }
}

fn parse_size(digits: [u8]) -> Size? { Size.of(try digits.parse_digits(10)) }

// Pages with consecutive numbers.
pub data Run { first: Int, size: Int }

pub fn runs_of(numbers: [Int]) -> List<Run> {
  var runs = List<Run>()
  for number in numbers {
    if runs.last() is some(run) and run.first + run.size == number {
      runs[runs.size - 1].size += 1
    } else {
      runs.push(Run { first: number, size: 1 })
    }
  }

  runs
}

pub fn outcome_line(attempt: Int, outcome: Outcome) -> Text {
  match outcome {
    :moving => "MOVING {attempt}\n"
    :taken_over => "TAKEN_OVER {attempt}\n"
    :abandoned(explanation) => "ABANDONED {attempt} {explanation}\n"
  }
}
