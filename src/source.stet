// Reads what a source sends during a move, and sends it the lists of pages to copy.
import tasks
import server/listener { Connection }
import ./backlog { Backlog, is_increasing }
import ./bulk { aside, list_aside }
import ./checklist { Checklist }
import ./forecast { PageTally }
import ./image { Image }
import ./machine { list_entry_size, page_size, PageCount }
import ./pages { Stamp }
import ./priority { Waiter }
import ./protocol { Body, max_line_size, Message }
import ./reasons { Reason }

const max_send_size = 64 << 10

// How long a source has for each step of a round: the next page that it owes, SENT, CHANGED, or a
// part of its report. A limit on silence wouldn't do, since any byte starts that again.
const step_limit = 60s
const report_lines_in_step = 256

// Fails with `reason` if `work` fails because its time ran out.
pub inline fn within_limit<R, E>(
  limit: Duration,
  reason: Reason,
  work: fn() -> R fails E | Reason,
) -> R {
  deadline = Clock.monotonic() + limit
  tasks.limit_waits(limit, work) catch e {
    if Clock.monotonic() >= deadline { fail reason }
    fail e
  }
}

// How long a source has left for what it owes. Only reading uses it up, so that a slow disk or a
// wait isn't blamed on the source.
type Allowance { time_left: Duration }

fn Allowance.for_step() -> Allowance { Allowance { time_left: step_limit } }

fn Allowance.for_lines(count: PageTally) -> Allowance {
  Allowance { time_left: step_limit * (1 + count / report_lines_in_step) }
}

inline fn Allowance.spend_on<R: Owned, E>(edit self, reading: fn() -> R fails E | Reason) -> R {
  began = Clock.monotonic()
  answer = within_limit(@time_left, :silent, reading)
  @time_left -= Clock.monotonic() - began
  answer
}

// Sends `heading` with the number of runs, and then each run's first page and length.
pub fn ask_for_pages(edit connection: Connection, heading: Str, numbers: [Int]) {
  runs = list_aside(numbers.size, () => protocol.runs_of(numbers))
  var text = "{heading} {runs.size}\n"
  for run in runs {
    text.add("{run.first} {run.size}\n")
    if text.size >= max_send_size {
      connection.send(text)
      text.clear()
    }
  }

  connection.send(text)
}

// Whether the source has sent something that it hasn't been asked for yet.
pub fn has_sent_ahead(edit connection: Connection) -> Bool {
  connection.wait_for_input_or(tasks.Notify.new(), 1ms, () => false) is :input
}

// How the first copy of each wanted page came.
pub data Received {
  bytes: Size,     // what they took on the link
  has_zero: Bool,  // whether any was a ZERO
}

// Stores the pages that arrive until SENT, which have to include all that are `wanted`.
pub fn receive_pages(
  edit connection: Connection,
  edit image: Image,
  wanted: [Int],
  gives_way: Bool,
  edit waiter: Waiter,
) -> Received {
  claim if succeeds { Image.put never failed and Image.sync never failed }
  claim before Image.put(_, number, version, contents) { was_announced(number, version, contents) }

  // **Whole rounds.** No other page can make up for one that was asked for.
  claim if succeeds {
    every number in wanted { has_arrived(number) }
  }

  // **Measuring.** It never counts more bytes than were really read, or than one PAGE for each page
  // that was asked for.
  claim if succeeds {
    result.bytes <= connection.consumed.size - old connection.consumed.size
      and result.bytes <= 4_096 * wanted.size
  }

  // A round with no ZERO counts for all of its pages, and only one that counts for less has a ZERO.
  claim if succeeds and is_increasing(wanted) and has_had_no_zero() {
    result.bytes == 4_096 * wanted.size
  }

  claim if succeeds and is_increasing(wanted) {
    result.has_zero == (result.bytes < 4_096 * wanted.size)
  }

  // **No endless rounds.**
  claim if succeeds {
    Image.put.calls.size <= wanted.size + (old image).pages.held.size + 100
  }

  // **Waiting.** It gives way after every page or after none, and says whether it had to wait.
  claim if succeeds { waiter.has_noted_waits(old waiter) }
  claim if not gives_way { Waiter.give_way never called }
  claim if succeeds and gives_way { Waiter.give_way.calls.size == Image.put.calls.size }

  page_count = image.pages.held.size

  // It has only a byte for each page, so it's quick to copy.
  var checklist = aside(page_count, () => Checklist(page_count, wanted))
  var allowance = Allowance.for_step(), bytes = 0, has_zero = false
  loop {
    invariant waiter.has_noted_waits(old waiter)
    invariant bytes <= connection.consumed.size - old connection.consumed.size
    invariant bytes <= 4_096 * (wanted.size - checklist.owed)
    invariant if is_increasing(wanted) and has_had_no_zero() {
      bytes == 4_096 * (wanted.size - checklist.owed)
    }

    invariant if is_increasing(wanted) {
      has_zero == (bytes < 4_096 * (wanted.size - checklist.owed))
    }

    invariant if gives_way { Waiter.give_way.calls.size == Image.put.calls.size }
    invariant Image.put.calls.size <= wanted.size - checklist.owed + checklist.extras
    invariant every number in wanted {
      checklist.is_owed.get(number) == true or has_arrived(number)
    }

    connection.mark_idle()  // A shutdown doesn't wait for a round.
    message = allowance.spend_on(() => read_with_contents(edit connection, page_count))
    match message {
      some(:page(number, version, body)) => {
        if checklist.tick(number) {
          allowance = Allowance.for_step()
          bytes += body.size_on_link()
          if body is :zeros(_) { has_zero = true }
        }

        store_page(edit connection, edit image, number, version, body)
      }
      some(:sent) => break
      else => fail Reason.protocol("Expected PAGE or SENT.")
    }

    if gives_way { waiter.give_way() }
  }

  if checklist.owed > 0 {
    fail Reason.protocol("Expected {wanted.size} pages, and got {wanted.size - checklist.owed}.")
  }

  Received { bytes, has_zero }
}

spec fn has_had_no_zero() -> Bool {
  every Image.put(_, _, _, contents) returned _ { contents is not none }
}

pub spec fn has_arrived(number: Int) -> Bool {
  any Image.put(_, offered, _, _) returned _ { offered == number }
}

// **Versions.** A page is stored under the number and the version that it came with, and has no
// contents exactly if it came as a ZERO.
spec fn was_announced(number: Int, version: u64, contents: [u8]?) -> Bool {
  last protocol.parse_message returned some(:page(sent, sent_version, body))
    and (contents is none) == (body is :zeros(_))
    and number == sent
    and version == sent_version
}

// Reads a message. If it's a PAGE, this also waits until its contents are in the buffer.
fn read_with_contents(edit connection: Connection, page_count: Size) -> Message? {
  message = read_message(edit connection)
  if message is some(:page(number, _, body)) {
    if number >= page_count { fail Reason.protocol("There is no page {number}.") }
    while body is :follows and connection.buffered_size() < page_size { connection.fill_buffer() }
  }

  message
}

fn store_page(
  edit connection: Connection,
  edit image: Image,
  number: Size,
  version: u64,
  body: Body,
) {
  // A PAGE's contents are the next bytes on the connection, and none of them is read again as a
  // message.
  claim if succeeds and body is :follows {
    any Image.put(_, _, _, given) returned _ {
      given is some(contents)
        and contents.size == 4_096
        and connection.consumed == old connection.consumed + contents
    }
  }

  claim if body is :zeros(_) { connection.consumed == old connection.consumed }

  if body is :zeros(_) { return image.put(number, version, none) }
  image.put(number, version, connection.buffered()[..page_size])
  connection.skip(page_size)
}

// Asks which pages have changed, and returns how many the source is about to list.
pub fn ask_for_report(edit connection: Connection, page_count: PageCount) -> PageTally {
  connection.send("REPORT\n")
  connection.mark_idle()
  some(:changed(count)) = within_limit(step_limit, :silent, () => read_message(edit connection))
    else fail Reason.protocol("Expected CHANGED.")
  if count > page_count {
    fail Reason.protocol("The machine doesn't have {count} pages.")
  }

  count
}

pub fn receive_report(
  edit connection: Connection,
  edit backlog: Backlog,
  count: PageTally,
  page_count: PageCount,
  gives_way: Bool,
  edit waiter: Waiter,
) {
  // Every line of the report is read, and noted.
  claim if succeeds {
    protocol.parse_change.calls.size == count and has_every_change(backlog)
  }

  claim if succeeds { backlog.remembers(old backlog) }

  claim if succeeds { waiter.has_noted_waits(old waiter) }
  claim if not gives_way { Waiter.give_way never called }

  backlog.begin_report()
  var allowance = Allowance.for_lines(count)
  for first in 0..count by report_lines_in_step {
    // A long report could take the link and the core from a paused machine.
    if gives_way and first > 0 { waiter.give_way() }
    lines = min(count - first, report_lines_in_step)
    allowance.spend_on(() => read_changes(edit connection, edit backlog, lines, page_count))
  }
}

pub spec fn has_every_change(backlog: Backlog) -> Bool {
  every protocol.parse_change(_) returned change {
    change is some((number, version)) and backlog.reported(number) >= version
  }
}

fn read_changes(
  edit connection: Connection,
  edit backlog: Backlog,
  count: PageTally,
  page_count: PageCount,
) {
  claim if succeeds {
    protocol.parse_change.calls.size == count and has_every_change(backlog)
  }

  claim if succeeds { backlog.remembers(old backlog) }

  for lines in 0..count {
    invariant protocol.parse_change.calls.size == lines and has_every_change(backlog)

    (number, version) = protocol.parse_change(connection.read_line(max_line_size))
      else fail Reason.protocol("Expected a page's number and version.")

    if number >= page_count { fail Reason.protocol("There is no page {number}.") }
    backlog.note_change(number, version)
  }
}

// Asks for every page's version and digest, and returns when the source is about to list them.
pub fn ask_for_list(edit connection: Connection) {
  claim if succeeds {
    any read_message(then) returned some(:listed) { then.consumed.size == connection.consumed.size }
  }

  connection.send("LIST\n")
  connection.mark_idle()
  some(:listed) = within_limit(step_limit, :silent, () => read_message(edit connection))
    else fail Reason.protocol("Expected LISTED.")
}

// The whole list is read before any page is checked, so that the source isn't kept waiting with
// half of it sent.
pub fn receive_list(
  edit connection: Connection,
  page_count: PageCount,
  edit waiter: Waiter,
) -> List<Stamp> {
  // It's exactly the bytes that come next, with an entry for every page.
  claim if succeeds {
    result.size == page_count
      and protocol.is_list(connection.consumed, old connection.consumed.size, result)
  }

  claim if succeeds { waiter.has_noted_waits(old waiter) }

  var list = List<Stamp>(), allowance = Allowance.for_lines(page_count)
  list.reserve(page_count)
  for number in 0..page_count {
    // What has been read is exactly the entries so far.
    invariant list.size == number
      and protocol.is_list(connection.consumed, old connection.consumed.size, list)

    while not has_entry(connection) {
      waiter.give_way()  // The list could take the link from a paused machine.
      allowance.spend_on(() => connection.fill_buffer())
    }

    list.push(take_entry(edit connection))
  }

  connection.mark_idle()  // A shutdown doesn't wait for the check.
  list
}

// Whether `list` has an entry for every page, and is all that was read from a LISTED to its end.
pub spec fn is_sent_list(list: [Stamp], page_count: Int) -> Bool {
  list.size == page_count and any read_message(then) returned some(:listed) {
    any receive_list(connection, _, _) returned received {
      received == list and protocol.is_list(connection.consumed, then.consumed.size, list)
    }
  }
}

pub fn receive_final_list(edit connection: Connection, edit image: Image) {
  proved require image.pages.listed == 0

  // **The final list.** It's exactly the bytes that followed FINAL, with an entry for every page.
  claim if succeeds { is_sent_final_list(connection, image.pages.final_list) }
  claim if succeeds { image.pages.listed == image.pages.held.size }

  if read_message(edit connection) is not some(:final) { fail Reason.protocol("Expected FINAL.") }
  spec start = connection.consumed.size
  for number in 0..image.pages.held.size {
    invariant image.pages.listed == number

    // What has been read since FINAL is exactly the entries so far.
    invariant protocol.is_list(connection.consumed, start, image.pages.final_list)

    while not has_entry(connection) { connection.fill_buffer() }
    image.add_final_entry(take_entry(edit connection))
  }
}

// Whether a list's next entry is in the buffer.
inline fn has_entry(connection: Connection) -> Bool {
  connection.buffered_size() >= list_entry_size
}

inline fn take_entry(edit connection: Connection) -> Stamp {
  stamp = protocol.parse_list_entry(connection.buffered()[..list_entry_size])
  connection.skip(list_entry_size)
  stamp
}

// Whether `list` is all that has been read from the connection since a FINAL.
pub spec fn is_sent_final_list(connection: Connection, list: [Stamp]) -> Bool {
  any read_message(then) returned some(:final) {
    protocol.is_list(connection.consumed, then.consumed.size, list)
  }
}

pub spec fn has_committed() -> Bool {
  last Connection.read_line returned line and protocol.is_commit(line)
}

// Stores the pages that arrive until COMMIT, which is the source's promise to stay paused.
pub fn receive_last_pages(edit connection: Connection, edit image: Image) {
  claim if succeeds { Image.put never failed and Image.sync never failed }
  claim before Image.put(_, number, version, contents) { was_announced(number, version, contents) }
  claim if succeeds {
    has_committed() and image.pages.final_list == old image.pages.final_list
  }

  loop {
    match read_with_contents(edit connection, image.pages.held.size) {
      some(:page(number, version, body)) =>
        store_page(edit connection, edit image, number, version, body)
      some(:commit) => return
      else => fail Reason.protocol("Expected PAGE or COMMIT.")
    }
  }
}

fn read_message(edit connection: Connection) -> Message? {
  protocol.parse_message(connection.read_line(max_line_size))
}
