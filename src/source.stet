// Reads what a source sends during a move, and sends it the lists of pages to copy.
import tasks
import server/listener { Connection }
import ./backlog { Backlog }
import ./checklist { Checklist }
import ./forecast { PageTally }
import ./image { Image }
import ./machine { final_entry_size, page_size, PageCount }
import ./priority
import ./protocol { max_line_size, Message }
import ./reasons { Reason }

const max_send_size = 64 << 10

// Sends `heading` with the number of runs, and then each run's first page and length.
pub fn ask_for_pages(edit connection: Connection, heading: Str, numbers: [Int]) {
  runs = protocol.runs_of(numbers)
  var text = "{heading} {runs.size}\n"
  for run in runs {
    text.add("{run.first} {run.size}\n")
    if text.size >= max_send_size {
      connection.send(text)
      text.clear()
    }
  }

  connection.send(text)
}

// Whether the source has sent something that it hasn't been asked for yet.
pub fn has_sent_ahead(edit connection: Connection) -> Bool {
  connection.wait_for_input_or(tasks.Notify.new(), 1ms, () => false) is :input
}

// Stores the pages that arrive until SENT, which have to include all that are `wanted`. Returns
// whether it waited for another machine's pause.
pub fn receive_pages(
  edit connection: Connection,
  edit image: Image,
  wanted: [Int],
  gives_way: Bool,
) -> Bool {
  claim if succeeds { Image.put never failed and Image.sync never failed }

  // **Whole rounds.** No other page can make up for one that was asked for.
  claim if succeeds {
    every number in wanted { has_arrived(number) }
  }

  var checklist = Checklist(image.pages.held.size, wanted), has_waited = false
  loop {
    invariant every number in wanted {
      checklist.is_owed.get(number) == true or has_arrived(number)
    }

    connection.mark_idle()  // A shutdown doesn't wait for a round.
    match read_message(edit connection) {
      some(:page(number, version)) => {
        receive_page(edit connection, edit image, number, version)
        _ = checklist.tick(number)
      }
      some(:sent) => break
      else => fail Reason.protocol("Expected PAGE or SENT.")
    }

    if gives_way and priority.wait_for_pauses() > 0s { has_waited = true }
  }

  if checklist.owed > 0 {
    fail Reason.protocol("Expected {wanted.size} pages, and got {wanted.size - checklist.owed}.")
  }

  has_waited
}

pub spec fn has_arrived(number: Int) -> Bool {
  any Image.put(_, offered, _, _) returned _ { offered == number }
}

fn receive_page(edit connection: Connection, edit image: Image, number: Size, version: u64) {
  if number >= image.pages.held.size { fail Reason.protocol("There is no page {number}.") }
  while connection.buffered_size() < page_size { connection.fill_buffer() }
  image.put(number, version, connection.buffered()[..page_size])
  connection.skip(page_size)
}

// Asks which pages have changed, and returns how many the source is about to list.
pub fn ask_for_report(edit connection: Connection, page_count: PageCount) -> PageTally {
  connection.send("REPORT\n")
  connection.mark_idle()
  some(:changed(count)) =
    read_message(edit connection) else fail Reason.protocol("Expected CHANGED.")
  if count > page_count {
    fail Reason.protocol("The machine doesn't have {count} pages.")
  }

  count
}

pub fn receive_report(
  edit connection: Connection,
  edit backlog: Backlog,
  count: PageTally,
  page_count: PageCount,
) {
  backlog.begin_report()
  for _ in 0..count {
    (number, version) = protocol.parse_change(connection.read_line(max_line_size))
      else fail Reason.protocol("Expected a page's number and version.")

    if number >= page_count { fail Reason.protocol("There is no page {number}.") }
    backlog.note_change(number, version)
  }
}

pub fn receive_final_list(edit connection: Connection, edit image: Image) {
  if read_message(edit connection) is not some(:final) { fail Reason.protocol("Expected FINAL.") }
  for _ in 0..image.pages.held.size {
    while connection.buffered_size() < final_entry_size { connection.fill_buffer() }
    image.add_final_entry(protocol.parse_final_entry(connection.buffered()[..final_entry_size]))
    connection.skip(final_entry_size)
  }
}

// Stores the pages that arrive until COMMIT, which is the source's promise to stay paused.
pub fn receive_last_pages(edit connection: Connection, edit image: Image) {
  claim if succeeds { Image.put never failed and Image.sync never failed }

  loop {
    match read_message(edit connection) {
      some(:page(number, version)) => receive_page(edit connection, edit image, number, version)
      some(:commit) => return
      else => fail Reason.protocol("Expected PAGE or COMMIT.")
    }
  }
}

fn read_message(edit connection: Connection) -> Message? {
  protocol.parse_message(connection.read_line(max_line_size))
}
