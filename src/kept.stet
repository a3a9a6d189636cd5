// Checks the pages that an earlier attempt left against the source's new list. Nothing is believed
// about them but the bytes that are read now.
import io
import sha256
import tasks
import ./machine { page_size, PageCount }
import ./pages { Pages, Stamp }
import ./priority
import ./reasons { Reason }

const pages_in_read = 64
const zeros: [u8; page_size] = [0; page_size]

pub type Checked {
  pub readonly pages: Pages,

  // Which pages already take up space, whether or not they match. One of zeros may be a hole.
  pub readonly is_written: List<Bool>,

  // The longest that the check waited for another machine's pause.
  pub readonly wait: Duration,
}

pub fn check(path: Path, list: [Stamp]) -> Checked {
  var wait = priority.wait_for_pauses()  // Making a large machine's tables holds up the core.
  file = io.open(path)
  var pages = Pages(PageCount(list.size)), is_written = List.filled(list.size, false)
  var buffer = List.filled(pages_in_read * page_size, u8(0))
  for first in 0..list.size by pages_in_read {
    // A crash may have cut the file short.
    whole_pages = file.read_at(first * page_size, edit buffer) / page_size
    for number in first..min(first + whole_pages, list.size) {
      contents = buffer[(number - first) * page_size..][..page_size]
      is_written[number] = contents != zeros
      if sha256.sha256(contents) == list[number].digest { _ = pages.accept(number, list[number]) }
    }

    wait = max(wait, priority.wait_for_pauses())
    if not tasks.yield_now() { fail Reason.canceled }
  }

  Checked { pages, is_written, wait }
}

pub fn Checked.into_tables(take self) -> (Pages, List<Bool>) { (take @pages, take @is_written) }
