// Checks the pages that an earlier attempt left against the source's new list. Nothing is believed
// about them but the bytes that are read now.
import io
import sha256
import tasks
import ./machine { page_size, PageCount }
import ./pages { Pages, Stamp }
import ./priority
import ./reasons { Reason }

const zeros: [u8; page_size] = [0; page_size]

pub type Checked {
  pub readonly pages: Pages,

  // Which pages already take up space, whether or not they match. One of zeros may be a hole.
  pub readonly is_written: List<Bool>,

  // The longest that the check waited for another machine's pause.
  pub readonly wait: Duration,
}

pub fn check(path: Path, list: [Stamp]) -> Checked {
  file = io.open(path)
  var pages = Pages(PageCount(list.size)), is_written = List.filled(list.size, false)
  var wait = 0s, contents = zeros
  for number, stamp in list {
    // A crash may have cut the file short.
    if file.read_at(number * page_size, edit contents) == page_size {
      is_written[number] = contents != zeros
      if sha256.sha256(contents) == stamp.digest { _ = pages.accept(number, stamp) }
    }

    wait = max(wait, priority.wait_for_pauses())
    if not tasks.yield_now() { fail Reason.canceled }
  }

  Checked { pages, is_written, wait }
}

pub fn Checked.into_tables(take self) -> (Pages, List<Bool>) { (take @pages, take @is_written) }
