// Checks the pages that an earlier attempt left against the source's new list. Nothing is believed
// about them but the bytes that are read now.
import io
import sha256
import tasks
import ./bulk
import ./machine { page_size, zero_page }
import ./pages { Pages, Stamp }
import ./priority { Waiter }
import ./reasons { Reason }

const pages_in_read = 64

pub type Checked {
  pub readonly pages: Pages,

  // Which pages already take up space, whether or not they match. One of zeros may be a hole.
  pub readonly is_written: List<Bool>,

  // The file as it was before any of it was read. The check says nothing of a file that differs.
  pub readonly as_found: io.Stat,
}

// Whether the file has all of this page, with this digest.
spec fn has_digest(on_disk: [u8], number: Int, stamp: Stamp) -> Bool {
  0 <= number
    and 4_096 * number + 4_096 <= on_disk.size
    and sha256.sha256(on_disk[4_096 * number..4_096 * number + 4_096]) == stamp.digest
}

spec fn is_judged(held: [Stamp?], on_disk: [u8], list: [Stamp], count: Int) -> Bool {
  held.size == list.size and every number in 0..list.size {
    held[number]
      == if number < count and has_digest(on_disk, number, list[number]) {
        some(list[number])
      } else {
        none
      }
  }
}

pub fn check(path: Path, list: [Stamp], edit waiter: Waiter) -> Checked {
  // **Kept pages.** One is used exactly when its bytes have the listed digest, and it then has the
  // listed version.
  claim never uses files except [files.read]
  claim every on_disk: List<u8> {
    if succeeds and io.holds(path.display(), on_disk) {
      is_judged(result.pages.held, on_disk, list, list.size)
    }
  }

  claim if succeeds {
    result.pages.held.size == list.size
      and result.is_written.size == list.size
      and result.pages.listed == 0
  }

  claim if succeeds { io.File.stat returned result.as_found }
  claim before io.File.stat(_) { io.File.read_at never called }
  claim if succeeds { waiter.has_noted_waits(old waiter) }

  waiter.give_way()
  file = io.open(path)
  as_found = file.stat()
  var pages = Pages.of(bulk.filled(list.size, none, edit waiter))
  var is_written = bulk.filled(list.size, false, edit waiter)
  var buffer = List.filled(pages_in_read * page_size, u8(0))
  var first = 0
  while first < list.size {
    invariant every on_disk: List<u8> {
      if io.holds(path.display(), on_disk) { is_judged(pages.held, on_disk, list, first) }
    }

    // A crash may have cut the file short.
    whole_pages = file.read_at(first * page_size, edit buffer) / page_size
    for number in first..min(first + whole_pages, list.size) {
      invariant every on_disk: List<u8> {
        if io.holds(path.display(), on_disk) { is_judged(pages.held, on_disk, list, number) }
      }

      contents = buffer[(number - first) * page_size..][..page_size]
      is_written[number] = contents != zero_page
      if sha256.sha256(contents) == list[number].digest { _ = pages.accept(number, list[number]) }
    }

    first += pages_in_read
    waiter.give_way()
    if not tasks.yield_now() { fail Reason.canceled }
  }

  Checked { pages, is_written, as_found }
}

pub fn Checked.into_tables(take self) -> (Pages, List<Bool>) { (take @pages, take @is_written) }
