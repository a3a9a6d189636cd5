// Sets memory aside for the moves' tables. The server library only counts what outlasts a
// connection, so it doesn't see them.
import server/config
import ./machine { PageCount }
import ./reasons { Reason }

// The most that a move needs for each page. About 64 bytes hold its stamp and its activity. The
// rest is for a pause in which every page differs from the final list.
const bytes_per_page = 192
const bytes_per_move = 1 << 20  // for its connection's buffers

pub shared port Budget = Tally { add, remove, total }

pub type Tally { bytes: Int = 0 }

pub fn new() -> Tally { Tally {} }

pub fn Tally.add(edit self, bytes: Int) -> Room {
  @bytes += bytes
  Room { bytes }
}

pub fn Tally.remove(edit self, bytes: Int) { @bytes -= bytes }

pub fn Tally.total(self) -> Int { @bytes }

// The memory stays set aside until this is dropped.
pub unique type Room { bytes: Int } cleanup Budget.remove(bytes)

pub fn reserve(page_count: PageCount) -> Room {
  bytes = bytes_per_move + page_count * bytes_per_page
  if not config.has_memory_for_growth(Budget.total() + bytes) { fail Reason.no_memory }
  Budget.add(bytes)
}
