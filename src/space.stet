// Promises disk space to the moves' images. An image only takes up space as its pages are written,
// so the disk's free space alone doesn't show what's left for another.
import io
import ./forecast { PageTally }
import ./machine { page_size, PageCount }
import ./records { MoveId }

pub shared port Promises = Ledger { promise, note_write, release }

// How many pages each move under way has yet to write for the first time.
pub type Ledger { unwritten: Map<MoveId, PageTally> = Map() }

pub fn new() -> Ledger { Ledger {} }

// The space stays promised until it's written, or this is dropped.
pub unique type Share { pub readonly id: MoveId, pub readonly page_count: PageCount }
  cleanup Promises.release(id)

// Returns whether the move fits. `free_bytes` is none if the disk doesn't say.
pub fn Ledger.promise(edit self, id: MoveId, page_count: PageCount, free_bytes: Int?) -> Bool {
  // **Disk space.** A move is let in exactly when it fits beside what the others have yet to write.
  claim result
    != (free_bytes is some(free) and free < 4_096 * ((old @unwritten).values().sum() + page_count))

  claim if result { @unwritten.get(id) == page_count } else { @unwritten == old @unwritten }
  claim every other: MoveId {
    other == id or @unwritten.get(other) == (old @unwritten).get(other)
  }

  // The harm to avoid is promising more than there is.
  claim if result and free_bytes is some(free) { 4_096 * @unwritten.values().sum() <= free }

  needed = (@unwritten.values().sum() + page_count) * page_size
  if free_bytes is some(free) and free < needed { return false }
  @unwritten[id] = page_count
  true
}

pub fn Ledger.note_write(edit self, id: MoveId) {
  if edit @unwritten.get(id) is some(pages) { pages -= 1 }
}

pub fn Ledger.release(edit self, id: MoveId) { _ = @unwritten.swap_remove(id) }

pub fn reserve(folder: Path, id: MoveId, page_count: PageCount) -> Share {
  claim if succeeds {
    any Promises.promise(promised, pages, free_bytes) returned true {
      promised == id
        and pages == page_count
        and any Disk.free_space(_) returned answer {
          if answer is :ok(free) { free_bytes == free }
        }
    }
  }

  opened = io.Folder.open_to_read(folder)

  // Nothing may wait between these two, or another move could write meanwhile.
  free_bytes = if Disk.free_space(opened.handle) is :ok(free) { some(free) } else { none }
  if not Promises.promise(id, page_count, free_bytes) { fail io.error(folder, :full) }
  Share { id, page_count }
}

// Call this just before one of the image's pages is written for the first time.
pub fn Share.use_page(self) { Promises.note_write(@id) }
