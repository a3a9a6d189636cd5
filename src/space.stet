// Promises disk space to the moves' images. An image only takes up space as its pages are written,
// so the disk's free space alone doesn't show what's left for another.
import io
import ./forecast { PageTally }
import ./machine { page_size, PageCount }
import ./records { MoveId }

pub shared port Promises = Ledger { promise, note_write, release }

// How many pages each promise has yet to write for the first time. Promises go by a number and not
// by a MoveId, since passing text to the port needs spare memory that a large move may not have.
pub type Ledger { unwritten: Map<Int, PageTally> = Map(), next_number: Int = 0 }
  claim every number, _ in @unwritten { number < @next_number }

pub fn new() -> Ledger { Ledger {} }

// The space stays promised until it's written, or this is dropped.
pub unique type Share { pub readonly id: MoveId, pub readonly page_count: PageCount, number: Int }
  cleanup Promises.release(number)

// Returns the promise's number, if the move fits. `free_bytes` is none if the disk doesn't say.
pub fn Ledger.promise(edit self, page_count: PageTally, free_bytes: Int?) -> Int? {
  spec promised = (old @unwritten).values().sum()

  // **Disk space.** A move is let in exactly when it fits beside what the others have yet to write.
  claim (result is none) == (free_bytes is some(free) and free < 4_096 * (promised + page_count))
  claim if result is some(number) {
    @unwritten.get(number) == page_count and @unwritten.values().sum() == promised + page_count
  } else {
    @unwritten == old @unwritten
  }

  // The harm to avoid is promising more than there is.
  claim if result is not none and free_bytes is some(free) {
    4_096 * @unwritten.values().sum() <= free
  }

  needed = (@unwritten.values().sum() + page_count) * page_size
  if free_bytes is some(free) and free < needed { return none }
  number = @next_number
  @next_number += 1
  @unwritten[number] = page_count
  number
}

pub fn Ledger.note_write(edit self, number: Int) {
  if edit @unwritten.get(number) is some(pages) { pages -= 1 }
}

pub fn Ledger.release(edit self, number: Int) { _ = @unwritten.swap_remove(number) }

// `written` is how many of the pages already take up space.
pub fn reserve(folder: Path, id: MoveId, page_count: PageCount, written: Size = 0) -> Share {
  require written <= page_count
  claim if succeeds { result.id == id and result.page_count == page_count }
  claim if succeeds {
    any Promises.promise(pages, free_bytes) returned some(number) {
      number == result.number
        and pages == page_count - written
        and any Disk.free_space(_) returned answer {
          if answer is :ok(free) { free_bytes == free }
        }
    }
  }

  opened = io.Folder.open_to_read(folder)

  // Nothing may wait between these two, or another move could write meanwhile.
  free_bytes = if Disk.free_space(opened.handle) is :ok(free) { some(free) } else { none }
  number = Promises.promise(page_count - written, free_bytes) else fail io.error(folder, :full)
  Share { id, page_count, number }
}

// Call this just before one of the image's pages is written for the first time.
pub fn Share.use_page(self) { Promises.note_write(@number) }
