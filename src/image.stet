// A machine's memory on disk. Page n is at byte n * 4096 of the file NAME.ATTEMPT.img,
// which becomes NAME.ATTEMPT.kept if the attempt is abandoned and keeps its pages.
import io
import sha256
import tasks
import ./bulk { list_aside }
import ./kept { Checked }
import ./machine { Name, page_size, PageCount, zero_page }
import ./pages { all_match, Mismatch, Pages, Stamp, zero_digest }
import ./priority { Waiter }
import ./records { MoveId }
import ./space { Share }

// Syncing this often (32 MiB) keeps the measured speed to what the disk can really sustain.
const max_unsynced_pages = 8_192

// After an io.Error the file may not hold what `pages` says, so the move has to be abandoned.
pub type Image {
  pub readonly id: MoveId,
  path: Path,
  file: io.File,

  // Which file it is, its size and when it was changed, as the server last left it. If any of those
  // differs, another program has cut it short, replaced it or written to it.
  as_left: io.Stat,

  share: Share,
  pub readonly pages: Pages,
  is_written: List<Bool>,  // which pages take up space, and so aren't part of the share
  is_inherited: Bool = false,
  has_stored_page: Bool = false,
  unsynced_pages: Int = 0,
  has_failed_write: Bool = false,
}

// Whether this is the same image, with at most its pages changed.
pub spec fn Image.is_later(self, earlier: Image) -> Bool {
  @id == earlier.id
    and @pages.held.size == earlier.pages.held.size
    and @pages.listed == earlier.pages.listed
}

pub type Extension = img | kept

// Names one of an attempt's files.
pub data ImageFile { id: MoveId, extension: Extension = :img }

pub fn ImageFile.path_in(self, folder: Path) -> Path {
  "{folder}/{@id.name}.{@id.attempt}.{@extension.name}"
}

// Returns none for a file that isn't an image.
pub fn parse_file_name(file_name: Str) -> ImageFile? {
  [name, attempt, extension] = file_name.split('.').list() else return none
  ImageFile {
    id: MoveId { name: try Name.of(name), attempt: try attempt.parse_digits(10) },
    extension: try Extension.from_name(extension),
  }
}

pub fn create(folder: Path, take share: Share, edit waiter: Waiter) -> Image {
  pages = Pages.of(bulk.filled(share.page_count, none, edit waiter))
  is_written = bulk.filled(share.page_count, false, edit waiter)
  path = ImageFile { id: share.id }.path_in(folder)
  file = io.open_to_write(path)
  if file.size() > 0 { fail file.error(:changed) }
  as_left = grow(file, share.page_count)
  Image { id: share.id, path, file, as_left, pages, is_written, share }
}

// Makes an image of an earlier attempt's file, with the pages that passed the check.
pub fn inherit(folder: Path, take share: Share, kept: ImageFile, take checked: Checked) -> Image {
  claim if succeeds {
    result.id == (old share).id
      and identical(result.pages, (old checked).pages)
      and result.is_inherited
  }

  // Only the kept file is renamed, and it takes the new attempt's name.
  claim before io.rename(from, to, _) {
    from == kept.path_in(folder) and to == ImageFile { id: (old share).id }.path_in(folder)
  }

  // **Changed files.** It's the file that was checked, and hasn't changed since the check began.
  claim if succeeds {
    any io.File.stat(_) returned found { found == (old checked).as_found }
  }

  // Opening it syncs the new name. The contents are left to the image's own handle, which has to be
  // the one that hears of a failure.
  path = ImageFile { id: share.id }.path_in(folder)
  io.rename(kept.path_in(folder), path, durable: false)
  file = io.open_to_write(path)
  if file.stat() != checked.as_found { fail file.error(:changed) }
  as_left = grow(file, share.page_count)
  (pages, is_written) = checked.into_tables()
  Image { id: share.id, path, file, as_left, pages, is_written, share, is_inherited: true }
}

// Gives a file the machine's size.
fn grow(file: io.File, page_count: PageCount) -> io.Stat {
  file.resize(page_count * page_size)
  stat_if_whole(file, page_count)
}

// Call this straight after each change that the server makes to the file.
fn stat_if_whole(file: io.File, page_count: Int) -> io.Stat {
  stat = file.stat()
  if stat.size != page_count * page_size { fail file.error(:changed) }
  stat
}

// Whether the file is known to have zeros for this page. `is_written` can't tell, since it leaves
// out a kept page that a crash cut short.
fn Image.has_zeros_at(self, number: Int) -> Bool {
  if @pages.held[number] is some(stamp) { stamp.is_zeros() } else { not @is_inherited }
}

// Stores a page, unless a newer version of it is already stored. `contents` is none for a ZERO.
//
// A ZERO isn't hashed, and is only written over other bytes. Its time counts against the few bytes
// of its line, so that work would make the link seem far slower than it is.
pub fn Image.put(edit self, number: Int, version: u64, contents: [u8]?) {
  require 0 <= number < @pages.held.size, if contents is some(bytes) { bytes.size == page_size }

  spec is_there = contents is none and match (old @pages).held[number] {
    some(was) => was.digest == sha256.sha256(zero_page)
    none => not old @is_inherited
  }

  // **Versions.** The file is only written with a copy that `pages` accepted, at that page's place.
  claim before io.File.write_at(_, at, written) {
    at == number * page_size
      and written == (contents else zero_page)
      and any Pages.accept(_, accepted, stamp) returned true {
        accepted == number and stamp.version == version and stamp.digest == sha256.sha256(written)
      }
  }

  // Every copy is offered, and one that's accepted is written, unless it's a ZERO where the
  // image already had zeros.
  claim if succeeds {
    any Pages.accept(_, offered, stamp) returned _ {
      offered == number
        and stamp.version == version
        and stamp.digest == sha256.sha256(contents else zero_page)
    }
  }

  claim if succeeds and not is_there {
    after Pages.accept(_, _, _) returned true { io.File.write_at returned _ }
  }

  // **Disk space.** A page comes off the move's share once, when it's first written.
  claim if succeeds {
    if Pages.accept returned true and not is_there {
      Share.use_page.calls.size == (if (old @is_written)[number] { 0 } else { 1 })
        and @is_written == (old @is_written).with_item_at(number, true)
    } else {
      Share.use_page never called and @is_written == old @is_written
    }
  }

  // **Changed files.** A write would hide what another program did, by giving the file a new time
  // and perhaps its full size. So it comes only after the file is seen to be as it was left.
  claim before io.File.write_at(_, _, _) {
    last io.File.stat returned found and found == old @as_left
  }

  claim if io.File.write_at never called { @as_left == old @as_left }

  needs_write = contents is not none or not @has_zeros_at(number)
  digest = if contents is some(bytes) { sha256.sha256(bytes) } else { zero_digest }
  if not @pages.accept(number, Stamp { version, digest }) { return }
  @has_stored_page = true
  if not needs_write { return }
  if @file.stat() != @as_left { fail @file.error(:changed) }
  if not replace(edit @is_written[number], true) { @share.use_page() }
  @file.write_at(number * page_size, contents else zero_page) catch e {
    @has_failed_write = true
    fail e
  }

  @as_left = stat_if_whole(@file, @pages.held.size)
  @unsynced_pages += 1
  if @unsynced_pages >= max_unsynced_pages { @sync() }
}

pub fn Image.sync(edit self) {
  @sync_and_check()
  @unsynced_pages = 0
}

// This goes by the name, since the handle follows a file that has been moved away.
fn Image.sync_and_check(self) {
  @file.sync()
  if io.stat(@path) != @as_left { fail @file.error(:changed) }
}

pub fn Image.add_final_entry(edit self, stamp: Stamp) { @pages.add_final_entry(stamp) }

// The pages that differ from the final list, in order.
pub fn Image.differing(self) -> List<Int> {
  pages = @pages
  list_aside(pages.differing_count(), () => pages.differing())
}

// Shows that a move's image matches its final list, and is safely on disk.
pub check Sealed { pub id: MoveId }

// Call this once the whole final list has been added.
pub fn Image.seal(self) -> Sealed {
  // **Takeover.**
  claim if succeeds {
    all_match(@pages) and result.id == @id and io.File.sync returned _
  }

  // **Changed files.** Once it's synced, its name still leads to the file as the server left it.
  claim if succeeds {
    after io.File.sync(_) returned _ {
      any io.stat(path) returned some(found) { path == @path and found == @as_left }
    }
  }

  claim if all_match(@pages) { succeeds or fails io.Error }

  if not @pages.matches_final_list() {
    fail Mismatch { number: @pages.first_differing() else panic("the final list is whole") }
  }

  @sync_and_check()
  Sealed { id: @id }
}

// What's left of an abandoned attempt's image, without its tables or its share of the disk. The
// file stays open, since no other handle would hear that one of its syncs had failed.
pub type Remains { file: io.File, has_failed_write: Bool, pub readonly has_pages: Bool }

pub fn Image.into_remains(take self) -> Remains {
  has_pages = @has_stored_page or @is_written.has(true)
  Remains { file: take @file, has_failed_write: @has_failed_write, has_pages }
}

// Syncs and closes the file. Returns false if writing or syncing it ever failed. Its pages may then
// read back from memory without being on disk, so no later check could be trusted.
pub fn Remains.save(self) -> Bool {
  var is_sound = not @has_failed_write
  if is_sound {
    @file.sync() catch e {
      // A shutdown that can't wait any longer leaves the pages as a crash would.
      is_sound = e.reason is :busy | :canceled and tasks.is_canceled()
    }
  }

  _ = Disk.close(@file.handle)  // An open file would still take up space once it's deleted.
  is_sound
}
