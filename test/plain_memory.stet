// A machine that only changes when its script says so. It keeps nothing for each page, so it can
// be as large as the server allows.
import io
import net
import sha256
import ./scripted_source { Digest, Memory, Page, page_size, request, zero_digest }

pub const largest = 1 << 24

const data_page: Page = ['.'; page_size]
const data_digest: Digest = sha256.sha256(data_page)

pub type PlainMemory {
  pub readonly page_count: Int,
  data_gap: Int?,        // One page in this many has data, or none does.
  odd_version: u64 = 0,  // Only the odd pages ever change.
  unreported: Int = 0,   // how many of those, counting back from the last
}

pub fn PlainMemory.new(page_count: Int, data_gap: Int? = 1) -> PlainMemory {
  PlainMemory { page_count, data_gap }
}

pub fn PlainMemory.change_odd_pages(edit self) {
  @odd_version += 1
  @unreported = @page_count / 2
}

pub PlainMemory is Memory {
  fn size(self) -> Int { @page_count }

  fn version_of(self, number: Int) -> u64 {
    if number % 2 == 1 { @odd_version } else { 0 }
  }

  fn has_data(self, number: Int) -> Bool { @data_gap is some(gap) and number % gap == 0 }

  fn read_page(edit self, _number: Int) -> Page { data_page }

  fn digest_of(edit self, number: Int) -> Digest {
    if @has_data(number) { data_digest } else { zero_digest }
  }

  fn catch_up(edit self, _slowdown: Int) {}

  fn count_changes(self) -> Int { @unreported }

  fn take_change(edit self) -> Int {
    number = 2 * (@page_count / 2 - @unreported) + 1
    @unreported -= 1
    number
  }
}

// A machine is only let in if the disk and the memory have room for all of it. If they don't, this
// has the script skipped.
pub fn has_room_for_largest(port: net.Port) -> Bool {
  var source = request(port, "MOVE", "trial", PlainMemory(largest), downtime_ms: 1)
  for _ in 0..2 { source.listen() }
  if source.has_heard("SEND") {
    source.send("HELLO\n")
    source.listen()
    return true
  }

  skip_file = Env.get("SKIP_FILE") else fail source.unexpected()
  if source.heard.words().get(2) is not some("disk" | "no_memory") { fail source.unexpected() }
  io.save("{skip_file}", "a 64 GiB machine gets {source.heard}")
  false
}
