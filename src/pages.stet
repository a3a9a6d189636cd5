// Which copy of each page the server holds, and how that compares with the source's final list.
import sha256
import ./machine { zero_page }

// Identifies one copy of a page. A higher version is newer, and the digest is its SHA-256.
pub data Stamp { version: u64, digest: [u8; 32] }

// Proofs only know what a constant's type says of it.
pub type ZeroDigest = [u8; 32] where it == sha256.sha256(zero_page)

pub const zero_digest: ZeroDigest = sha256.sha256(zero_page)

pub fn Stamp.is_zeros(self) -> Bool { @digest == zero_digest }

// A Map that had every page would hold up the other moves each time that it grew.
const pages_in_part = 32_768

// The final list is compared as it arrives, and only the entries that differ are kept, so the last
// check in a pause takes no time.
pub type Pages {
  pub readonly held: List<Stamp?>,
  pub readonly final_list: ProofOnly<List<Stamp>> = proof_only([]),
  pub readonly listed: Size = 0,   // how many of the final list's entries have arrived
  awaited: List<Map<Int, Stamp>>,  // the entries that differ from what's held, in each part
}
  claim @listed == @final_list.size and @listed <= @held.size
  claim @held.size <= @awaited.size * pages_in_part
  claim every number in 0..@listed {
    @awaited[number / pages_in_part].has(number) or @held[number] == @final_list[number]
  }

  claim every part in 0..@awaited.size {
    every number, stamp in @awaited[part] {
      0 <= number < @listed
        and number / pages_in_part == part
        and stamp == @final_list[number]
        and @held[number] != stamp
    }
  }

  // **Versions.** No page is ever dropped, or goes back to an older version.
  claim every method {
    @held.size == old @held.size and every number in 0..@held.size {
      if (old @held)[number] is some(was) {
        @held[number] is some(now) and now.version >= was.version
      }
    }
  }

// A page arrived that isn't the one in the final list.
pub data Mismatch { number: Int }

// Takes a blank table, since making a large one has to give way to other moves.
pub fn Pages.of(take blank: List<Stamp?>) -> Pages {
  proved require blank.all(stamp => stamp is none)

  awaited = List.filled(blank.size.ceil_div(pages_in_part), Map<Int, Stamp>())
  Pages { held: blank, awaited }
}

// Returns true if this copy is now the one that's held, or false if it's older and was ignored. A
// copy with the same version is accepted, since that's how a damaged page is repaired.
pub fn Pages.accept(edit self, number: Int, stamp: Stamp) -> Bool fails Mismatch {
  require 0 <= number < @held.size

  spec is_older = (old @held)[number] is some(was) and stamp.version < was.version

  claim fails == (not is_older and number < @listed and stamp != @final_list[number])
  claim if succeeds { result == not is_older }
  claim @held[number] == if succeeds and result { some(stamp) } else { (old @held)[number] }
  claim every other in 0..@held.size { other == number or @held[other] == (old @held)[other] }
  claim @final_list == old @final_list

  if @held[number] is some(current) and stamp.version < current.version { return false }
  if number < @listed {
    part = number / pages_in_part
    in_final_list = @awaited[part].get(number) else @held[number]
    if in_final_list != stamp { fail Mismatch { number } }
    _ = @awaited[part].swap_remove(number)
  }

  @held[number] = stamp
  true
}

// Adds the next page's entry in the final list.
pub fn Pages.add_final_entry(edit self, stamp: Stamp) {
  require @listed < @held.size
  claim @final_list == old @final_list + [stamp] and @held == old @held

  if @held[@listed] != stamp { @awaited[@listed / pages_in_part][@listed] = stamp }
  @final_list = proof_only(@final_list + [stamp])
  @listed += 1
}

// The pages that differ from the final list, in order.
pub fn Pages.differing(self) -> List<Int> { @awaited.flat_map(part => part.keys().sorted()) }

pub fn Pages.differing_count(self) -> Size { @awaited.sum(part => part.size) }

pub fn Pages.first_differing(self) -> Int? {
  (try @awaited.first_where(part => not part.is_empty())).keys().min()
}

pub spec fn all_match(pages: Pages) -> Bool {
  pages.final_list.size == pages.held.size
    and every number in 0..pages.held.size { pages.held[number] == pages.final_list[number] }
}

pub fn Pages.matches_final_list(self) -> Bool {
  claim result == all_match(self)

  @listed == @held.size and @awaited.all(part => part.is_empty())
}
