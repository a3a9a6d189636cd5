// Which of the pages that a round asked for have yet to arrive.
import ./backlog { is_increasing }
import ./machine { PageCount }
import ./reasons { Reason }

// A repeat, or a page that wasn't asked for, is an extra. A round may have one for each of the
// machine's pages, since a source may send them all before it's asked, and this many more.
const spare_extras = 100

pub type Checklist {
  pub readonly is_owed: List<Bool>,
  pub readonly owed: Size,
  pub readonly extras: Size = 0,
}
  claim @owed == @is_owed.count(it => it) and @extras <= @is_owed.size + 100

pub fn Checklist.new(page_count: PageCount, wanted: [Int]) -> Checklist {
  claim result.is_owed.size == page_count and result.owed <= wanted.size and result.extras == 0
  claim if is_increasing(wanted) { result.owed == wanted.size }
  claim every number in wanted { 0 <= number < page_count }
  claim every number in 0..page_count { result.is_owed[number] == wanted.has(number) }

  var is_owed = List.filled(page_count, false), owed = 0
  for number in wanted {
    if not is_owed[number] { owed += 1 }
    is_owed[number] = true
  }

  Checklist { is_owed, owed }
}

// Notes a page's arrival. Returns false if it's an extra.
pub fn Checklist.tick(edit self, number: Int) -> Bool {
  require 0 <= number < @is_owed.size

  spec was_owed = (old @is_owed)[number]

  claim fails == (not was_owed and old @extras == @is_owed.size + 100)
  claim if succeeds {
    result == was_owed and @is_owed == (old @is_owed).with_item_at(number, false)
  }

  claim if succeeds { @extras - @owed == old @extras - old @owed + 1 }

  if @is_owed[number] {
    @is_owed[number] = false
    @owed -= 1
    return true
  }

  if @extras == @is_owed.size + spare_extras {
    fail Reason.protocol("The round has more than {@extras} extra pages.")
  }

  @extras += 1
  false
}
