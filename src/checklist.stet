// Which of the pages that a round asked for have yet to arrive.
import ./machine { PageCount }

pub type Checklist { pub readonly is_owed: List<Bool>, pub readonly owed: Size }
  claim @owed == @is_owed.count(it => it)

pub fn Checklist.new(page_count: PageCount, wanted: [Int]) -> Checklist {
  claim result.is_owed.size == page_count and result.owed <= wanted.size
  claim every number in wanted { 0 <= number < page_count }
  claim every number in 0..page_count { result.is_owed[number] == wanted.has(number) }

  var is_owed = List.filled(page_count, false), owed = 0
  for number in wanted {
    if not is_owed[number] { owed += 1 }
    is_owed[number] = true
  }

  Checklist { is_owed, owed }
}

// Notes a page's arrival. Returns false if it wasn't asked for, or has already arrived.
pub fn Checklist.tick(edit self, number: Int) -> Bool {
  require 0 <= number < @is_owed.size
  claim result == (old @is_owed)[number] and @is_owed == (old @is_owed).with_item_at(number, false)
  claim @owed == old @owed - if result { 1 } else { 0 }

  if not @is_owed[number] { return false }
  @is_owed[number] = false
  @owed -= 1
  true
}
