import ./pages { zero_digest }

fn Backlog.new(count: Size) -> Backlog { Backlog.of(List.filled(count, no_activity)) }

fn held_at(versions: [u64]) -> List<Stamp?> {
  versions.map(version => some(Stamp { version, digest: [0; 32] }))
}

// Each report lists the pages that changed.
fn after_reports(reports: [List<Int>]) -> Backlog {
  var backlog = Backlog(4)
  for index, changed in reports {
    backlog.begin_report()
    for number in changed { backlog.note_change(number, u64(index + 1)) }
  }

  backlog
}

test "a page is stale until the reported version arrives" {
  backlog = after_reports([[0, 1], [1, 2]])
  expect backlog.stale_pages(held_at([0, 1, 2, 0])) == [0, 1]
  expect backlog.stale_pages(held_at([1, 3, 2, 0])) == []
  expect backlog.stale_pages(held_at([1, 2, 2]) + [none]) == [3]
}

test "a report of an older version doesn't hide a newer one" {
  var backlog = after_reports([[], [0]])
  backlog.note_change(0, 1)
  expect backlog.stale_pages(held_at([1, 0, 0, 0])) == [0]
}

test "only a page that was in both of the last two reports is postponed" {
  expect after_reports([[0, 1, 2, 3]]).without_busiest([0, 1, 2, 3], 4) == [0, 1, 2, 3]
  expect after_reports([[0, 1, 3], [0, 1], [1, 2, 3]]).without_busiest([0, 1, 2, 3], 4) == [0, 2, 3]
}

test "when only some can be postponed, those are the busiest" {
  backlog = after_reports([[2], [2, 3], [0, 2, 3], [0, 1, 2, 3]])
  expect backlog.without_busiest([0, 1, 2, 3], 0) == [0, 1, 2, 3]
  expect backlog.without_busiest([0, 1, 2, 3], 1) == [0, 1, 3]
  expect backlog.without_busiest([0, 1, 2, 3], 2) == [0, 1]
}

test "a round that's too small is padded with pages from all over the machine" {
  backlog = Backlog(9)
  expect backlog.padded_to([], 3) == [0, 3, 6]
  expect backlog.padded_to([3, 4], 3) == [0, 3, 4, 6]
  expect backlog.padded_to([1, 2, 8], 3) == [1, 2, 8]
  expect backlog.padded_to([], 0) == []
}

// Only these pages aren't zeros.
fn held_with_data(page_count: Size, data: [Int]) -> List<Stamp?> {
  List.filled_by(page_count, number => {
    some(Stamp { version: 0, digest: if data.has(number) { [0; 32] } else { zero_digest } })
  })
}

test "a round for a source that sends ZERO is padded with pages that aren't zeros" {
  held = held_with_data(30, [10, 11, 12, 13, 14, 29])
  expect padded_with_data([], 3, held) == [10, 12, 14]
  expect padded_with_data([0, 1, 12, 20], 2, held) == [0, 1, 10, 12, 13, 20]
  expect padded_with_data([0], 20, held) == [0, 10, 11, 12, 13, 14, 29]
  expect padded_with_data([0], 0, held) == [0]
}

test "that round has every page if all were asked for, or next to none has data" {
  expect padded_with_data([], 30, held_with_data(30, [1, 2, 3, 4])).size == 30
  expect padded_with_data([], 11, held_with_data(30, [7])).size == 30
  expect padded_with_data([], 10, held_with_data(30, [7])) == [7]
}
