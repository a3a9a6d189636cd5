fn Backlog.new(count: Size) -> Backlog { Backlog.of(List.filled(count, no_activity)) }

fn held_at(versions: [u64]) -> List<Stamp?> {
  versions.map(version => some(Stamp { version, digest: [0; 32] }))
}

// Each report lists the pages that changed.
fn after_reports(reports: [List<Int>]) -> Backlog {
  var backlog = Backlog(4)
  for index, changed in reports {
    backlog.begin_report()
    for number in changed { backlog.note_change(number, u64(index + 1)) }
  }

  backlog
}

test "a page is stale until the reported version arrives" {
  backlog = after_reports([[0, 1], [1, 2]])
  expect backlog.stale_pages(held_at([0, 1, 2, 0])) == [0, 1]
  expect backlog.stale_pages(held_at([1, 3, 2, 0])) == []
  expect backlog.stale_pages(held_at([1, 2, 2]) + [none]) == [3]
}

test "a report of an older version doesn't hide a newer one" {
  var backlog = after_reports([[], [0]])
  backlog.note_change(0, 1)
  expect backlog.stale_pages(held_at([1, 0, 0, 0])) == [0]
}

test "only a page that was in both of the last two reports is postponed" {
  expect after_reports([[0, 1, 2, 3]]).without_busiest([0, 1, 2, 3], 4) == [0, 1, 2, 3]
  expect after_reports([[0, 1, 3], [0, 1], [1, 2, 3]]).without_busiest([0, 1, 2, 3], 4) == [0, 2, 3]
}

test "when only some can be postponed, those are the busiest" {
  backlog = after_reports([[2], [2, 3], [0, 2, 3], [0, 1, 2, 3]])
  expect backlog.without_busiest([0, 1, 2, 3], 0) == [0, 1, 2, 3]
  expect backlog.without_busiest([0, 1, 2, 3], 1) == [0, 1, 3]
  expect backlog.without_busiest([0, 1, 2, 3], 2) == [0, 1]
}
