fn Pages.new(count: Size) -> Pages { Pages.of(List.filled(count, none)) }

fn stamp(version: u64, contents: u8) -> Stamp { Stamp { version, digest: [contents; 32] } }

test "an older copy is ignored, and one with the same version repairs the page" {
  var pages = Pages(1)
  expect pages.accept(0, stamp(5, 'a'))
  expect not pages.accept(0, stamp(4, 'b'))
  expect pages.held == [stamp(5, 'a')]
  expect pages.accept(0, stamp(5, 'c'))
  expect pages.held == [stamp(5, 'c')]
}

test "a page differs if it's missing, or has another version or other contents" {
  var pages = Pages(4)
  for number in 0..3 { expect pages.accept(number, stamp(1, 'a')) }
  final = [stamp(1, 'a'), stamp(2, 'a'), stamp(1, 'b'), stamp(0, 0)]
  for entry in final { pages.add_final_entry(entry) }
  expect pages.differing() == [1, 2, 3]

  for number in 1..4 {
    expect not pages.matches_final_list()
    expect pages.accept(number, final[number])
  }

  expect pages.matches_final_list()
}

test "half of a final list isn't a match" {
  var pages = Pages(2)
  for number in 0..2 { expect pages.accept(number, stamp(1, 'a')) }
  pages.add_final_entry(stamp(1, 'a'))
  expect not pages.matches_final_list()
}

test "a page that matches the final list can't be replaced by one that doesn't" {
  var pages = Pages(1)
  expect pages.accept(0, stamp(1, 'a'))
  pages.add_final_entry(stamp(1, 'a'))
  expect pages.accept(0, each(stamp(2, 'a'), stamp(1, 'b'))) fails Mismatch { number: 0 }
  expect pages.matches_final_list()
}

test "a final list that's older than what's held never matches" {
  var pages = Pages(1)
  expect pages.accept(0, stamp(2, 'a'))
  pages.add_final_entry(stamp(1, 'b'))
  expect not pages.accept(0, stamp(1, 'b'))
  expect not pages.matches_final_list()
}

test "pages differ in order, in whichever part of a large machine they are" {
  var pages = Pages(70_000)
  differing = [32_767, 32_768, 69_999]
  for number in 0..70_000 {
    expect pages.accept(number, stamp(1, 'a'))
    pages.add_final_entry(stamp(if differing.has(number) { 2 } else { 1 }, 'a'))
  }

  for i, number in differing {
    expect pages.differing() == differing[i..] and pages.differing_count() == 3 - i
    expect pages.first_differing() == number and not pages.matches_final_list()
    expect pages.accept(number, stamp(2, 'a'))
  }

  expect pages.matches_final_list()
}
