// Follows the source's reports of changed pages, and finds those that the next round has to copy.
import ./pages { Stamp }

// `history` is as it was after the last report that had the page, so that a report needn't touch
// the other pages.
pub type Activity { newest_version: u64 = 0, history: u8 = 0, last_report: u32 = 0 }

pub const no_activity = Activity {}

const in_latest_report: u8 = 0b1000_0000
const in_last_two_reports: u8 = 0b1100_0000

pub type Backlog { activity: List<Activity>, reports: u32 = 0 }
  // No report is forgotten.
  claim every method { @remembers(old self) }

pub spec fn Backlog.page_count(self) -> Int { @activity.size }

// The newest version of a page that the source has reported.
pub spec fn Backlog.reported(self, number: Int) -> u64 {
  if 0 <= number < @activity.size { @activity[number].newest_version } else { 0 }
}

pub spec fn Backlog.remembers(self, earlier: Backlog) -> Bool {
  @page_count() == earlier.page_count()
    and every number in 0..@page_count() { @reported(number) >= earlier.reported(number) }
}

// The pages that a pause would have to copy, whether or not they've been postponed.
pub spec fn Backlog.out_of_date(self, held: [Stamp?]) -> [Int] {
  range_list(0, held.size).filter(number => match held[number] {
    none => true
    some(stamp) => stamp.version < @reported(number)
  })
}

// Such a list has no page twice.
pub spec fn is_increasing(numbers: [Int]) -> Bool {
  every later in 0..numbers.size {
    every earlier in 0..later { numbers[earlier] < numbers[later] }
  }
}

// Takes a table of `no_activity`, since making a large one has to give way to other moves.
pub fn Backlog.of(take blank: List<Activity>) -> Backlog {
  claim result.page_count() == (old blank).size

  Backlog { activity: blank }
}

pub fn Backlog.begin_report(edit self) { @reports += 1 }

// Has a bit for each of the last eight reports, which is set if the page was in it. The latest is
// the highest, so a busier page has a larger number.
fn Backlog.history_of(self, number: Int) -> u8 {
  page = @activity[number]
  age = @reports - page.last_report
  if age < 8 { page.history >> age } else { 0 }
}

pub fn Backlog.note_change(edit self, number: Int, version: u64) {
  claim @reported(number) == max((old self).reported(number), version)

  @activity[number] = Activity {
    newest_version: max(@activity[number].newest_version, version),
    history: @history_of(number) | in_latest_report,
    last_report: @reports,
  }
}

// The pages that are missing, or older than the source has reported, in order. A page that changed
// before its turn in the round is reported too, but it isn't stale.
pub fn Backlog.stale_pages(self, held: [Stamp?]) -> List<Int> {
  require held.size == @activity.size
  claim result == @out_of_date(held) and is_increasing(result)

  var stale = List<Int>()
  for number, page in @activity {
    is_current = held[number] is some(stamp) and stamp.version >= page.newest_version
    if not is_current { stale.push(number) }
  }

  stale
}

// Leaves out up to `max_postponed` of the busiest pages, which would only change again. They stay
// stale, so they're copied once they calm down, or else in the pause.
pub fn Backlog.without_busiest(self, stale: [Int], max_postponed: Size) -> List<Int> {
  claim if is_increasing(stale) { is_increasing(result) }

  var busy = stale.filter(number => @history_of(number) >= in_last_two_reports)
  busy.sort_by_int(number => -Int(@history_of(number)))
  postponed = Set.of(busy.first_items(max_postponed))
  stale.filter(number => not postponed.has(number))
}
