// Predicts how long a pause would take, from what the rounds have measured.
import ./machine { list_entry_size, max_pages, page_size, PageCount }

pub type Elapsed = Duration where it >= 0s
pub type PageTally = Int where 0 <= it <= max_pages

// A delay of this much in a small round says nothing about the link.
const timing_noise = 100ms

// A machine of zeros may not have the data for a probe as large as the final list, so the list may
// be this many times as large as a probe that gives the speed.
pub const max_list_to_probe_ratio = 10

// What was measured in one round.
pub data Round {
  pages: Size,           // how many were asked for, all of which arrived
  bytes: Size,           // how much of the link they took
  copy_time: Elapsed,    // from asking for them until they were on disk
  sync_time: Elapsed,    // the last part of that, which was spent waiting for the disk
  round_trip: Elapsed,   // from asking what changed until the answer began
  report_time: Elapsed,  // from asking until the whole answer had been dealt with
  changed: PageTally,    // how many pages the source then reported
  interval: Elapsed,     // the time that its report covers

  // Whether `copy_time` and `report_time` include a wait for another machine's pause. A wait can't
  // be taken off them, since the source goes on sending and working while the server waits.
  copy_waited: Bool = false,
  report_waited: Bool = false,

  // Whether it waited just before it began, so that `changed` includes that time's changes.
  start_waited: Bool = false,

  // Whether this round or an earlier one got a page that it asked for as a ZERO.
  has_seen_zero: Bool = false,
}

// An interval of under a microsecond counts as one.
pub fn Round.changes_per_second(self) -> Int { @changed * 1_000_000 / max(@interval.micros(), 1) }

// The work of sending and storing so many ZEROs may have hidden how fast the link is.
fn Round.is_mostly_zeros(self) -> Bool { 2 * @bytes / page_size < @pages }

fn Round.has_waited(self) -> Bool { @start_waited or @copy_waited or @report_waited }

// How long its pages took without its round trip and its sync, which a larger round would have too.
fn Round.sending_time(self) -> Elapsed { max(@copy_time - @round_trip - @sync_time, 0s) }

pub type Forecast {
  pub readonly page_count: PageCount,
  pub readonly latest: Round,

  // The round that gives the speed, which is normally the latest that was at least as large as the
  // final list. A smaller one is mostly waiting, so it only counts if it was clearly slower.
  pub readonly pace: Round,
  is_pace_from_first_round: Bool = true,
  pub readonly has_one_round: Bool = true,

  // What a sync costs even when there's little to write.
  pub readonly quickest_sync: Elapsed,

  // Whether any of these rounds waited for another machine's pause.
  pub readonly has_waited: Bool,
} where pace.bytes >= 1

// The final list's size, in pages.
pub fn list_pages_of(page_count: PageCount) -> PageTally {
  (page_count * list_entry_size).ceil_div(page_size)
}

// Whether a round carried less than the final list will.
pub fn Round.is_small(self, page_count: PageCount) -> Bool { @bytes < page_count * list_entry_size }

// The first round gives the speed, so it has to ask for as much as the final list. `empty_sync` is
// how long it took to sync the image before that.
pub fn Forecast.new(page_count: PageCount, empty_sync: Elapsed, first: Round) -> Forecast {
  require first.pages >= list_pages_of(page_count), first.bytes >= 1
  claim result.has_waited == (first.start_waited or first.copy_waited or first.report_waited)

  Forecast {
    page_count,
    latest: first,
    pace: first,
    quickest_sync: min(empty_sync, first.sync_time),
    has_waited: first.has_waited(),
  }
}

// `was_probe` says that the round was made to measure the speed, as probe.stet describes.
pub fn Forecast.observe(edit self, round: Round, was_probe: Bool = false) {
  spec is_large = round.bytes >= (old @page_count) * 40
  spec may_raise_speed = is_large or (was_probe and 10 * round.bytes >= (old @page_count) * 40)

  // **No stale speeds.** However small a round is, the speed is left at no more than twice what it
  // showed. Its round trip, its sync and 100 ms of noise aren't held against it.
  claim if round.bytes > 0 {
    (round.copy_time - round.round_trip - round.sync_time - 100ms).micros() * @pace.bytes
      <= 2 * round.bytes * @pace.copy_time.micros()
  }

  // A small round can only lower the speed, unless it was made to measure that, and is at least a
  // tenth as large as the final list.
  claim @latest == round and (@pace == round or (not is_large and @pace == old @pace))
  claim if not may_raise_speed {
    @pace.copy_time.micros() * (old @pace).bytes >= (old @pace).copy_time.micros() * @pace.bytes
  }

  claim @has_waited
    == (old @has_waited or round.start_waited or round.copy_waited or round.report_waited)

  @latest = round
  @has_one_round = false
  if round.has_waited() { @has_waited = true }
  if not round.is_small(@page_count)
      or @is_clearly_slower(round)
      or (was_probe and @is_better_measure(round)) {
    @pace = round
    @is_pace_from_first_round = false
  }

  // A sync with nothing to write may not reach the disk at all.
  if round.pages > 0 { @quickest_sync = min(@quickest_sync, round.sync_time) }
}

// Whether a round's pages took more than twice as long as the speed says that they should.
fn Forecast.is_clearly_slower(self, round: Round) -> Bool {
  sending = round.copy_time - round.round_trip - round.sync_time - timing_noise
  round.bytes > 0
    and i128(sending.micros()) * @pace.bytes > 2 * i128(round.bytes) * @pace.copy_time.micros()
}

// Whether a small probe should give the speed. One that was a little slower should too, if that
// leaves an empty pause shorter than adding its time would.
fn Forecast.is_better_measure(self, round: Round) -> Bool {
  max_list_to_probe_ratio * round.bytes >= @page_count * list_entry_size
    and Forecast { ..self, pace: round }.pause_micros(0) < @pause_micros(0)
}

// This is rounded up to whole pages, unless the source sends ZERO. A small machine's round may then
// be a few dozen bytes, and a page would count for dozens of round trips.
fn Forecast.list_bytes(self) -> Int {
  if @latest.has_seen_zero {
    @page_count * list_entry_size
  } else {
    list_pages_of(@page_count) * page_size
  }
}

// A round that waited, was small or was mostly ZEROs may have made the source look slower than it
// is.
pub fn Forecast.is_speed_in_doubt(self) -> Bool {
  claim result
    == (@pace.copy_waited
      or @pace.bytes < @page_count * 40
      or 2 * @pace.bytes < @pace.pages * 4_096)

  @pace.copy_waited or @pace.is_small(@page_count) or @pace.is_mostly_zeros()
}

// Whether even an empty pause is predicted not to fit.
pub fn Forecast.is_slow(self, downtime: Duration) -> Bool { @pause_micros(0) > downtime.micros() }

// Whether an empty pause would fit if the speed left out its round's round trip and sync, as a much
// larger round's nearly does.
pub fn Forecast.may_fit_after_larger_round(self, downtime: Duration) -> Bool {
  hoped = Forecast { ..self, pace: Round { ..@pace, copy_time: @pace.sending_time() } }
  hoped.least_pause_micros() <= downtime.micros()
}

// Whether a pause that's predicted not to fit might, if the source sent its zeros as PAGEs. Its
// round trips have to fit, and ZEROs have to have left the speed in doubt.
pub fn Forecast.lacks_data(self, downtime: Duration) -> Bool {
  @latest.has_seen_zero
    and with_margin(2 * @delay_micros()) < downtime.micros()
    and (@pace.is_small(@page_count)
      or @pace.is_mostly_zeros()
      or (@pace.bytes < @page_count * page_size and @may_fit_after_larger_round(downtime)))
}

// How large a round has to be for this pause to fit at its speed, if it goes as the latest did.
// Returns none if no round would do, or the latest was as large as any can be.
pub fn Forecast.pages_to_outweigh_delay(self, pages: PageTally, downtime: Duration) -> PageTally? {
  claim if result is some(needed) { needed <= @page_count }

  if @latest.bytes == 0 or @latest.pages >= @page_count { return none }
  bytes = i128(pages * page_size + @list_bytes())
  sending = divide_up(bytes * @latest.sending_time().micros(), @latest.bytes)
  spare = without_margin(downtime.micros()) - sending - 2 * @delay_micros()
  if spare <= 0 { return none }

  // A round's delay counts against the pause in proportion to their sizes.
  needed = bytes * @delay_micros() / spare / page_size + 1
  if needed <= @page_count { PageTally(needed) } else { none }
}

// What each exchange costs, however little it carries.
fn Forecast.delay_micros(self) -> i128 {
  i128(@latest.round_trip.micros()) + @quickest_sync.micros()
}

// How many pages a pause would have to copy: those that remain, and those that change before the
// source hears that it should pause.
pub fn Forecast.pages_at_pause(self, remaining: PageTally) -> PageTally {
  claim min(remaining, @page_count) <= result <= @page_count
  claim if @latest.report_waited { result == @page_count }
  claim if @has_one_round and @latest.bytes < @page_count * 40 {
    result == @page_count or (remaining == 0 and @latest.pages == @page_count)
  }

  // A wait can be far longer than the time that the report covers, so anything may have changed.
  if @latest.report_waited { return @page_count }

  // A few ZEROs can pass in a burst, at a speed that the link can't keep up. So they're only relied
  // on if another round would have nothing more to send.
  if @has_one_round
      and @latest.is_small(@page_count)
      and (remaining > 0 or @latest.pages != @page_count) {
    return @page_count
  }

  late = divide_up(
    i128(@latest.changed) * @latest.report_time.micros(),
    max(@latest.interval.micros(), 1),
  )
  Int(min(late + remaining, i128(@page_count)))
}

// The predicted length, in microseconds, of a pause that copies this many pages.
pub fn Forecast.pause_micros(self, pages: PageTally) -> i128 {
  // **No wishful thinking.** It allows for the pages and the final list at the measured speed, and
  // for both of the pause's round trips.
  claim (result - 2 * @latest.round_trip.micros()) * @pace.bytes
    >= (pages * 4_096 + @page_count * 40) * @pace.copy_time.micros()

  with_margin(@copy_micros(pages) + @small_round_time().micros())
}

// Even if a small round didn't give the speed, a delay in it may come again in the pause. But a
// speed that comes from a small round already has the final list take all of that round's time.
fn Forecast.small_round_time(self) -> Elapsed {
  if not @latest.is_small(@page_count) { return 0s }
  counted = if @pace.is_small(@page_count) { @pace.copy_time } else { 0s }
  max(@latest.copy_time - counted, 0s)
}

// The shortest that a pause could be, even if the machine stopped changing pages.
pub fn Forecast.least_pause_micros(self) -> i128 { with_margin(@copy_micros(0)) }

fn Forecast.copy_micros(self, pages: PageTally) -> i128 {
  // The first round writes the image in order. Scattered pages were measured to take half as long
  // again, and a move shouldn't be lost for want of one more round.
  weight = if @is_pace_from_first_round { 2 * pages } else { pages }
  bytes = weight * page_size + @list_bytes()
  sending = divide_up(i128(bytes) * @pace.copy_time.micros(), @pace.bytes)

  // One round trip fetches the list and one the pages. The image is synced, and then its record.
  sending + 2 * @delay_micros()
}

// A move gets only one pause, so add a quarter for safety.
fn with_margin(micros: i128) -> i128 { micros + micros / 4 }

fn without_margin(micros: i128) -> i128 { micros * 4 / 5 }

// How many pages could be copied in half of the time that an empty pause leaves to spare.
pub fn Forecast.pages_to_spare(self, downtime: Duration) -> PageTally {
  spare_micros = downtime.micros() - @least_pause_micros()
  if spare_micros <= 0 { return 0 }
  bytes = spare_micros * @pace.bytes / (2 * max(@pace.copy_time.micros(), 1))
  Int(min(bytes / page_size, i128(@page_count)))
}

fn divide_up(amount: i128, by: Int) -> i128 {
  require amount >= 0, by >= 1
  claim result >= 0 and result * by >= amount

  (amount + by - 1) / by
}
