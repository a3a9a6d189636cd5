// A probe is a round that's made larger than it has to be, to measure the link's speed. This
// decides when there is one, how large it is and which pages it adds.
import ./backlog { is_increasing }
import ./forecast { Forecast, list_pages_of, max_list_to_probe_ratio, PageTally }
import ./machine { PageCount }
import ./pages { Stamp }
import ./planner { Planner }

// A probe that's to outweigh a delay is made this many times as large as it seems to need.
const delay_margin = 2

pub type Probe =
  | as_large_as_list
  | outweighing_delay(needed: PageTally)  // how many pages that seems to take
  | every_page

// The fewest pages that it should copy.
pub fn Probe.size(self, page_count: PageCount) -> PageTally {
  claim result <= page_count

  match self {
    :as_large_as_list => list_pages_of(page_count)
    :outweighing_delay(needed) => min(delay_margin * needed, page_count)
    :every_page => page_count
  }
}

// Returns none if the next round needn't be a probe. A distant source's rounds are mostly delay if
// they're only as large as the final list, so they can't make up for a large round that stalled, or
// that a resumed move never had. Where that may be all that's wrong, the probe is larger, and the
// last try copies every page.
pub fn for_next_round(planner: Planner, forecast: Forecast) -> Probe? {
  spec list_bytes = forecast.page_count * 40
  spec is_in_doubt = forecast.pace.copy_waited
    or forecast.pace.bytes < list_bytes
    or 2 * forecast.pace.bytes < forecast.pace.pages * 4_096
    or forecast.pause_micros(0) > planner.downtime.micros()

  claim if result is some(probe) { probe.size(forecast.page_count) * 4_096 >= list_bytes }
  claim if is_in_doubt { result is not none }
  claim if not is_in_doubt and not planner.is_on_last_try() {
    if planner.has_shrunk() and not forecast.has_one_round {
      result is none
    } else if forecast.latest.bytes < list_bytes {
      result is not none
    }
  }

  downtime = planner.downtime
  if planner.is_on_last_try() and forecast.may_fit_after_larger_round(downtime) {
    return :every_page
  }

  // Rounds that are shrinking get there sooner if they're left small.
  is_slow = forecast.is_slow(downtime)
  if is_slow or forecast.has_one_round or not planner.has_shrunk() {
    pages_at_pause = forecast.pages_at_pause(planner.left_before)
    if forecast.pages_to_outweigh_delay(pages_at_pause, downtime) is some(needed)
        and delay_margin * needed > list_pages_of(forecast.page_count) {
      return :outweighing_delay(needed)
    }

    // A small round can't have corrected the speed.
    if forecast.latest.is_small(forecast.page_count) { return :as_large_as_list }
  }

  if is_slow or forecast.is_speed_in_doubt() { :as_large_as_list } else { none }
}

// Adds pages to those that are `due`. A page of zeros would add next to nothing if the source sends
// ZERO, so then only others are added, unless there are so few that the ZEROs' own lines are the
// best measure that there is.
pub fn Probe.pad(self, take due: List<Int>, held: [Stamp?], has_seen_zero: Bool) -> List<Int> {
  claim if is_increasing(due) { is_increasing(result) }

  page_count = PageCount(held.size)
  count = @size(page_count)
  if not has_seen_zero { return padded_evenly(due, count, page_count) }

  data_pages = held.count(has_data)
  if count < page_count and @can_make_do_with(data_pages, page_count) {
    padded_with_data(due, count, held, data_pages)
  } else {
    List.filled_by(page_count, number => number)
  }
}

// Whether this many pages with data would serve its purpose, even if they're fewer than its size.
fn Probe.can_make_do_with(self, data_pages: Size, page_count: PageCount) -> Bool {
  match self {
    :as_large_as_list => max_list_to_probe_ratio * data_pages >= list_pages_of(page_count)
    :outweighing_delay(needed) => data_pages >= needed
    :every_page => false
  }
}

// Adds pages to a round that has fewer than `count`. They're spread over the machine, since a
// pause's pages are scattered, and pages in order would be copied faster.
fn padded_evenly(take wanted: List<Int>, count: Size, page_count: PageCount) -> List<Int> {
  require count <= page_count
  claim if is_increasing(wanted) { is_increasing(result) }

  if wanted.size >= count { return wanted }
  for i in 0..count { wanted.push(i * page_count / count) }
  wanted.sort()
  wanted.dedup()
  wanted
}

// Adds `count` of the `data_pages` that aren't zeros, or all of them if they're fewer. It does so
// however many are `wanted`, since those may have been cleared.
fn padded_with_data(
  take wanted: List<Int>,
  count: Size,
  held: [Stamp?],
  data_pages: Size,
) -> List<Int> {
  claim is_increasing(result)

  var passed = 0, added = 0
  for number, stamp in held {
    if not has_data(stamp) { continue }
    passed += 1
    if added * data_pages < passed * count {
      wanted.push(number)
      added += 1
    }
  }

  wanted.sort()
  wanted.dedup()
  wanted
}

fn has_data(held: Stamp?) -> Bool { held is some(stamp) and not stamp.is_zeros() }
