import ./forecast { after_first_round, Round, round_of }
import ./machine { Downtime, Machine }
import ./pages { zero_digest }

// While rounds are shrinking.
fn probe_for(forecast: Forecast, downtime: Downtime) -> Probe? {
  for_next_round(Planner(Machine { name: "web", page_count: 10_240, downtime }), forecast)
}

test "the speed is measured again after any round that leaves an empty pause too long" {
  var forecast = after_first_round()
  expect probe_for(forecast, 12_500us) is none
  expect probe_for(forecast, 12_499us)?.size(10_240) == 100
  forecast.observe(round_of(0, 30ms))
  expect probe_for(forecast, 50ms) is none and probe_for(forecast, 49ms)?.size(10_240) == 100
}

test "a speed that's in doubt is measured again, however much downtime there is" {
  var forecast = after_first_round()
  expect probe_for(forecast, 10m) is none
  forecast.observe(Round { ..round_of(100, 1s), copy_waited: true })
  expect probe_for(forecast, 10m) == :as_large_as_list
}

// Only these pages aren't zeros.
fn held_with_data(page_count: Size, data: [Int]) -> List<Stamp?> {
  List.filled_by(page_count, number => {
    some(Stamp { version: 0, digest: if data.has(number) { [0; 32] } else { zero_digest } })
  })
}

test "a round that's too small is padded with pages from all over the machine" {
  expect padded_evenly([], 3, 9) == [0, 3, 6]
  expect padded_evenly([3, 4], 3, 9) == [0, 3, 4, 6]
  expect padded_evenly([1, 2, 8], 3, 9) == [1, 2, 8]
  expect padded_evenly([], 0, 9) == []
}

test "a round for a source that sends ZERO is padded with pages that aren't zeros" {
  held = held_with_data(30, [10, 11, 12, 13, 14, 29])
  expect padded_with_data([], 3, held, 6) == [10, 12, 14]
  expect padded_with_data([0, 1, 12, 20], 2, held, 6) == [0, 1, 10, 12, 13, 20]
  expect padded_with_data([0], 20, held, 6) == [0, 10, 11, 12, 13, 14, 29]
}

// The pages of a probe with none due, for a source that sends ZERO.
fn pages_of(probe: Probe, page_count: Size, data: [Int]) -> List<Int> {
  probe.pad([], held_with_data(page_count, data), has_seen_zero: true)
}

test "that round has every page if all were asked for, or too few have data for its purpose" {
  expect pages_of(each(Probe.every_page, :outweighing_delay(15)), 30, [1, 2, 3, 4]).size == 30
  expect pages_of(:outweighing_delay(2), 4, [1, 2]).size == 4

  // These machines' final lists are as large as 11 pages, and as 10.
  expect pages_of(:as_large_as_list, 1_025, [7]).size == 1_025
  expect pages_of(:as_large_as_list, 1_024, [7]) == [7]

  expect pages_of(:outweighing_delay(3), 30, [7, 8]).size == 30
  expect pages_of(:outweighing_delay(2), 30, [7, 8]) == [7, 8]
}
