// A round on a link that has no delay, from a machine that's idle.
pub fn round_of(pages: Size, copy_time: Elapsed) -> Round {
  Round {
    pages,
    bytes: pages * page_size,
    copy_time,
    sync_time: 0s,
    round_trip: 0s,
    report_time: 0s,
    changed: 0,
    interval: copy_time,
  }
}

// The machine has 10,240 pages, so its final list is as large as 100. A page takes 100 us.
pub fn after_first_round() -> Forecast { Forecast(10_240, 0s, round_of(10_240, 1024ms)) }

test "a pause copies the pages and the final list, with a quarter added" {
  var forecast = after_first_round()
  forecast.observe(round_of(1_000, 100ms))
  expect forecast.pause_micros(0) == 12_500
  expect forecast.pause_micros(300) == 50_000
}

test "pages count double while only the first round has given a speed" {
  expect after_first_round().pause_micros(0) == 12_500
  expect after_first_round().pause_micros(150) == 50_000
}

test "a pause waits for two round trips and two syncs" {
  first = Round { ..round_of(10_240, 1024ms), round_trip: 20ms, sync_time: 500ms }
  expect Forecast(10_240, 5ms, first).pause_micros(0) == 75_000
}

test "a large round replaces the speed" {
  var forecast = after_first_round()
  forecast.observe(round_of(100, 100ms))
  expect forecast.pause_micros(300) == 500_000
}

test "a small round doesn't set the speed, but its delay counts until the next round" {
  var forecast = after_first_round()
  forecast.observe(round_of(1, 30ms))
  expect forecast.pause_micros(0) == 50_000 and forecast.least_pause_micros() == 12_500
  forecast.observe(round_of(0, 0s))
  expect forecast.pause_micros(0) == 12_500
}

test "a small round that's clearly slower gives the speed, until that's measured again" {
  var forecast = after_first_round()
  forecast.observe(Round { ..round_of(50, 410ms), round_trip: 200ms, sync_time: 100ms })
  expect forecast.pace.pages == 10_240 and not forecast.is_speed_in_doubt()

  forecast.observe(round_of(50, 111ms))
  forecast.observe(round_of(0, 0s))
  expect forecast.pause_micros(0) == 277_500 and forecast.is_speed_in_doubt()

  forecast.observe(round_of(100, 10ms))
  expect forecast.pause_micros(0) == 12_500 and not forecast.is_speed_in_doubt()
}

test "pages go on changing until the source hears of the pause" {
  var forecast = after_first_round()
  round = Round { ..round_of(500, 50ms), changed: 1_000, interval: 100ms, report_time: 10ms }
  forecast.observe(round)
  expect round.changes_per_second() == 10_000
  expect forecast.pages_at_pause(1_000) == 1_100
  expect forecast.pages_at_pause(10_200) == 10_240
}

test "the speed is measured again until a large round hasn't waited" {
  var forecast = after_first_round()
  expect not forecast.is_speed_in_doubt()
  forecast.observe(Round { ..round_of(100, 1s), copy_waited: true })
  forecast.observe(round_of(99, 10ms))
  expect forecast.is_speed_in_doubt() and forecast.least_pause_micros() == 1_250_000
  forecast.observe(round_of(100, 10ms))
  expect not forecast.is_speed_in_doubt() and forecast.least_pause_micros() == 12_500
}

test "half of the spare downtime can go to postponed pages" {
  expect after_first_round().pages_to_spare(112_500us) == 500
  expect after_first_round().pages_to_spare(10ms) == 0
  expect after_first_round().pages_to_spare(10m) == 10_240
}

test "more pages never make a pause look shorter" (forecast: Forecast, a: PageTally, b: PageTally) {
  expect forecast.pause_micros(min(a, b)) <= forecast.pause_micros(max(a, b))
  expect forecast.pages_at_pause(min(a, b)) <= forecast.pages_at_pause(max(a, b))
}

// Each of the ZEROs has 16 bytes.
fn round_with_zeros(whole: Size, zeros: Size, copy_time: Elapsed) -> Round {
  Round {
    ..round_of(whole + zeros, copy_time),
    bytes: whole * page_size + zeros * 16,
    has_seen_zero: true,
  }
}

test "a round of many ZEROs is still a small one" {
  var forecast = after_first_round()
  forecast.observe(round_with_zeros(0, 5_000, 2ms))
  expect forecast.least_pause_micros() == 12_500 and forecast.pause_micros(0) == 15_000
}

test "the speed is measured again if it comes from a round that was mostly ZEROs" {
  (zeros, is_in_doubt) = each((5_120, false), (5_200, true))
  expect Forecast(10_240, 0s, round_with_zeros(10_240 - zeros, zeros, 1s)).is_speed_in_doubt()
    == is_in_doubt
}

test "a small round raises the speed only if it was to measure it, and is a tenth of the list" {
  var forecast = Forecast(10_240, 0s, round_with_zeros(0, 10_240, 1s))
  forecast.observe(round_of(99, 1ms))
  forecast.observe(round_of(9, 1ms), was_probe: true)
  forecast.observe(round_of(10, 251ms), was_probe: true)
  expect forecast.least_pause_micros() == 3_125_000
  forecast.observe(round_of(10, 1ms), was_probe: true)
  expect forecast.least_pause_micros() == 12_500
}

test "a small round's time isn't added to a speed that already has it" {
  var forecast = Forecast(10_240, 0s, round_with_zeros(0, 10_240, 100ms))
  expect forecast.pause_micros(0) == 312_500
  forecast.observe(round_with_zeros(0, 10_240, 120ms))
  expect forecast.pause_micros(0) == 337_500
}

test "a round that was to measure the speed never leaves a longer pause than its own speed gives" {
  // The machine's data is a little smaller than its final list, and it's 100 ms away.
  var forecast = Forecast(10_240, 0s, round_with_zeros(80, 10_160, 110ms))
  forecast.observe(round_with_zeros(80, 0, 100ms), was_probe: true)
  expect forecast.pause_micros(0) == 156_250
}
