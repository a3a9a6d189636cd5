import ./forecast { Round }
import ./probe

// The machine has 10,240 pages, and a page takes 100 us. With the final list and the margin, a
// pause takes 12.5 ms, and 125 us more for each page.
fn steady_forecast() -> Forecast {
  round = Round {
    pages: 10_240,
    bytes: 10_240 * 4_096,
    copy_time: 1024ms,
    sync_time: 0s,
    round_trip: 0s,
    report_time: 0s,
    changed: 5_000,
    interval: 1s,
  }

  var forecast = Forecast(10_240, 0s, round)
  forecast.observe(round)
  forecast
}

fn planner_for(downtime: Downtime) -> Planner {
  Planner(Machine { name: "web", page_count: 10_240, downtime })
}

// Returns the slowdown for each further round, and the decision that ended them.
fn run_rounds(downtime: Downtime, remaining: [PageTally]) -> (List<Int>, Decision) {
  var planner = planner_for(downtime), slowdowns = List<Int>()
  for pages in remaining {
    decision = planner.decide(steady_forecast(), pages)
    if decision is not :another_round { return (slowdowns, decision) }
    slowdowns.push(planner.slowdown)
  }

  (slowdowns, :another_round)
}

test "a pause that exactly fits is requested, and one that needs a page more isn't" {
  expect run_rounds(50ms, [300]) == ([], :pause(50ms))
  expect run_rounds(50ms, [301]) == ([0], :another_round)
}

test "the source is slowed only after a round that didn't shrink by a fifth" {
  expect run_rounds(50ms, [5_000, 4_000, 3_201, 1_000, 2_000, 300])
    == ([0, 0, 20, 20, 40], :pause(50ms))
}

test "a machine that outruns the copy at every slowdown is abandoned" {
  (slowdowns, decision) = run_rounds(50ms, List.filled(50, 10_240))
  expect slowdowns == [20, 40, 60, 80, 90, 95, 99, 99, 99]
  :abandon(reason) = decision else panic("it wasn't abandoned")
  expect reason.explanation()
    == "too_busy After 10 rounds, and slowed by 99%, the machine changes 5000 pages a second. "
      + "A pause would take 1293 ms, and 50 ms are allowed."
}

test "if even an empty pause wouldn't fit, the explanation blames the downtime" {
  (slowdowns, decision) = run_rounds(12ms, List.filled(50, 10_240))
  expect slowdowns == List.filled(9, 0)
  :abandon(reason) = decision else panic("it wasn't abandoned")
  expect reason.explanation()
    == "downtime_too_short Even with no pages left to copy, a pause would take 13 ms, "
      + "and 12 ms are allowed."
}

test "after a wait, a move gets all of its rounds again, and at most twice" {
  var forecast = steady_forecast(), planner = planner_for(50ms), passes_began = List<Int>()
  forecast.observe(Round { ..forecast.latest, copy_waited: true })
  loop {
    match planner.decide(forecast, if planner.round % 2 == 1 { 500 } else { 900 }) {
      :another_round => {}
      :another_pass => passes_began.push(planner.round)
      :abandon(_) => break
      :pause(_) => panic("no pause fits")
    }
  }

  expect passes_began == [51, 101] and planner.round == 150
}

test "rounds that shrink and grow by turns still end" {
  (slowdowns, decision) =
    run_rounds(50ms, List.filled_by(60, i => if i % 2 == 0 { 500 } else { 900 }))
  expect slowdowns.size == 49
  expect decision is :abandon(:too_busy(50, 99, _, _))
}

// Its latest round took a hundred times as long, so an empty pause is predicted to take 1.25 s.
fn stalled_forecast() -> Forecast {
  var forecast = steady_forecast()
  forecast.observe(Round { ..forecast.latest, copy_time: 102_400ms })
  forecast
}

test "a round that shrinks, or isn't slow, starts the count of slow rounds again" {
  var planner = planner_for(50ms)
  for _ in 0..9 {
    expect planner.decide(stalled_forecast(), 10_240) is :another_round
  }

  (forecast, remaining, slowdown) =
    each((stalled_forecast(), 5_000, 0), (steady_forecast(), 10_240, 20))
  expect planner.decide(forecast, remaining) is :another_round
  for _ in 0..9 {
    expect planner.decide(stalled_forecast(), 10_240) is :another_round
  }

  expect planner.slowdown == slowdown
  expect planner.decide(stalled_forecast(), 10_240) is :abandon(:downtime_too_short(_, false))
}

test "a slow round at the greatest slowdown is measured again before the move is given up on" {
  var planner = planner_for(50ms)
  for _ in 0..9 { _ = planner.decide(steady_forecast(), 10_240) }
  expect planner.decide(stalled_forecast(), 10_240) is :another_round
  expect planner.decide(steady_forecast(), 10_240) is :abandon(:too_busy(11, 99, _, _))
}

test "when the fiftieth round is slow, the downtime is blamed only if the one before was too" {
  var planner = planner_for(50ms)
  for round in 1..49 {
    _ = planner.decide(steady_forecast(), if round % 2 == 1 { 500 } else { 900 })
  }

  (earlier, expected) = each(
    (
      steady_forecast(),
      "too_busy After 50 rounds, and slowed by 99%, the machine changes 5000 pages a second. A pause would take 75 ms",
    ),
    (stalled_forecast(), "downtime_too_short "),
  )
  expect planner.decide(earlier, 500) is :another_round
  :abandon(reason) = planner.decide(stalled_forecast(), 0) else panic("it wasn't abandoned")
  expect reason.explanation().starts_with(expected)
}

fn probe_size(planner: Planner, forecast: Forecast) -> Size {
  probe.for_next_round(planner, forecast)?.size(forecast.page_count) else 0
}

test "a round is larger than the final list only if a delay may be all that's wrong" {
  // With 263 ms, not even a round of every page should do, so that's left for the last try.
  (round_trip, downtime, expected) = each(
    (100ms, 300ms, List.filled(1, 100) + [668]),
    (100ms, 263ms, List.filled(9, 100) + [10_240]),
    (0s, 300ms, List.filled(10, 100)),
  )
  var planner = planner_for(downtime), forecast = stalled_forecast(), sizes = List<Int>()
  while planner.decide(forecast, 0) is :another_round {
    pages = probe_size(planner, forecast)
    sizes.push(pages)
    copy_time = if round_trip > 0s { round_trip + pages * 100us } else { pages * 10ms }
    bytes = pages * 4_096
    forecast.observe(Round { ..forecast.latest, pages, bytes, copy_time, round_trip, changed: 0 })
  }

  expect sizes == expected
}

test "a stall that leaves room for an empty pause is measured again, once a small round is stuck" {
  var planner = planner_for(50ms), forecast = steady_forecast()
  whole = forecast.latest
  forecast.observe(Round { ..whole, copy_time: 3s })
  expect planner.decide(forecast, 50) is :another_round and probe_size(planner, forecast) == 0

  forecast.observe(Round { ..whole, pages: 50, bytes: 50 * 4_096, copy_time: 5ms })
  (remaining, pages) = each((40, 0), (41, 100))
  expect planner.decide(forecast, remaining) is :another_round
  expect probe_size(planner, forecast) == pages
}
