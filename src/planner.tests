import ./forecast { Round }

// The machine has 10,240 pages, and a page takes 100 us. With the final list and the margin, a
// pause takes 12.5 ms, and 125 us more for each page.
fn steady_forecast() -> Forecast {
  round = Round {
    pages: 10_240,
    copy_time: 1024ms,
    sync_time: 0s,
    round_trip: 0s,
    report_time: 0s,
    changed: 5_000,
    interval: 1s,
  }

  var forecast = Forecast(10_240, 0s, round)
  forecast.observe(round)
  forecast
}

fn planner_for(downtime: Downtime) -> Planner {
  Planner(Machine { name: "web", page_count: 10_240, downtime })
}

// Returns the slowdown for each further round, and the decision that ended them.
fn run_rounds(downtime: Downtime, remaining: [PageTally]) -> (List<Int>, Decision) {
  var planner = planner_for(downtime), slowdowns = List<Int>()
  for pages in remaining {
    decision = planner.decide(steady_forecast(), pages)
    if decision is not :another_round { return (slowdowns, decision) }
    slowdowns.push(planner.slowdown)
  }

  (slowdowns, :another_round)
}

test "a pause that exactly fits is requested, and one that needs a page more isn't" {
  expect run_rounds(50ms, [300]) == ([], :pause(50ms))
  expect run_rounds(50ms, [301]) == ([0], :another_round)
}

test "the source is slowed only after a round that didn't shrink by a fifth" {
  expect run_rounds(50ms, [5_000, 4_000, 3_201, 1_000, 2_000, 300])
    == ([0, 0, 20, 20, 40], :pause(50ms))
}

test "a machine that outruns the copy at every slowdown is abandoned" {
  (slowdowns, decision) = run_rounds(50ms, List.filled(50, 10_240))
  expect slowdowns == [20, 40, 60, 80, 90, 95, 99, 99, 99]
  :abandon(reason) = decision else panic("it wasn't abandoned")
  expect reason.explanation()
    == "too_busy After 10 rounds, and slowed by 99%, the machine changes 5000 pages a second. "
      + "A pause would take 1293 ms, and 50 ms are allowed."
}

test "if even an empty pause wouldn't fit, the explanation blames the downtime" {
  (slowdowns, decision) = run_rounds(12ms, List.filled(50, 10_240))
  expect slowdowns == [20, 40, 60, 80, 90, 95, 99, 99, 99]
  :abandon(reason) = decision else panic("it wasn't abandoned")
  expect reason.explanation()
    == "downtime_too_short Even with no pages left to copy, a pause would take 13 ms, "
      + "and 12 ms are allowed."
}

test "after a wait, a move gets all of its rounds again, and at most twice" {
  var forecast = steady_forecast(), planner = planner_for(50ms), passes_began = List<Int>()
  forecast.observe(Round { ..forecast.latest, copy_waited: true })
  loop {
    match planner.decide(forecast, if planner.round % 2 == 1 { 500 } else { 900 }) {
      :another_round => {}
      :another_pass => passes_began.push(planner.round)
      :abandon(_) => break
      :pause(_) => panic("no pause fits")
    }
  }

  expect passes_began == [51, 101] and planner.round == 150
}

test "rounds that shrink and grow by turns still end" {
  (slowdowns, decision) =
    run_rounds(50ms, List.filled_by(60, i => if i % 2 == 0 { 500 } else { 900 }))
  expect slowdowns.size == 49
  expect decision is :abandon(:too_busy(50, 99, _, _))
}
