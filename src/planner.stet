// Decides after each round whether to pause, go on or give up.
import ./forecast { Forecast, PageTally }
import ./machine { Downtime, Machine }
import ./reasons { Reason, Shortfall }

// A pass is a series of rounds whose first copies every page, or those that a resumed move lacks. A
// move gets another only if it would otherwise be given up on after waiting for others' pauses.
const max_passes = 3
const max_rounds_in_pass = 50

// One bad measurement shouldn't end a move, so it takes this many rounds in a row that don't shrink
// at the greatest slowdown.
const max_hopeless_rounds = 3

// A round is slow if it leaves even an empty pause predicted not to fit. That may be a passing
// stall, so it takes this many in a row that don't shrink to end a pass.
const max_slow_rounds = 10

// How much of its time the machine is asked to stand still.
pub type Percent = Int where 0 <= it <= 99

table next_slowdown(current: Percent) -> Percent? {
  0..=60  => current + 20
  61..=89 => 90
  90..=94 => 95
  95..=98 => 99
  else    => none
}

pub type Decision = pause(predicted: Duration) | another_round | another_pass | abandon(Reason)

// What a round that wasn't slow showed of a machine whose pause still didn't fit.
data Busy { changes_per_second: Int, shortfall: Shortfall }

pub type Planner {
  pub readonly downtime: Downtime,
  pub readonly round: Int = 1,  // the one that's under way
  pub readonly pass: Int = 1,
  pub readonly round_in_pass: Int = 1,
  pub readonly slowdown: Percent = 0,
  pub readonly remaining: PageTally,     // what was left to copy when that round began
  pub readonly has_shrunk: Bool = true,  // whether the round before this one did
  hopeless_rounds: Int = 0,
  slow_rounds: Int = 0,     // how many in a row were slow, and didn't shrink
  last_busy: Busy? = none,  // from the round before this one, unless that was slow
}
  // **No endless moves.**
  claim 1 <= @pass <= 3 and 1 <= @round_in_pass <= 50
  claim @round_in_pass <= @round <= 50 * (@pass - 1) + @round_in_pass

  // Slow rounds are counted within a pass, and since the last round that wasn't slow.
  claim 0 <= @slow_rounds < @round_in_pass and (@last_busy is none or @slow_rounds == 0)

pub fn Planner.new(machine: Machine) -> Planner {
  Planner { downtime: machine.downtime, remaining: machine.page_count }
}

// Has the first round judged by the pages that were missing before it, and not by the whole
// machine, unless its report is mostly of what changed while the kept pages were checked. Nor is a
// machine slowed just because ZEROs left that round too small to pause on.
pub fn Planner.note_first_round(edit self, forecast: Forecast, missing: PageTally) {
  round = forecast.latest
  if round.copy_time * 2 >= round.interval and not round.is_small(forecast.page_count) {
    @remaining = missing
  }
}

// The last pass waits for nobody, or a stream of pauses could keep a move from ever ending.
pub fn Planner.gives_way(self) -> Bool { @pass < max_passes }

// Nor does a round that may end its pass wait after its report, or the next pass would be judged by
// what changed in that wait.
pub fn Planner.gives_way_after_report(self) -> Bool {
  @gives_way()
    and @hopeless_rounds < max_hopeless_rounds - 1
    and @slow_rounds < max_slow_rounds - 1
    and @round_in_pass < max_rounds_in_pass
}

// Whether the pass ends if this round is slow too, and doesn't shrink.
pub fn Planner.is_on_last_try(self) -> Bool { @slow_rounds == max_slow_rounds - 1 }

// `remaining` counts every page that's out of date, including those that were postponed.
pub fn Planner.decide(edit self, forecast: Forecast, remaining: PageTally) -> Decision {
  spec was_slow = forecast.pause_micros(0) > (old @downtime).micros()
  spec is_stuck = remaining >= old @remaining or 5 * remaining > 4 * old @remaining

  // **Pausing.** A pause is requested exactly when the predicted copy fits the allowed downtime.
  claim (result is :pause(_))
    == (forecast.pause_micros(forecast.pages_at_pause(remaining)) <= @downtime.micros())

  // The harm to avoid is a pause that the measured speed shows to be too long.
  claim if result is :pause(_) {
    min(remaining, forecast.page_count) * 4_096 * forecast.pace.copy_time.micros()
      <= @downtime.micros() * forecast.pace.bytes
  }

  // **Waiting.** Before the last pass, a machine that waited isn't given up on. One that didn't
  // wait gets no further pass.
  claim if result is :abandon(_) { not forecast.has_waited or @pass == 3 }
  claim if result is :another_pass {
    forecast.has_waited and @pass == old @pass + 1 and not (old self).gives_way_after_report()
  } else {
    @pass == old @pass
  }

  claim if result is :another_round | :another_pass { @round == old @round + 1 }
  claim @downtime == old @downtime

  // **Explaining.** A machine is only called too busy for a round that left it pages to copy.
  claim if result is :abandon(:too_busy(_, _, _, _)) {
    if was_slow { old @last_busy is not none } else { forecast.pages_at_pause(remaining) > 0 }
  }

  claim if result is :another_round {
    if was_slow {
      @last_busy is none
    } else {
      @last_busy is not none and forecast.pages_at_pause(remaining) > 0
    }
  }

  // Only a source that sent a ZERO is told to send PAGEs instead, and only if its round trips fit.
  claim if result is :abandon(:downtime_too_short(_, true)) {
    forecast.latest.has_seen_zero and 2 * forecast.latest.round_trip < @downtime
  }

  // **One slow round** never gets the downtime blamed. Short of the fiftieth, it takes ten in a row
  // that don't shrink to end a pass.
  claim if result is :abandon(:downtime_too_short(_, _)) {
    was_slow and old @last_busy is none and old @round_in_pass > 1
  }

  claim if was_slow and old @round_in_pass < 50 {
    (result is :another_round) == (not is_stuck or old @slow_rounds < 9)
  }

  claim if result is :another_round {
    @slow_rounds == if was_slow and is_stuck { old @slow_rounds + 1 } else { 0 }
  }

  // **Slowing.** If a round left as much as before, the source is slowed further, up to 99%.
  claim if result is :another_round | :another_pass
      and remaining >= old @remaining
      and not was_slow {
    @slowdown > old @slowdown or @slowdown == 99
  }

  // Holding a machine still can't help while even an empty pause wouldn't fit.
  claim if was_slow { @slowdown == old @slowdown }

  claim if result is :another_round { @remaining == remaining }

  // A machine isn't slowed further, or given up on early, while its rounds are shrinking.
  claim if 2 * remaining < old @remaining {
    @slowdown == old @slowdown
      and (result is :pause(_) | :another_round or old @round_in_pass == 50)
  }

  pages = forecast.pages_at_pause(remaining)
  predicted = forecast.pause_micros(pages)
  if predicted <= @downtime.micros() { return :pause(Int(predicted) * 1us) }

  is_slow = forecast.is_slow(@downtime)
  has_shrunk = is_shrinking(@remaining, remaining)
  slow_rounds = if is_slow and not has_shrunk { @slow_rounds + 1 } else { 0 }
  if has_shrunk {
    @hopeless_rounds = 0
  } else if next_slowdown(@slowdown) is some(slower) {
    if not is_slow { @slowdown = slower }
    @hopeless_rounds = 0
  } else {
    @hopeless_rounds += 1
  }

  busy = Busy {
    changes_per_second: forecast.latest.changes_per_second(),
    shortfall: Shortfall(predicted, @downtime),
  }

  // A slow round is no evidence that the machine is too busy, so the next one has to show that.
  is_hopeless =
    slow_rounds >= max_slow_rounds or (not is_slow and @hopeless_rounds >= max_hopeless_rounds)
  if is_hopeless or @round_in_pass == max_rounds_in_pass {
    if forecast.has_waited and @gives_way() {
      self = Planner {
        downtime: @downtime,
        round: @round + 1,
        pass: @pass + 1,
        slowdown: @slowdown,
        remaining: forecast.page_count,
      }

      return :another_pass
    }

    // If only this round was slow, the one before it shows why the rounds ran out.
    shown = (if is_slow { @last_busy } else { some(busy) }) else {
      shortfall = Shortfall(forecast.pause_micros(0), @downtime)
      return :abandon(:downtime_too_short(shortfall, forecast.lacks_data(@downtime)))
    }

    return :abandon(:too_busy(@round, @slowdown, shown.changes_per_second, shown.shortfall))
  }

  @slow_rounds = slow_rounds
  @has_shrunk = has_shrunk
  @last_busy = if is_slow { none } else { busy }
  @round += 1
  @round_in_pass += 1
  @remaining = remaining
  :another_round
}

// A round has to remove a fifth of what's left. At that rate, 50 leave 1 page in 70,000.
fn is_shrinking(before: PageTally, after: PageTally) -> Bool {
  after < before and 5 * after <= 4 * before
}
