// Decides after each round whether to pause, go on or give up.
import ./forecast { Forecast, PageTally }
import ./machine { Downtime, Machine }
import ./reasons { Reason, Shortfall }

// A pass is a series of rounds whose first copies every page, or those that a resumed move lacks. A
// move gets another only if it would otherwise be given up on after waiting for others' pauses.
const max_passes = 3
const max_rounds_in_pass = 50

// One bad measurement shouldn't end a move, so it takes this many rounds in a row that don't shrink
// at the greatest slowdown.
const max_hopeless_rounds = 3

// A round is slow if it leaves even an empty pause predicted not to fit. That may be a passing
// stall, so it takes this many in a row that don't shrink to end a pass.
const max_slow_rounds = 10

// How much of its time the machine is asked to stand still.
pub type Percent = Int where 0 <= it <= 99

table next_slowdown(current: Percent) -> Percent? {
  0..=60  => current + 20
  61..=89 => 90
  90..=94 => 95
  95..=98 => 99
  else    => none
}

pub type Decision = pause(predicted: Duration) | another_round | another_pass | abandon(Reason)

// What a round that wasn't slow showed of a machine whose pause still didn't fit.
data Busy { changes_per_second: Int, shortfall: Shortfall }

// What a round showed, if its pause didn't fit. The defaults stand in before a pass's first round.
data Verdict {
  has_shrunk: Bool = true,
  busy: Busy? = none,  // none if the round was slow

  // How many rounds in a row, up to this one, didn't shrink and were slow, and how many didn't
  // shrink at the greatest slowdown.
  slow_rounds: Int = 0,
  hopeless_rounds: Int = 0,
}

fn Verdict.is_slow(self) -> Bool { @busy is none }

pub type Planner {
  pub readonly downtime: Downtime,
  pub readonly round: Int = 1,  // the one that's under way
  pub readonly pass: Int = 1,
  pub readonly round_in_pass: Int = 1,
  pub readonly slowdown: Percent = 0,
  pub readonly left_before: PageTally,  // how many pages were left to copy when that round began
  previous: Verdict = Verdict {},       // on the round before it
}
  // **No endless moves.**
  claim 1 <= @pass <= 3 and 1 <= @round_in_pass <= 50
  claim @round_in_pass <= @round <= 50 * (@pass - 1) + @round_in_pass

  // Slow rounds are counted within a pass, and since the last round that wasn't slow.
  claim 0 <= @previous.slow_rounds < @round_in_pass
    and (@previous.busy is none or @previous.slow_rounds == 0)

pub fn Planner.new(machine: Machine) -> Planner {
  Planner { downtime: machine.downtime, left_before: machine.page_count }
}

// Has the first round judged by the pages that were missing before it, and not by the whole
// machine, unless its report is mostly of what changed while the kept pages were checked. Nor is a
// machine slowed just because ZEROs left that round too small to pause on.
pub fn Planner.note_first_round(edit self, forecast: Forecast, missing: PageTally) {
  round = forecast.latest
  if round.copy_time * 2 >= round.interval and not round.is_small(forecast.page_count) {
    @left_before = missing
  }
}

// The last pass waits for nobody, or a stream of pauses could keep a move from ever ending.
pub fn Planner.gives_way(self) -> Bool { @pass < max_passes }

// Nor does a round that may end its pass wait after its report, or the next pass would be judged by
// what changed in that wait.
pub fn Planner.gives_way_after_report(self) -> Bool {
  @gives_way()
    and @previous.hopeless_rounds < max_hopeless_rounds - 1
    and @previous.slow_rounds < max_slow_rounds - 1
    and @round_in_pass < max_rounds_in_pass
}

// Whether the round before this one shrank.
pub fn Planner.has_shrunk(self) -> Bool { @previous.has_shrunk }

// Whether the pass ends if this round is slow too, and doesn't shrink.
pub fn Planner.is_on_last_try(self) -> Bool { @previous.slow_rounds == max_slow_rounds - 1 }

// `remaining` counts every page that's out of date, including those that were postponed.
pub fn Planner.decide(edit self, forecast: Forecast, remaining: PageTally) -> Decision {
  spec was_slow = forecast.pause_micros(0) > (old @downtime).micros()
  spec is_stuck = remaining >= old @left_before or 5 * remaining > 4 * old @left_before

  // **Pausing.** A pause is requested exactly when the predicted copy fits the allowed downtime.
  claim (result is :pause(_))
    == (forecast.pause_micros(forecast.pages_at_pause(remaining)) <= @downtime.micros())

  // The harm to avoid is a pause that the measured speed shows to be too long.
  claim if result is :pause(_) {
    min(remaining, forecast.page_count) * 4_096 * forecast.pace.copy_time.micros()
      <= @downtime.micros() * forecast.pace.bytes
  }

  // **Waiting.** Before the last pass, a machine that waited isn't given up on. One that didn't
  // wait gets no further pass.
  claim if result is :abandon(_) { not forecast.has_waited or @pass == 3 }
  claim if result is :another_pass {
    forecast.has_waited and @pass == old @pass + 1 and not (old self).gives_way_after_report()
  } else {
    @pass == old @pass
  }

  claim if result is :another_round | :another_pass { @round == old @round + 1 }
  claim @downtime == old @downtime

  // **Explaining.** A machine is only called too busy for a round that left it pages to copy.
  claim if result is :abandon(:too_busy(_, _, _, _)) {
    if was_slow { old @previous.busy is not none } else { forecast.pages_at_pause(remaining) > 0 }
  }

  claim if result is :another_round {
    if was_slow {
      @previous.busy is none
    } else {
      @previous.busy is not none and forecast.pages_at_pause(remaining) > 0
    }
  }

  // Only a source that sent a ZERO is told to send PAGEs instead, and only if its round trips fit.
  claim if result is :abandon(:downtime_too_short(_, true)) {
    forecast.latest.has_seen_zero and 2 * forecast.latest.round_trip < @downtime
  }

  // **One slow round** never gets the downtime blamed. Short of the fiftieth, it takes ten in a row
  // that don't shrink to end a pass.
  claim if result is :abandon(:downtime_too_short(_, _)) {
    was_slow and old @previous.busy is none and old @round_in_pass > 1
  }

  claim if was_slow and old @round_in_pass < 50 {
    (result is :another_round) == (not is_stuck or old @previous.slow_rounds < 9)
  }

  claim if result is :another_round {
    @previous.slow_rounds == if was_slow and is_stuck { old @previous.slow_rounds + 1 } else { 0 }
  }

  // **Slowing.** If a round left as much as before, the source is slowed further, up to 99%.
  claim if result is :another_round | :another_pass
      and remaining >= old @left_before
      and not was_slow {
    @slowdown > old @slowdown or @slowdown == 99
  }

  // Holding a machine still can't help while even an empty pause wouldn't fit.
  claim if was_slow { @slowdown == old @slowdown }

  claim if result is :another_round { @left_before == remaining }

  // A machine isn't slowed further, or given up on early, while its rounds are shrinking.
  claim if 2 * remaining < old @left_before {
    @slowdown == old @slowdown
      and (result is :pause(_) | :another_round or old @round_in_pass == 50)
  }

  predicted = forecast.pause_micros(forecast.pages_at_pause(remaining))
  if predicted <= @downtime.micros() { return :pause(Int(predicted) * 1us) }

  verdict = @judge(forecast, remaining, Shortfall(predicted, @downtime))
  @adjust_slowdown(verdict)
  if not @ends_pass(verdict) {
    @begin_round(verdict, remaining)
    :another_round
  } else if forecast.has_waited and @gives_way() {
    @begin_pass(forecast.page_count)
    :another_pass
  } else {
    :abandon(@reason_to_give_up(verdict, forecast))
  }
}

fn Planner.judge(self, forecast: Forecast, remaining: PageTally, shortfall: Shortfall) -> Verdict {
  is_slow = forecast.is_slow(@downtime)
  is_stuck = not is_shrinking(@left_before, remaining)
  is_slowest = next_slowdown(@slowdown) is none
  busy = Busy { changes_per_second: forecast.latest.changes_per_second(), shortfall }
  Verdict {
    has_shrunk: not is_stuck,
    busy: if is_slow { none } else { busy },
    slow_rounds: if is_stuck and is_slow { @previous.slow_rounds + 1 } else { 0 },
    hopeless_rounds: if is_stuck and is_slowest { @previous.hopeless_rounds + 1 } else { 0 },
  }
}

fn Planner.adjust_slowdown(edit self, verdict: Verdict) {
  if verdict.has_shrunk or verdict.is_slow() { return }
  if next_slowdown(@slowdown) is some(slower) { @slowdown = slower }
}

// A slow round is no evidence that the machine is too busy, so the next one has to show that.
fn Planner.ends_pass(self, verdict: Verdict) -> Bool {
  verdict.slow_rounds >= max_slow_rounds
    or (verdict.hopeless_rounds >= max_hopeless_rounds and not verdict.is_slow())
    or @round_in_pass == max_rounds_in_pass
}

fn Planner.begin_round(edit self, verdict: Verdict, remaining: PageTally) {
  proved require @round_in_pass < max_rounds_in_pass
  proved require 0 <= verdict.slow_rounds <= @round_in_pass
  proved require verdict.busy is none or verdict.slow_rounds == 0

  @round += 1
  @round_in_pass += 1
  @left_before = remaining
  @previous = verdict
}

// The round's number and the slowdown carry on.
fn Planner.begin_pass(edit self, page_count: PageTally) {
  proved require @pass < max_passes

  @round += 1
  @pass += 1
  @round_in_pass = 1
  @left_before = page_count
  @previous = Verdict {}
}

// If only the latest round was slow, the one before it shows why the rounds ran out.
fn Planner.reason_to_give_up(self, verdict: Verdict, forecast: Forecast) -> Reason {
  match verdict.busy else @previous.busy {
    some(busy) => :too_busy(@round, @slowdown, busy.changes_per_second, busy.shortfall)
    none => :downtime_too_short(
      Shortfall(forecast.pause_micros(0), @downtime),
      forecast.lacks_data(@downtime),
    )
  }
}

// A round has to remove a fifth of what's left. At that rate, 50 leave 1 page in 70,000.
fn is_shrinking(before: PageTally, after: PageTally) -> Bool {
  after < before and 5 * after <= 4 * before
}
