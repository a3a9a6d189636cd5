// Runs and measures the rounds of a move, while its machine keeps working.
part of transfer

// Runs rounds while the machine keeps working. Returns the predicted length of the pause.
fn Transfer.copy_until_pause_fits(edit self, edit connection: Connection) -> Duration {
  proved require is_increasing(@stale)
  claim if succeeds { Image.put never failed and Image.sync never failed }
  claim if succeeds { @image.is_later(old @image) }

  // **Remaining pages.** The planner is told how many pages the latest round left missing, or older
  // than any report said.
  claim before Planner.decide(_, _, remaining) {
    last Transfer.run_round(now, _, _, _) returned _
      and remaining == now.backlog.out_of_date(now.image.pages.held).size
      and source.has_every_change(now.backlog)
  }

  // **Measuring.** The forecast has what the latest round measured, and the speed of a real round.
  claim before Planner.decide(_, forecast, _) {
    last Transfer.run_round returned latest
      and forecast.latest == latest
      and Transfer.run_round returned forecast.pace
      and forecast.page_count == old @machine.page_count
  }

  // However few pages were missing, the first speed comes from a round that asked for as much as
  // the final list.
  claim before Forecast.new(page_count, _, first) { first.pages * 4_096 >= page_count * 40 }

  // **Waiting.** The planner hears of a wait if any round of this pass had one.
  claim before Planner.decide(planner, forecast, _) {
    if has_waited_in_pass(planner.pass) { forecast.has_waited }
  }

  claim before Transfer.run_round(transfer, _, _, _) {
    if last Transfer.run_round(earlier, _, _, _) returned _ {
      transfer.has_just_waited == earlier.has_just_waited
        and transfer.last_report == earlier.last_report
    } else {
      transfer.has_just_waited == old @has_just_waited and transfer.last_report == old @last_report
    }
  }

  // The third pass waits for nobody.
  claim before Waiter.give_way(_) {
    every Planner.decide(planner, _, _) returned _ { planner.pass < 3 }
  }

  // **No endless moves.**
  claim before Transfer.run_round(_, _, _, _) { Transfer.run_round.calls.size < 150 }

  empty_sync = @sync()
  missing = @stale.size
  first = @run_round(edit connection, as_probe: :as_large_as_list)
  var forecast = Forecast(@machine.page_count, empty_sync, first)
  @planner.note_first_round(forecast, missing)
  loop {
    invariant if has_waited_in_pass(@planner.pass) { forecast.has_waited }
    invariant every Transfer.run_round(then, _, _, _) returned _ {
      then.planner.pass <= @planner.pass
    }

    invariant every Planner.decide(planner, _, _) returned _ { planner.pass <= @planner.pass }
    invariant Transfer.run_round.calls.size <= @planner.round
    invariant last Transfer.run_round returned latest and forecast.latest == latest
    invariant Transfer.run_round returned forecast.pace and is_increasing(@stale)
    invariant last Transfer.run_round(now, _, _, _) returned _
      and identical(now.backlog, @backlog)
      and now.has_just_waited == @has_just_waited
      and now.last_report == @last_report
      and now.image.pages.held == @image.pages.held
    invariant @stale == @backlog.out_of_date(@image.pages.held)
      and source.has_every_change(@backlog)

    if moves.has_ended(@id) { fail Reason.canceled }
    if listener.is_stopping() { fail Reason.shutdown }
    match @planner.decide(forecast, @stale.size) {
      :pause(predicted) => return predicted
      :abandon(reason) => fail reason
      :another_pass => {
        @stale = every_page(@machine)
        forecast = Forecast(@machine.page_count, empty_sync, @run_round(edit connection))
      }
      :another_round => {
        max_postponed = forecast.pages_to_spare(@machine.downtime)
        next_probe = probe.for_next_round(@planner, forecast)
        round = @run_round(edit connection, max_postponed, next_probe)
        forecast.observe(round, was_probe: next_probe is not none)
      }
    }
  }
}

spec fn has_waited_in_pass(pass: Int) -> Bool {
  any Transfer.run_round(transfer, _, _, _) returned round {
    transfer.planner.pass == pass
      and (round.start_waited or round.copy_waited or round.report_waited)
  }
}

// Copies the stale pages but the busiest, and then finds out which are stale now.
fn Transfer.run_round(
  edit self,
  edit connection: Connection,
  max_postponed: Size = 0,
  as_probe: Probe? = none,
) -> Round {
  proved require is_increasing(@stale)
  claim if succeeds { Image.put never failed and Image.sync never failed }
  claim if succeeds {
    @stale == @backlog.out_of_date(@image.pages.held) and is_increasing(@stale)
  }

  claim if succeeds {
    source.has_every_change(@backlog) and @backlog.remembers(old @backlog)
  }

  // **Measuring.** The speed comes from the pages that were asked for, each counted once, and from
  // all the time that the source had to send them in.
  claim before Transfer.copy_pages(_, _, wanted, _) { is_increasing(wanted) }
  claim if succeeds {
    any Transfer.copy_pages(_, _, wanted, _) returned copied {
      result.pages == wanted.size
        and result.bytes == copied.bytes
        and result.sync_time == copied.sync_time
        and any head_start_of(_, since) returned lead {
          since == old @last_report and result.copy_time == copied.time + (lead else 0s)
        }
    }
  }

  claim if succeeds {
    any Transfer.take_report(_, _, _) returned report {
      result.round_trip == report.round_trip
        and result.report_time == report.time
        and result.changed == report.changed
        and result.interval == report.interval
    }
  }

  // **Waiting.** Every wait in the round, or just before it, is marked as one.
  claim if succeeds {
    result.start_waited == old @has_just_waited
      and result.report_waited == @has_just_waited
      and (result.copy_waited or result.report_waited)
        == (priority.has_waited() or had_head_start(old @has_just_waited))
  }

  claim if succeeds {
    every Transfer.copy_pages(_, _, _, waiter) returned _ {
      result.copy_waited == (waiter.has_waited or had_head_start(old @has_just_waited))
    }
  }

  claim if succeeds {
    any Transfer.take_report(now, _, waiter) returned _ {
      @has_just_waited == waiter.has_waited and @last_report == now.last_report
    }
  }

  claim if old @planner.pass == 3 { Waiter.give_way never called }

  (wanted, postponed) = @choose_pages(max_postponed, as_probe)
  head_start = head_start_of(edit connection, @last_report)
  var in_copy = Waiter(), in_report = Waiter()
  copied = @copy_pages(edit connection, wanted, edit in_copy)
  if copied.has_zero { @has_seen_zero = true }
  report = @take_report(edit connection, edit in_report)
  start_waited = replace(edit @has_just_waited, in_report.has_waited)
  round = Round {
    pages: wanted.size,
    bytes: copied.bytes,
    copy_time: (head_start else 0s) + copied.time,
    sync_time: copied.sync_time,
    round_trip: report.round_trip,
    report_time: report.time,
    changed: report.changed,
    interval: report.interval,
    copy_waited: (head_start is not none and start_waited) or in_copy.has_waited,
    report_waited: in_report.has_waited,
    start_waited,
    has_seen_zero: @has_seen_zero,
  }

  Log.line(
    "{@id} round {@planner.round}: copied {round.pages} pages in {round.copy_time}, postponed {postponed}, slowdown {@planner.slowdown}%, {round.changes_per_second()} changes a second, {@stale.size} remain"
  )
  round
}

// Returns the next round's pages, and how many stale ones it leaves out.
fn Transfer.choose_pages(self, max_postponed: Size, as_probe: Probe?) -> (List<Int>, Int) {
  proved require is_increasing(@stale)
  claim if succeeds { is_increasing(result.0) }

  backlog = @backlog
  stale = @stale
  held = @image.pages.held
  has_seen_zero = @has_seen_zero
  due = list_aside(stale.size, () => backlog.without_busiest(stale, max_postponed))
  prove is_increasing(due)
  postponed = stale.size - due.size
  chosen = as_probe else return (due, postponed)
  (list_aside(held.size, () => chosen.pad(due, held, has_seen_zero)), postponed)
}

// A source that doesn't wait to be asked may have been sending ever since it last reported,
// whatever held the server up. Returns none for one that has sent nothing yet.
fn head_start_of(edit connection: Connection, since: MonotonicTime) -> Duration? {
  claim if succeeds {
    match result {
      none => source.has_sent_ahead returned false
      some(time) => has_timed(since, time)
    }
  }

  if source.has_sent_ahead(edit connection) { Clock.monotonic() - since } else { none }
}

// Whether the source may have used a wait before the round to send pages in.
spec fn had_head_start(has_just_waited: Bool) -> Bool {
  has_just_waited and head_start_of never returned none
}

// The measurements of a round's two halves, which `Round` describes.
data Copied { bytes: Size, has_zero: Bool, time: Duration, sync_time: Duration }
data Report { changed: PageTally, round_trip: Duration, time: Duration, interval: Duration }

fn Transfer.copy_pages(
  edit self,
  edit connection: Connection,
  wanted: [Int],
  edit waiter: Waiter,
) -> Copied {
  claim before source.ask_for_pages(_, _, asked) { asked == wanted and Clock.monotonic called }
  claim if succeeds {
    every number in wanted { source.has_arrived(number) }
  }

  claim if succeeds {
    any source.receive_pages(_, _, owed, _, _) returned received {
      owed == wanted and result.bytes == received.bytes and result.has_zero == received.has_zero
    }
  }

  // Its time runs from before the pages are asked for until they're on disk, with nothing taken
  // off.
  claim if succeeds {
    first_reading() is some(began) and after source.receive_pages(_, _, _, _, _) returned _ {
      Image.sync returned _ and after Image.sync(_) returned _ { has_timed(began, result.time) }
    }
  }

  claim if succeeds { waiter.has_noted_waits(old waiter) }
  claim before source.receive_pages(_, _, _, gives_way, _) { gives_way == (old @planner.pass < 3) }

  began = Clock.monotonic()
  prove first_reading() == began
  source.ask_for_pages(edit connection, "SEND {@planner.round} {@planner.slowdown}", wanted)
  received =
    source.receive_pages(edit connection, edit @image, wanted, @planner.gives_way(), edit waiter)

  // The sync comes before the report, so that the report is fresh when the decision is made.
  sync_time = @sync()
  time = Clock.monotonic() - began
  Copied { bytes: received.bytes, has_zero: received.has_zero, time, sync_time }
}

fn Transfer.take_report(edit self, edit connection: Connection, edit waiter: Waiter) -> Report {
  claim if succeeds { @stale == @backlog.out_of_date(@image.pages.held) }
  claim if succeeds {
    source.has_every_change(@backlog) and @backlog.remembers(old @backlog)
  }

  // The whole report is read.
  claim if succeeds {
    source.ask_for_report returned result.changed
      and protocol.parse_change.calls.size == result.changed
  }

  // Its times run from before the report is asked for.
  claim before source.ask_for_report(_, _) { Clock.monotonic called }
  claim if succeeds {
    first_reading() is some(asked)
      and result.interval == asked - old @last_report
      and @last_report == asked
      and after source.ask_for_report(_, _) returned _ { has_timed(asked, result.round_trip) }
      and after find_stale(_, _) returned _ { has_timed(asked, result.time) }
  }

  claim if succeeds { waiter.has_noted_waits(old waiter) }

  asked = Clock.monotonic()
  changed = source.ask_for_report(edit connection, @machine.page_count)
  round_trip = Clock.monotonic() - asked
  prove first_reading() == asked
  source.receive_report(
    edit connection,
    edit @backlog,
    changed,
    @machine.page_count,
    @planner.gives_way(),
    edit waiter,
  )
  @stale = find_stale(@backlog, @image.pages)

  // This comes last, so that the machine isn't paused in a pause that began during the scan.
  if @planner.gives_way_after_report() { waiter.give_way() }

  interval = asked - replace(edit @last_report, asked)
  Report { changed, round_trip, time: Clock.monotonic() - asked, interval }
}

// Returns how long it took.
fn Transfer.sync(edit self) -> Duration {
  began = Clock.monotonic()
  @image.sync()
  Clock.monotonic() - began
}
