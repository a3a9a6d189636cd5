// Conducts one move, from its first round to its end.
import io
import tasks
import server/config
import server/listener { Connection, EndReason }
import ./backlog { Backlog }
import ./forecast { Forecast, Round }
import ./image { Image, Sealed }
import ./machine { Machine }
import ./moves
import ./pages { Mismatch }
import ./planner { Planner }
import ./priority
import ./protocol { outcome_line }
import ./reasons { Reason }
import ./records { database, MoveId }
import ./source

// What a move keeps in memory for each page: its stamp, its activity and its place in a few lists.
const memory_per_page = 96

type Transfer {
  id: MoveId,
  machine: Machine,
  image: Image,
  backlog: Backlog,
  planner: Planner,
  last_report: MonotonicTime,
  last_wait: Duration,  // how long it waited for others' pauses just before the next round
  stale: List<Int>,
}

pub fn run(edit connection: Connection, folder: Path, machine: Machine) {
  // **Pausing.** The source is asked to pause at most once, and only if the planner said so.
  claim copy_in_pause.calls.size <= 1
  claim before copy_in_pause(_, _, predicted) {
    any Planner.decide(planner, _, _) returned decision {
      decision == :pause(predicted) and planner.downtime == machine.downtime
    }
  }

  // **Takeover.** It follows the sealing of an image, none of whose writes or syncs failed.
  claim before moves.take_over(_) {
    Image.seal returned _ and Image.put never failed and Image.sync never failed
  }

  attempt = moves.begin(folder, machine.name)
  id = attempt.id
  connection.send("ACCEPTED {id.attempt}\n")
  sealed = copy_memory(edit connection, folder, id, machine) catch e {
    reason = match e {
      Reason(given) => given
      Mismatch(mismatch) => Reason.mismatch(mismatch.number)
      io.Error(failure) => Reason.disk("{failure.reason}")
      EndReason(ending) => reason_for(ending)
    }

    // A shutdown cancels this task.
    return as_cleanup(() => abandon(edit connection, folder, id, reason))
  }

  connection.send(outcome_line(id.attempt, moves.take_over(sealed)))
  connection.flush()  // The machine is paused until this arrives.
  connection.mark_idle()
}

fn abandon(edit connection: Connection, folder: Path, id: MoveId, reason: Reason) {
  // Only this connection could take the machine over, so the source needn't wait for the record.
  {
    connection.send(outcome_line(id.attempt, :abandoned(reason.explanation())))
    connection.flush()
    connection.mark_idle()
  } catch _ {}  // The source may be gone, and the reason still has to be saved.

  moves.abandon(folder, id, reason)
}

fn reason_for(ending: EndReason) -> Reason {
  match ending {
    :idle => :silent
    :draining => :shutdown
    :full => :no_memory
    :too_long => :protocol("A line is too long.")
    :closed | :aborted | :stopped(_) => :interrupted
  }
}

fn copy_memory(edit connection: Connection, folder: Path, id: MoveId, machine: Machine) -> Sealed {
  last_wait = priority.wait_for_pauses()  // Making a large machine's tables holds up the core.
  if not config.has_memory_for_growth(machine.page_count * memory_per_page) {
    fail Reason.no_memory
  }

  var transfer = Transfer {
    id,
    machine,
    image: image.create(folder, id, machine.page_count),
    backlog: Backlog(machine.page_count),
    planner: Planner(machine),
    last_report: Clock.monotonic(),
    last_wait,
    stale: every_page(machine),
  }

  predicted = transfer.copy_until_pause_fits(edit connection)
  source.within_limit(
    machine.downtime,
    :overran(machine.downtime),
    () => copy_in_pause(edit connection, edit transfer.image, predicted),
  )
}

fn every_page(machine: Machine) -> List<Int> {
  List.filled_by(machine.page_count, number => number)
}

fn copy_in_pause(edit connection: Connection, edit image: Image, predicted: Duration) -> Sealed {
  priority.reserve(predicted)
  connection.send("PAUSE {predicted.micros().ceil_div(1_000)}\n")
  source.receive_final_list(edit connection, edit image)
  source.ask_for_pages(edit connection, "FINISH", image.pages.differing())
  source.receive_last_pages(edit connection, edit image)
  image.seal()
}

// Runs rounds while the machine keeps working. Returns the predicted length of the pause.
fn Transfer.copy_until_pause_fits(edit self, edit connection: Connection) -> Duration {
  claim if succeeds { Image.put never failed and Image.sync never failed }

  // **Remaining pages.** The planner is told how many pages the latest round left missing, or older
  // than any report said.
  claim before Planner.decide(_, _, remaining) {
    last Transfer.run_round(now, _, _, _) returned _
      and remaining == now.backlog.out_of_date(now.image.pages.held).size
      and source.has_every_change(now.backlog)
  }

  empty_sync = @sync()
  var forecast = Forecast(@machine.page_count, empty_sync, @run_round(edit connection))
  loop {
    invariant last Transfer.run_round(now, _, _, _) returned _
      and identical(now.backlog, @backlog)
      and now.image.pages.held == @image.pages.held
    invariant @stale == @backlog.out_of_date(@image.pages.held)
      and source.has_every_change(@backlog)

    if database.state().outcome(@id) is not some(:moving) { fail Reason.canceled }
    match @planner.decide(forecast, @stale.size) {
      :pause(predicted) => return predicted
      :abandon(reason) => fail reason
      :another_pass => {
        @stale = every_page(@machine)
        forecast = Forecast(@machine.page_count, empty_sync, @run_round(edit connection))
      }
      :another_round => {
        max_postponed = forecast.pages_to_spare(@machine.downtime)
        forecast.observe(@run_round(edit connection, max_postponed, forecast.pages_to_measure()))
      }
    }
  }
}

// Copies the stale pages but the busiest, and then finds out which are stale now.
fn Transfer.run_round(
  edit self,
  edit connection: Connection,
  max_postponed: Size = 0,
  min_pages: Size = 0,
) -> Round {
  claim if succeeds { @stale == @backlog.out_of_date(@image.pages.held) }
  claim if succeeds {
    source.has_every_change(@backlog) and @backlog.remembers(old @backlog)
  }

  // The whole report is read.
  claim if succeeds {
    source.ask_for_report returned result.changed
      and protocol.parse_change.calls.size == result.changed
  }

  due = @backlog.without_busiest(@stale, max_postponed)
  postponed = @stale.size - due.size
  wanted = @backlog.padded_to(due, min_pages)
  start_waited = @last_wait > 0s

  // A source that doesn't wait to be asked has had the last wait to send in.
  has_head_start = start_waited and source.has_sent_ahead(edit connection)
  began = if has_head_start { Clock.monotonic() - @last_wait } else { Clock.monotonic() }
  source.ask_for_pages(edit connection, "SEND {@planner.round} {@planner.slowdown}", wanted)
  has_waited = source.receive_pages(edit connection, edit @image, wanted, @planner.gives_way())

  // The sync comes before the report, so that the report is fresh when the decision is made.
  sync_time = @sync()
  asked = Clock.monotonic()
  changed = source.ask_for_report(edit connection, @machine.page_count)
  round_trip = Clock.monotonic() - asked
  source.receive_report(edit connection, edit @backlog, changed, @machine.page_count)

  // This scan holds up the core, if the machine is large.
  @last_wait = if @planner.gives_way_after_report() { priority.wait_for_pauses() } else { 0s }
  @stale = @backlog.stale_pages(@image.pages.held)

  round = Round {
    pages: wanted.size,
    copy_time: asked - began,
    sync_time,
    round_trip,
    report_time: Clock.monotonic() - asked,
    changed,
    interval: asked - replace(edit @last_report, asked),
    copy_waited: has_head_start or has_waited,
    report_waited: @last_wait > 0s,
    start_waited,
  }

  Log.line(
    "{@id} round {@planner.round}: copied {round.pages} pages in {round.copy_time}, postponed {postponed}, slowdown {@planner.slowdown}%, {round.changes_per_second()} changes a second, {@stale.size} remain"
  )
  round
}

// Returns how long it took.
fn Transfer.sync(edit self) -> Duration {
  began = Clock.monotonic()
  @image.sync()
  Clock.monotonic() - began
}
