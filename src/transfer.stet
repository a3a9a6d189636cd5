// Conducts one move, from its first round to its end.
part rounds

import io
import tasks
import server/listener { Connection, EndReason }
import ./backlog { Backlog, is_increasing, no_activity }
import ./bulk { aside, list_aside }
import ./forecast { Forecast, PageTally, Round }
import ./image { Image, ImageFile, Remains, Sealed }
import ./kept
import ./machine { Machine, PageCount, Verb }
import ./memory
import ./moves { Attempt }
import ./pages { all_match, Mismatch, Pages }
import ./planner { Planner }
import ./priority { Waiter }
import ./probe { Probe }
import ./protocol { outcome_line }
import ./reasons { Reason }
import ./records { MoveId }
import ./source
import ./space
import ./timing { first_reading, has_timed }

type Transfer {
  id: MoveId,
  machine: Machine,
  image: Image,
  backlog: Backlog,
  planner: Planner,
  last_report: MonotonicTime,  // when it was asked for, or at first when the move began
  has_just_waited: Bool,       // for another's pause, during or since that report
  stale: List<Int>,
  has_seen_zero: Bool = false,  // for a page that a round asked for
}

pub fn run(edit connection: Connection, folder: Path, machine: Machine, verb: Verb) {
  // **Pausing.** The source is asked to pause at most once, and only if the planner said so.
  claim copy_in_pause.calls.size <= 1
  claim before copy_in_pause(_, _, predicted) {
    any Planner.decide(planner, _, _) returned decision {
      decision == :pause(predicted) and planner.downtime == machine.downtime
    }
  }

  // **Takeover.** It follows the sealing of an image, none of whose writes or syncs failed.
  claim before moves.take_over(_) {
    Image.seal returned _ and Image.put never failed and Image.sync never failed
  }

  // That image is this move's, and all of the machine's pages match the list that the source sent.
  // The source's last word was COMMIT.
  claim before moves.take_over(sealed) {
    any moves.begin(_, begun, _) returned attempt { begun == machine and attempt.id == sealed.id }
      and is_ready(sealed, machine.page_count)
  }

  // **One ending.** A move is given up on or taken over, and never both. The source hears of a
  // takeover only once that's on record.
  claim abandon never called or moves.take_over never called
  claim before moves.abandon(ended, _, _) {
    any moves.begin(_, _, _) returned attempt { attempt.id == ended.id }
  }

  claim if succeeds { moves.abandon called or moves.take_over returned _ }
  claim before outcome_line(_, told) {
    if moves.take_over called { moves.take_over returned told } else { told is :abandoned(_) }
  }

  began = Clock.monotonic()  // The source may already be sending.
  attempt = moves.begin(folder, machine, verb)
  id = attempt.id
  connection.send("ACCEPTED {id.attempt}\n")
  var remains: Remains? = none
  sealed = tasks.cancel_when(
    () => copy_memory(edit connection, attempt, machine, began, edit remains),
    () => moves.wait_for_ending(id),
  ) catch e {
    reason = match e {
      // A SETTLE or a shutdown cancels the copy, which then fails at whatever it was waiting for.
      _ if moves.has_ended(id) => Reason.canceled
      _ if listener.is_stopping() and tasks.is_canceled() => Reason.shutdown
      Reason(given) => given
      Mismatch(mismatch) => Reason.mismatch(mismatch.number)
      io.Error { reason: :changed, .. } => Reason.disk("another program changed it")
      io.Error(failure) => Reason.disk("{failure.reason}")
      EndReason(ending) => reason_for(ending)
    }

    if verb is :move { remains = none }  // Its pages won't be kept, so they needn't be synced.
    return as_cleanup(() => abandon(edit connection, attempt, reason, remains))
  }

  connection.send(outcome_line(id.attempt, moves.take_over(sealed)))
  connection.flush()  // The machine is paused until this arrives.
  connection.mark_idle()
}

spec fn is_ready(sealed: Sealed, page_count: Int) -> Bool {
  source.has_committed()
    and any Image.seal(image) returned seal {
      seal.id == sealed.id
        and image.pages.held.size == page_count
        and all_match(image.pages)
        and any source.receive_final_list(connection, _) returned _ {
          source.is_sent_final_list(connection, image.pages.final_list)
        }
    }
}

// Only this connection could take the machine over, so the source needn't wait for the record. Nor
// does the next attempt wait for a source that isn't reading.
fn abandon(edit connection: Connection, attempt: Attempt, reason: Reason, remains: Remains?) {
  _ = tasks.all(
    () => {
      {
        connection.send(outcome_line(attempt.id.attempt, :abandoned(reason.explanation())))
        connection.flush()
        connection.mark_idle()
      } catch _ {}  // The source may be gone, and the reason still has to be saved.
    },
    () => {
      _ = tasks.sleep(0s)  // The source is told first, since its machine may be paused.
      moves.abandon(attempt, reason, remains)
    },
  )
}

fn reason_for(ending: EndReason) -> Reason {
  match ending {
    :idle => :silent
    :draining => :shutdown
    :full => :no_memory
    :too_long => :protocol("A line is too long.")
    :closed | :aborted | :stopped(_) => :interrupted
  }
}

// If it fails once there's an image, it leaves what remains of that in `remains`.
fn copy_memory(
  edit connection: Connection,
  attempt: Attempt,
  machine: Machine,
  began: MonotonicTime,
  edit remains: Remains?,
) -> Sealed {
  claim copy_in_pause.calls.size <= 1
  claim if succeeds { Image.put never failed and Image.sync never failed }
  claim if succeeds {
    result.id == attempt.id and is_ready(result, machine.page_count)
  }

  // **Waiting.** A move that waited, even before its first round, isn't given up on in its first
  // pass.
  claim before Planner.decide(planner, forecast, _) {
    if planner.pass == 1 and priority.has_waited() { forecast.has_waited }
  }

  // The first round knows when the move began, and whether it has waited since.
  claim before Transfer.copy_until_pause_fits(transfer, _) {
    transfer.has_just_waited == priority.has_waited() and transfer.last_report == began
  }

  // **A fresh start.** It begins with round 1, no slowdown, and the pages that its image lacks.
  claim before Transfer.copy_until_pause_fits(transfer, _) {
    transfer.planner.round == 1
      and transfer.planner.slowdown == 0
      and transfer.stale == range_list(0, machine.page_count)
        .filter(number => transfer.image.pages.held[number] is none)
  }

  claim never uses priority.Priority except [Waiter.give_way, priority.reserve]

  _room = memory.reserve(machine.page_count)
  var waiter = Waiter()
  first_image = match attempt.inherited {
    none => new_image(attempt, machine.page_count, edit waiter)
    some(file) => resumed_image(edit connection, attempt, file, machine.page_count, edit waiter)
  }

  backlog = Backlog.of(bulk.filled(machine.page_count, no_activity, edit waiter))
  stale = match attempt.inherited {
    none => every_page(machine)
    some(_) => find_stale(backlog, first_image.pages)
  }

  var transfer = Transfer {
    id: attempt.id,
    machine,
    image: first_image,
    backlog,
    planner: Planner(machine),
    last_report: began,
    has_just_waited: waiter.has_waited,
    stale,
  }

  {
    predicted = transfer.copy_until_pause_fits(edit connection)
    connection.read_timeout = forever  // A source may be silent for as long as its downtime allows.
    source.within_limit(
      machine.downtime,
      :overran(machine.downtime),
      () => copy_in_pause(edit connection, edit transfer.image, predicted),
    )
  } catch e {
    remains = (take transfer.image).into_remains()
    fail e
  }
}

fn new_image(attempt: Attempt, page_count: PageCount, edit waiter: Waiter) -> Image {
  claim if succeeds { is_set_up(result, attempt.id, page_count) }
  claim if succeeds { waiter.has_noted_waits(old waiter) }
  claim if succeeds { result.pages.held.all(stamp => stamp is none) }

  share = space.reserve(attempt.folder, attempt.id, page_count)
  waiter.give_way()
  image.create(attempt.folder, share, edit waiter)
}

// The kept pages are only read until the move has its share of the disk.
fn resumed_image(
  edit connection: Connection,
  attempt: Attempt,
  file: ImageFile,
  page_count: PageCount,
  edit waiter: Waiter,
) -> Image {
  claim if succeeds { is_set_up(result, attempt.id, page_count) }
  claim if succeeds { waiter.has_noted_waits(old waiter) }

  // **Kept pages.** The image has just the pages that a check of this file found in the new list,
  // and that list is exactly the bytes that followed LISTED.
  claim if succeeds {
    any kept.check(path, list, _) returned checked {
      path == file.path_in(attempt.folder)
        and result.pages.held == checked.pages.held
        and source.is_sent_list(list, page_count)
    }
  }

  // A move that's refused for want of disk has only read the file.
  claim never uses files except [files.read, space.reserve, image.inherit]
  claim before image.inherit(folder, _, inherited, _) {
    folder == attempt.folder and inherited == file and space.reserve returned _
  }

  source.ask_for_list(edit connection)
  listed = source.receive_list(edit connection, page_count, edit waiter)
  checked = kept.check(file.path_in(attempt.folder), listed, edit waiter)
  written = aside(page_count, () => checked.is_written.count(it => it))
  share = space.reserve(attempt.folder, attempt.id, page_count, written)
  inherited_image = image.inherit(attempt.folder, share, file, checked)

  waiter.give_way()  // The list is freed on return, in one step.
  inherited_image
}

spec fn is_set_up(image: Image, id: MoveId, page_count: Int) -> Bool {
  image.id == id and image.pages.held.size == page_count and image.pages.listed == 0
}

fn every_page(machine: Machine) -> List<Int> {
  claim if succeeds {
    result == range_list(0, machine.page_count) and is_increasing(result)
  }

  list_aside(machine.page_count, () => List.filled_by(machine.page_count, number => number))
}

fn find_stale(backlog: Backlog, pages: Pages) -> List<Int> {
  claim if succeeds {
    result == backlog.out_of_date(pages.held) and is_increasing(result)
  }

  list_aside(pages.held.size, () => backlog.stale_pages(pages.held))
}

fn copy_in_pause(edit connection: Connection, edit image: Image, predicted: Duration) -> Sealed {
  proved require image.pages.listed == 0
  claim if succeeds { Image.put never failed and Image.sync never failed }
  claim if succeeds {
    result.id == (old image).id and is_ready(result, (old image).pages.held.size)
  }

  // Nothing is written after the seal's sync.
  claim before Image.put(_, _, _, _) { Image.seal never called }

  priority.reserve(predicted)
  connection.send("PAUSE {predicted.micros().ceil_div(1_000)}\n")
  source.receive_final_list(edit connection, edit image)
  source.ask_for_pages(edit connection, "FINISH", image.differing())
  source.receive_last_pages(edit connection, edit image)
  image.seal()
}
