// The saved record of each machine's latest move. It alone decides where a machine runs.
import server/saved_state
import server/store
import ./image { Sealed }
import ./machine { Name, PageCount }
import ./reasons { Reason }

const max_machines = 1_000_000

// A machine's attempts are numbered from 1.
pub data MoveId { name: Name, attempt: Int }

pub MoveId is Shown {
  fn text(self) -> LogLine { "{@name} (attempt {@attempt})" }
}

pub type Outcome = moving | taken_over | abandoned(explanation: Text)

// An attempt that RESUME began keeps its own pages, and those of the attempts from `since` on.
pub data Keeping { since: Int, page_count: PageCount }

pub data Record { attempt: Int, outcome: Outcome, keeping: Keeping? = none }

pub type State { latest: store.Table<Name, Record> = store.Table(max_rows: max_machines) }

pub State is store.Tables

pub const database = saved_state.Database<State>.new()

pub State is saved_state.Stored {
  fn rules(before: State, after: State, edit tx: saved_state.Tx) {
    endings_are_final =
      after.latest.all_changes(before.latest, (_, was, now) => may_follow(was, now))
    kept_endings = tx.keeps_rule("how a move ended never changes", endings_are_final)
    proved require kept_endings
  }
}

// An attempt ends once, and only an abandoned one is followed by another.
fn may_follow(earlier: Record?, later: Record?) -> Bool {
  now = later else return false
  was = earlier else return now.outcome is :moving
  match was.outcome {
    :moving => now.attempt == was.attempt
    :taken_over => false
    :abandoned(_) => now.attempt > was.attempt and now.outcome is :moving
  }
}

// Why a request is refused.
pub type Conflict = unknown | already_moving | already_here | wrong_size | try_later

// Fails unless the machine has no record, or its latest attempt was abandoned.
pub fn State.check_is_away(self, name: Name) fails Conflict {
  claim fails == (@latest.get(name) is some(row) and row.outcome is not :abandoned(_))

  record = @latest.get(name) else return
  match record.outcome {
    :moving => fail Conflict.already_moving
    :taken_over => fail Conflict.already_here
    :abandoned(_) => {}
  }
}

// Starts a machine's next attempt. For a RESUME, pass the machine's size, and the attempt whose
// pages it inherits if there is one.
pub fn State.begin(
  edit self,
  name: Name,
  resumed_size: PageCount? = none,
  inherited: Int? = none,
) -> MoveId fails Conflict {
  // **Keeping.** A RESUME keeps its own pages and those that it inherits, and a MOVE keeps none.
  claim if succeeds and resumed_size is none {
    every attempt: Int { not @keeps(MoveId { name, attempt }) }
  }

  claim if succeeds and resumed_size is not none and inherited is none { @keeps(result) }
  claim if succeeds and inherited is some(attempt) and (old self).keeps(MoveId { name, attempt }) {
    @keeps(MoveId { name, attempt }) and @keeps(result)
  }

  @check_is_away(name)
  if inherited is not none and @latest.get(name)?.keeping?.page_count != resumed_size {
    fail Conflict.wrong_size
  }

  attempt = (@latest.get(name)?.attempt else 0) + 1
  keeping = resumed_size.map(page_count => Keeping { since: inherited else attempt, page_count })
  @latest.put(name, Record { attempt, outcome: :moving, keeping })
  MoveId { name, attempt }
}

// This is the only way to record a takeover, and only an image that matches can be sealed.
pub fn State.take_over(edit self, sealed: Sealed) -> Outcome? { @end(sealed.id, :taken_over) }

pub fn State.abandon(edit self, id: MoveId, reason: Reason) -> Outcome? {
  claim result == @outcome(id)
  claim if (old self).outcome(id) is some(:moving) { result is some(:abandoned(_)) }
  claim every other: MoveId { @keeps(other) == (old self).keeps(other) }

  @end(id, :abandoned(reason.explanation()))
}

// Gives a move this outcome, unless it already has one. Returns the one that stands, or none if the
// move never began.
fn State.end(edit self, id: MoveId, outcome: Outcome) -> Outcome? {
  if @latest.get(id.name) is some(record)
      and record.attempt == id.attempt
      and record.outcome is :moving {
    @latest.put(id.name, Record { ..record, outcome })
  }

  @outcome(id)
}

pub fn State.outcome(self, id: MoveId) -> Outcome? {
  // Images are deleted by this answer, so only an earlier attempt's may differ from the record.
  claim match @latest.get(id.name) {
    some(row) if id.attempt == row.attempt => result == row.outcome
    some(row) if id.attempt < row.attempt => result is none | some(:abandoned(_))
    else => result is none
  }

  record = try @latest.get(id.name)
  if id.attempt == record.attempt { return record.outcome }
  if 1 <= id.attempt < record.attempt { :abandoned(Reason.superseded.explanation()) } else { none }
}

// Whether this attempt's pages are to be kept, if they're still on disk.
pub fn State.keeps(self, id: MoveId) -> Bool {
  claim if result { @outcome(id) is not some(:taken_over) }

  @latest.get(id.name) is some(record)
    and record.outcome is not :taken_over
    and record.keeping is some(keeping)
    and keeping.since <= id.attempt <= record.attempt
}

pub fn State.latest_record(self, name: Name) -> Record? { @latest.get(name) }

pub fn State.unfinished(self) -> List<MoveId> {
  var found = List<MoveId>()
  for row in @latest.all() {
    record = row.value()
    if record.outcome is :moving {
      found.push(MoveId { name: row.key(), attempt: record.attempt })
    }
  }

  found
}
