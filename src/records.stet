// The saved record of each machine's latest move. It alone decides where a machine runs.
import server/saved_state
import server/store
import ./machine { Name }

const max_machines = 1_000_000

// A machine's attempts are numbered from 1.
pub data MoveId { name: Name, attempt: Int }

pub type Outcome = moving | taken_over | abandoned(explanation: Text)
pub data Record { attempt: Int, outcome: Outcome }

pub type State { latest: store.Table<Name, Record> = store.Table(max_rows: max_machines) }

pub State is store.Tables

pub const database = saved_state.Database<State>.new()

pub State is saved_state.Stored {
  fn rules(_before: State, _after: State, edit _tx: saved_state.Tx) {}
}

pub type Conflict = already_moving | already_here

// Starts a machine's next attempt.
pub fn State.begin(edit self, name: Name) -> MoveId fails Conflict {
  attempt = match @latest.get(name) {
    none => 1
    some(record) => match record.outcome {
      :moving => fail Conflict.already_moving
      :taken_over => fail Conflict.already_here
      :abandoned(_) => record.attempt + 1
    }
  }

  @latest.put(name, Record { attempt, outcome: :moving })
  MoveId { name, attempt }
}
