// Begins and ends moves. Each call returns once its change is on disk. If it fails, the change may
// still have been saved.
import server/rules
import ./machine { Name }
import ./reasons { Reason }
import ./records { database, MoveId, Outcome }

pub fn begin(name: Name) -> MoveId {
  database.change(rules.no_caller(), (state, _) => state.begin(name))
}

// Abandons a move, unless it has already ended. Returns how it ended, or none if it never began.
pub fn settle(id: MoveId, reason: Reason) -> Outcome? { end(id, :abandoned(reason.explanation())) }

// A move lives in its connection, so none survives a restart.
pub fn recover() {
  for id in database.state().unfinished() { _ = settle(id, :restarted) }
}

fn end(id: MoveId, outcome: Outcome) -> Outcome? {
  database.change(rules.no_caller(), (state, tx) => {
    tx.allow_when_full()  // A paused machine may be waiting for the answer.
    state.end(id, outcome)
  })
}
