// Why a move is abandoned.

pub type Reason = canceled | restarted | superseded

// One word for a program, followed by a sentence for a person.
pub fn Reason.explanation(self) -> Text {
  match self {
    :canceled => "canceled A client settled the move before it was taken over."
    :restarted => "restarted The server restarted during the move."
    :superseded => "superseded This attempt was abandoned, and a later one has begun."
  }
}
