// Why a move is abandoned.

pub type Reason =
  | too_busy(rounds: Int, slowdown: Int, changes_per_second: Int, shortfall: Shortfall)
  | downtime_too_short(shortfall: Shortfall, lacks_data: Bool)
  | overran(allowed: Duration)
  | mismatch(page: Int)
  | protocol(problem: Text)
  | disk(problem: Text)
  | no_memory
  | silent
  | interrupted
  | shutdown
  | canceled
  | restarted
  | superseded

// A pause that wouldn't fit.
pub type Shortfall { predicted_ms: i128, allowed: Duration }

pub fn Shortfall.new(predicted_micros: i128, allowed: Duration) -> Shortfall {
  Shortfall { predicted_ms: (predicted_micros + 999) / 1_000, allowed }
}

fn Shortfall.words(self) -> Text {
  "would take {@predicted_ms} ms, and {@allowed.ms()} ms are allowed"
}

// One word for a program, followed by a sentence for a person.
pub fn Reason.explanation(self) -> Text {
  match self {
    :too_busy(rounds, slowdown, changes_per_second, shortfall) =>
      "too_busy After {rounds} rounds, and slowed by {slowdown}%, the machine changes "
        + "{changes_per_second} pages a second. A pause {shortfall.words()}."
    :downtime_too_short(shortfall, false) =>
      "downtime_too_short Even with no pages left to copy, a pause {shortfall.words()}."
    :downtime_too_short(shortfall, true) =>
      "downtime_too_short At the speed that the rounds showed, even an empty pause "
        + "{shortfall.words()}. Too few pages had data to measure the link, so send zeros as PAGE."
    :overran(allowed) =>
      "overran The final copy wasn't done in the {allowed.ms()} ms that are allowed."
    :mismatch(page) => "mismatch Page {page} doesn't match the final list."
    :protocol(problem) => "protocol {problem}"
    :disk(problem) => "disk The image can't be saved ({problem})."
    :no_memory => "no_memory The server doesn't have the memory to follow this machine's pages."
    :silent => "silent The source stopped sending what it was asked for."
    :interrupted => "interrupted The connection ended before the takeover."
    :shutdown => "shutdown The server is shutting down."
    :canceled => "canceled A client settled the move before it was taken over."
    :restarted => "restarted The server restarted during the move."
    :superseded => "superseded This attempt was abandoned, and a later one has begun."
  }
}
