// The protocol's messages, which README.md describes.
import ./machine { Downtime, Machine, Name, PageCount }
import ./records { MoveId, Outcome }

pub const max_line_size = 256

// Returns the token from a connection's first line.
pub fn parse_auth(line: [u8]) -> Str? { (try line.utf8()).strip_prefix("AUTH ") }

// What a client may send outside a move.
pub type Request = move(Machine) | status(Name) | settle(MoveId)

pub fn parse_request(line: [u8]) -> Request? {
  match (try line.utf8()).words().list() {
    ["MOVE", name, pages, downtime_ms] => :move(Machine {
      name: try Name.of(name),
      page_count: try PageCount.of(try pages.parse_digits(10)),
      downtime: try Downtime.of(Duration.from_ms(try downtime_ms.parse_digits(10))),
    })
    ["STATUS", name] => :status(try Name.of(name))
    ["SETTLE", name, attempt] =>
      :settle(MoveId { name: try Name.of(name), attempt: try attempt.parse_digits(10) })
    else => none
  }
}

pub fn outcome_line(attempt: Int, outcome: Outcome) -> Text {
  match outcome {
    :moving => "MOVING {attempt}\n"
    :taken_over => "TAKEN_OVER {attempt}\n"
    :abandoned(explanation) => "ABANDONED {attempt} {explanation}\n"
  }
}
