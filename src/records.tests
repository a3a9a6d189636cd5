type Step = begin | take_over(Attempt) | abandon(Attempt)
type Attempt = Int where 0 <= it <= 4

test "each attempt ends once, and only an abandoned one is followed by another" (
  steps: List<Step>,
) {
  var state = State {}, endings = List<Text>()
  for step in steps {
    match step {
      :begin => match endings.last() else "abandoned" {
        "moving" => expect state.begin("web") fails :already_moving
        "taken" => expect state.begin("web") fails :already_here
        else => {
          endings.push("moving")
          expect state.begin("web") == MoveId { name: "web", attempt: endings.size }
        }
      }
      :take_over(attempt) => {
        _ = state.end(MoveId { name: "web", attempt }, :taken_over)
        if endings.get(attempt - 1) == "moving" { endings[attempt - 1] = "taken" }
      }
      :abandon(attempt) => {
        _ = state.end(MoveId { name: "web", attempt }, :abandoned("why"))
        if endings.get(attempt - 1) == "moving" { endings[attempt - 1] = "abandoned" }
      }
    }

    for attempt in 0..=4 {
      told = match state.outcome(MoveId { name: "web", attempt }) {
        none => "unknown"
        some(:moving) => "moving"
        some(:taken_over) => "taken"
        some(:abandoned(_)) => "abandoned"
      }

      expect told == (endings.get(attempt - 1) else "unknown")
    }
  }
}

test "the store's rule refuses a change to how a move ended" {
  taken = Record { attempt: 1, outcome: :taken_over }
  abandoned = Record { attempt: 1, outcome: :abandoned("why") }
  expect not may_follow(taken, abandoned) and not may_follow(abandoned, taken)
  expect not may_follow(taken, Record { attempt: 2, outcome: :moving })
  expect not may_follow(abandoned, Record { attempt: 1, outcome: :moving })
  expect not may_follow(taken, none)
}
