test "a MOVE may reach each limit" {
  name = "a".repeat(64)
  expect parse_request("MOVE {name} 16777216 600000")
    == :move(Machine { name, page_count: 16_777_216, downtime: 10m })
  expect parse_request("MOVE db_2-a 1 1") is some(:move(_))
}

test "a MOVE that passes a limit, or has a name that's unsafe for a file, isn't a request" {
  line = each(
    "MOVE web 0 300",
    "MOVE web 16777217 300",
    "MOVE web 8 0",
    "MOVE web 8 600001",
    "MOVE web 8 99999999999999999999",
    "MOVE web -8 300",
    "MOVE web 8",
    "MOVE ../web 8 300",
    "MOVE Web 8 300",
    "MOVE {"a".repeat(65)} 8 300",
  )
  expect parse_request(line) is none
}

test "a RESUME has the limits of a MOVE" {
  rest =
    each("web 16777216 600000", "a 1 1", "web 0 300", "web 16777217 1", "web 8 0", "../web 8 1")
  expect parse_request("RESUME {rest}") == match parse_request("MOVE {rest}") {
    some(:move(machine)) => some(Request.resume(machine))
    else => none
  }
}

test "runs cover exactly the pages that were asked for" (numbers: List<u8>) {
  pages = numbers.map(number => Int(number))
  expect runs_of(pages).flat_map(run => List.filled_by(run.size, i => run.first + i)) == pages
}

expect runs_of([0, 1, 2, 5]) == [Run { first: 0, size: 3 }, Run { first: 5, size: 1 }]
