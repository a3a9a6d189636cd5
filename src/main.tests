// These tests run the real main on a simulated network, disk and clock.
import tasks
import server/scenarios { close, power_loss, start, write_bytes }

with scenarios

const token = "0123456789abcdef0123456789abcdef"

fn with_server(scenario: fn()) {
  scenarios.run(
    main,
    settings: ["TOKENS=old-center:{token}", "--listen", "127.0.0.1:8090"],
    scenario,
  )
}

// Sends bytes on the named connection, which stays open, and returns the reply.
fn send(connection: Str, bytes: [u8]) -> Text {
  write_bytes(connection, bytes, 10s).bytes().utf8_lossy()
}

// Opens the named connection, and makes its request.
fn open(connection: Str, request: Str) -> Text { send(connection, "AUTH {token}\n{request}\n") }

// Makes one request on a connection of its own.
fn ask(request: Str) -> Text {
  reply = open("asker", request)
  close("asker")
  reply
}

test "of several sources that move the same machine at once, only one is accepted" {
  with_server(() => {
    replies = simulate(only: [], () => tasks.map_index(3, i => open("{i}", "MOVE web 4 300")))
    expect replies.sorted() == ["ACCEPTED 1\n", "ERROR already_moving\n", "ERROR already_moving\n"]
  })
}

test "a line that isn't a request closes the connection" {
  with_server(() => {
    opening = each("HELLO", "x".repeat(300), "AUTH {token}\nHELLO")
    reply = write_bytes("stranger", "{opening}\nMOVE web 4 300\n", 1s)
    expect reply.bytes() == "ERROR bad_request\n" and reply.is_closed()
  })
}

test "settling a move abandons it, and the machine can then try again" {
  with_server(() => {
    expect ask("STATUS web") == "ERROR unknown\n"
    expect open("first", "MOVE web 4 300") == "ACCEPTED 1\n"
    expect ask("STATUS web") == "MOVING 1\n"
    expect ask("SETTLE web 2") == "ERROR unknown\n"
    expect ask("SETTLE web 1").starts_with("ABANDONED 1 canceled ")

    expect open("second", "MOVE web 4 300") == "ACCEPTED 2\n"
    expect ask("SETTLE web 1").starts_with("ABANDONED 1 superseded ")
    expect ask("STATUS web") == "MOVING 2\n"
  })
}

test "a restart abandons the moves that were under way" {
  with_server(() => {
    expect open("source", "MOVE web 4 300") == "ACCEPTED 1\n"
    power_loss()
    start([])
    expect ask("STATUS web") == "ABANDONED 1 restarted The server restarted during the move.\n"
  })
}

test "a client without a token can't do anything" {
  with_server(() => {
    expect open("source", "MOVE web 4 300") == "ACCEPTED 1\n"
    request = each("MOVE db 4 300", "STATUS web", "SETTLE web 1")
    expect send("guesser", "AUTH wrong\n{request}\n") == "ERROR denied\n"
    expect send("skipper", "{request}\n") == "ERROR bad_request\n"
    expect ask("STATUS web") == "MOVING 1\n" and ask("STATUS db") == "ERROR unknown\n"
  })
}
