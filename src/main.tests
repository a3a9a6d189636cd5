// These tests run the real main on a simulated network, disk and clock.
import tasks
import server/scenarios { write_bytes }

with scenarios

fn with_server(scenario: fn()) {
  scenarios.run(main, settings: ["--listen", "127.0.0.1:8090"], scenario)
}

// Sends bytes on the named connection, which stays open, and returns the reply.
fn send(connection: Str, bytes: [u8]) -> Text {
  write_bytes(connection, bytes, 10s).bytes().utf8_lossy()
}

test "of several sources that move the same machine at once, only one is accepted" {
  with_server(() => {
    replies = simulate(only: [], () => tasks.map_index(3, i => send("{i}", "MOVE web 4 300\n")))
    expect replies.sorted() == ["ACCEPTED 1\n", "ERROR already_moving\n", "ERROR already_moving\n"]
  })
}

test "a line that isn't a request closes the connection" {
  with_server(() => {
    reply = write_bytes("stranger", "{each("HELLO", "x".repeat(300))}\nMOVE web 4 300\n", 1s)
    expect reply.bytes() == "ERROR bad_request\n" and reply.is_closed()
  })
}
