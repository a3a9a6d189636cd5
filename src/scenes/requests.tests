// Who may make a request, and what STATUS and SETTLE say.
import tasks
import server/scenarios { close, power_loss, start, wait, write_bytes }
import ./fake_source { ask, open, send, token }
import ./server { image_of, with_server }

with scenarios

test "a client without a token can't do anything" {
  with_server(() => {
    expect open("source", "MOVE web 4 300") == "ACCEPTED 1\nSEND 1 0 1\n0 4\n"
    request = each("MOVE db 4 300", "RESUME db 4 300", "STATUS web", "SETTLE web 1", "DISCARD db")
    expect send("guesser", "AUTH wrong\n{request}\n") == "ERROR denied\n"
    expect send("skipper", "{request}\n") == "ERROR bad_request\n"
    expect ask("STATUS web") == "MOVING 1\n" and ask("STATUS db") == "ERROR unknown\n"
  })
}

test "a line that isn't a request closes the connection" {
  with_server(() => {
    opening = each("HELLO", "x".repeat(300), "AUTH {token}\nHELLO")
    reply = write_bytes("stranger", "{opening}\nMOVE web 4 300\n", 1s)
    expect reply.bytes() == "ERROR bad_request\n" and reply.is_closed()
  })
}

test "of several sources that move the same machine at once, only one is accepted" {
  with_server(() => {
    replies = simulate(only: [], () => tasks.map_index(3, i => open("{i}", "MOVE web 4 300")))
    refusal = "ERROR already_moving\n"
    expect replies.sorted() == ["ACCEPTED 1\nSEND 1 0 1\n0 4\n", refusal, refusal]
  })
}

test "settling a move abandons it, and the machine can then try again" {
  with_server(() => {
    expect ask("STATUS web") == "ERROR unknown\n"
    expect open("first", "MOVE web 4 300") == "ACCEPTED 1\nSEND 1 0 1\n0 4\n"
    expect ask("STATUS web") == "MOVING 1\n"
    expect ask("SETTLE web 2") == "ERROR unknown\n"
    expect ask("SETTLE web 1").starts_with("ABANDONED 1 canceled ")

    expect open("second", "MOVE web 4 300") == "ACCEPTED 2\nSEND 1 0 1\n0 4\n"
    expect ask("SETTLE web 1").starts_with("ABANDONED 1 superseded ")
    close("first")
    wait(1s)
    expect ask("STATUS web") == "MOVING 2\n"
  })
}

test "a restart abandons the moves that were under way" {
  with_server(() => {
    expect open("source", "MOVE web 4 300") == "ACCEPTED 1\nSEND 1 0 1\n0 4\n"
    power_loss()
    start([])
    expect ask("STATUS web") == "ABANDONED 1 restarted The server restarted during the move.\n"
    expect image_of("web") is none
  })
}
