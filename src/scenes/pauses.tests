// The pause and the takeover.
import server/scenarios { close, power_loss, set_disk_fault, start, wait, write_bytes }
import ./fake_source { ask, FakeSource, page_message }
import ./server { image_of, with_server }
import ./steps { bring_to, keep_sending, paused_source, Stage }

with scenarios

// ## What's taken over

test "a machine that was taken over stays here, even after a power failure" {
  with_server(() => {
    source = paused_source("web")
    expect source.finish() == "TAKEN_OVER 1\n"
    power_loss()
    start([])
    expect ask("SETTLE web 1") == "TAKEN_OVER 1\n"
    expect ask("MOVE web 3 5000") == "ERROR already_here\n"
    expect image_of("web") == source.memory()
  })
}

test "an older copy that arrives late doesn't replace a newer one" {
  with_server(() => {
    var source = FakeSource("web", 1)
    source.write([0, 0])
    _ = source.begin(5s)
    expect source.send(concat([page_message(0, 2), page_message(0, 1), "SENT\n"])) == "REPORT\n"
    expect source.report().starts_with("PAUSE ")
    expect source.send(source.final_list()) == "FINISH 0\n"
    expect source.send(concat([page_message(0, 0), "COMMIT\n"])) == "TAKEN_OVER 1\n"
    expect image_of("web") == source.memory()
  })
}

fn damaged(take message: List<u8>) -> List<u8> {
  message[100] ^= 1
  message
}

test "a page that was damaged in a round is copied again in the pause" {
  with_server(() => {
    var source = FakeSource("web", 1)
    _ = source.begin(5s)
    expect source.send(concat([damaged(page_message(0, 0)), "SENT\n"])) == "REPORT\n"
    expect source.report().starts_with("PAUSE ")
    expect source.finish() == "TAKEN_OVER 1\n"
    expect image_of("web") == source.memory()
  })
}

test "there's no takeover if a last page is missing, stale, damaged or newer than the list" {
  with_server(() => {
    source = paused_source("web")
    expect source.send(source.final_list()) == "FINISH 1\n1 1\n"
    page = each(List<u8>(), page_message(1, 0), damaged(page_message(1, 1)), page_message(1, 2))
    expect source.send(concat([page, "COMMIT\n"]))
      == "ABANDONED 1 mismatch Page 1 doesn't match the final list.\n"
    expect image_of("web") is none
  })
}

test "there's no takeover without a COMMIT, even if every page matches" {
  with_server(() => {
    source = paused_source("web")
    _ = source.send(source.final_list())
    ending = each("SENT\n", "FINAL\n", "COMMIT 1\n", "\n")
    expect source.send(concat([page_message(1, 1), ending]))
      == "ABANDONED 1 protocol Expected PAGE or COMMIT.\n"
    expect image_of("web") is none
  })
}

test "a COMMIT can't stand in for the final list" {
  with_server(() => {
    source = paused_source("web")
    expect source.send(concat([each(List<u8>(), page_message(1, 1)), "COMMIT\n"]))
      == "ABANDONED 1 protocol Expected FINAL.\n"
    expect image_of("web") is none
  })
}

test "a source that hangs up before its COMMIT is whole may run its machine" {
  with_server(() => {
    source = paused_source("web")
    _ = source.send(source.final_list())
    _ = write_bytes("web", concat([page_message(1, 1), each("", "COMMIT")]), 100ms)
    close("web")
    wait(1s)
    expect ask("STATUS web").starts_with("ABANDONED 1 interrupted ") and image_of("web") is none
  })
}

// ## How long it may take

type PauseStall = no_list | half_a_list | half_a_page | no_commit | slow_disk

test "wherever a pause stalls, it's abandoned when the downtime is up" {
  with_server(() => {
    source = paused_source("web")
    began = Clock.monotonic()
    stall = each(PauseStall.all)
    if stall is not :no_list | :half_a_list { _ = source.send(source.final_list()) }
    if stall is :slow_disk { set_disk_fault(:slow(6s)) }
    reply = source.send(match stall {
      :no_list => []
      :half_a_list => copy source.final_list()[..70]
      :half_a_page => copy page_message(1, 1)[..2_000]
      :no_commit => page_message(1, 1)
      :slow_disk => concat([page_message(1, 1), "COMMIT\n"])
    })

    expect reply
      == "ABANDONED 1 overran The final copy wasn't done in the 5000 ms that are allowed.\n"
    expect 4900ms <= Clock.monotonic() - began <= 5100ms
  })
}

test "a source may take minutes over its final list, if its downtime allows that" {
  with_server(() => {
    var source = FakeSource("web", 1)
    expect source.run_round(source.begin(5m), []).starts_with("PAUSE ")
    wait(2m)
    expect source.finish() == "TAKEN_OVER 1\n"
  })
}

test "wherever a source falls silent in a pause, only its downtime ends the move" {
  with_server(() => {
    bring_to(each(Stage.asked_to_pause, :half_a_list, :asked_to_finish))
    expect write_bytes("web", "", 599s).bytes() == ""
    expect write_bytes("web", "", 2s).bytes().starts_with("ABANDONED 1 overran ")
  })
}

test "a pause can't be kept going by sending the same page again and again" {
  with_server(() => {
    source = paused_source("web")
    began = Clock.monotonic()
    _ = source.send(source.final_list())
    (reply, _) = keep_sending(page_message(1, 1), 50ms)
    expect reply.starts_with("ABANDONED 1 overran ")
    expect 4900ms <= Clock.monotonic() - began <= 5100ms
  })
}
