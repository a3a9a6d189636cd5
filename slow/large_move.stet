// Takes a 64 GiB machine through every step of a move, and checks that none holds up the server for
// long, since another machine may be paused at any time. README.md excepts freeing a move.
//
// It takes minutes, and wants a quiet machine. Run it in an empty folder, with the built server's
// path in PROGRAM and a free port in PORT.
import io
import net
import tasks
import ../test/built_server { ask, with_server }
import ../test/large_neighbor { pause_during_report }
import ../test/plain_memory { has_room_for_largest, largest, PlainMemory }
import ../test/scripted_source { request, Source }

const max_hold_up = 40ms

fn time_status(port: net.Port) -> Duration {
  began = Clock.monotonic()
  _ = ask(port, "STATUS big")
  Clock.monotonic() - began
}

shared port Waits = Longest { note, take_longest }

type Longest { time: Duration = 0s }

fn Longest.note(edit self, time: Duration) { @time = max(@time, time) }

fn Longest.take_longest(edit self) -> Duration { replace(edit @time, 0s) }

fn keep_asking(port: net.Port) {
  while tasks.sleep(5ms) is :woke {
    Waits.note(tasks.uncanceled(1m, () => time_status(port)) catch e { panic("STATUS got {e}") })
  }
}

type Watch { port: net.Port, was_held_up: Bool = false }

// Runs a move until the server sends this, and keeps asking for its status meanwhile.
fn Watch.run_until(
  edit self,
  edit source: Source<PlainMemory>,
  words: Str,
  allowed: Duration = max_hold_up,
) {
  from = copy source.heard
  port = @port
  tasks.cancel_when(() => source.run_until(words), () => keep_asking(port))
  longest = Waits.take_longest()
  Console.print("from \"{from}\" to \"{source.heard}\", it was held up for {longest.ms()} ms")
  if longest > allowed { @was_held_up = true }
}

fn move_in_two_attempts(port: net.Port) {
  var watch = Watch { port }
  memory = PlainMemory(largest, data_gap: 200)
  var source = request(port, "RESUME", "big", memory, downtime_ms: 5_000)
  watch.run_until(edit source, "SEND")

  // Half of its pages keep changing, so some are postponed, and the lists of runs are long.
  for _ in 0..3 {
    watch.run_until(edit source, "REPORT")
    source.memory.change_odd_pages()
    watch.run_until(edit source, "SEND")
  }

  _ = take source
  _ = tasks.sleep(5s)
  source = request(port, "RESUME", "big", memory, downtime_ms: 600_000)
  watch.run_until(edit source, "LIST")

  // The list is freed in one step of about 40 ms, which waits for any pause that's under way.
  watch.run_until(edit source, "SEND", allowed: 2 * max_hold_up)
  watch.run_until(edit source, "PAUSE")
  source.memory.change_odd_pages()
  watch.run_until(edit source, "FINISH")
  source.run_until("TAKEN_OVER 2")
  if watch.was_held_up { panic("a step held up the server") }
}

fn main() {
  with_server([], port => {
    if not has_room_for_largest(port) { return }
    with Waits = Longest {} { move_in_two_attempts(port) }
  })

  io.remove_tree("data")
  with_server([], port => {
    if has_room_for_largest(port) { pause_during_report(port, 90, 600_000) }
  })
}
