// Pauses a small machine just as a 64 GiB move is set up, and just as one reports.
import io
import net
import tasks
import ./built_server { with_server }
import ./plain_memory { has_room_for_largest, largest, PlainMemory }
import ./scripted_source { request, Source }

// Its pause takes 42 ms. It has been asked for its first report.
fn small_source(port: net.Port, name: Str, downtime_ms: Int) -> Source<PlainMemory> {
  var source = request(port, "MOVE", name, PlainMemory(8), downtime_ms)
  source.delay = 20ms
  source.run_until("REPORT")
  source
}

fn large_source(port: net.Port, downtime_ms: Int) -> Source<PlainMemory> {
  request(port, "MOVE", "big", PlainMemory(largest, data_gap: none), downtime_ms)
}

pub fn pause_during_report(port: net.Port, small_downtime_ms: Int, large_downtime_ms: Int) {
  var big = large_source(port, large_downtime_ms)
  big.run_until("REPORT")
  var small = small_source(port, "b", small_downtime_ms)
  small.run_until("PAUSE")
  big.answer()
  small.run_until("TAKEN_OVER 1")
  big.listen()
  if big.heard.cut(' ').0 is not "SEND" | "PAUSE" { fail big.unexpected() }
}

// The large move and the second machine both wait for the first one's pause.
fn pause_during_setup(port: net.Port) {
  var first = request(port, "MOVE", "a", PlainMemory(8), downtime_ms: 5_000)
  first.run_until("SEND")
  _ = tasks.sleep(1s)
  first.run_until("REPORT")
  second = small_source(port, "b", 300)
  first.run_until("PAUSE")
  var both: List<Source<PlainMemory>> = [first, second]
  _ = tasks.all(
    () => tasks.each(edit both, (_, source) => source.run_until("TAKEN_OVER 1")),
    () => {
      _ = tasks.sleep(100ms)
      var big = large_source(port, 5_000)
      big.run_until("SEND 1")
      _ = tasks.sleep(1s)  // Freeing it could hold up a pause.
    },
  )
}

fn main() {
  with_server([], port => {
    if has_room_for_largest(port) { pause_during_report(port, 300, 5_000) }
  })

  io.remove_tree("data")
  with_server([], port => {
    if has_room_for_largest(port) { pause_during_setup(port) }
  })
}
