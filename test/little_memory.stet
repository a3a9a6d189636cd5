// Gives the built server 32 MiB. A move has to be refused at once, or else fit to its end.
import exec
import net
import sha256
import tasks
import ./built_server { with_server }
import ./plain_memory { PlainMemory }
import ./scripted_source { request, Source }

type Move = Source<PlainMemory>

fn request_move(port: net.Port, verb: Str, name: Str, page_count: Int) -> Move {
  request(port, verb, name, PlainMemory(page_count), downtime_ms: 600_000)
}

// Returns none if the server says that it doesn't have the memory.
fn begin(port: net.Port, name: Str, page_count: Int, verb: Str = "MOVE") -> Move? {
  var move = request_move(port, verb, name, page_count)
  move.expect_line("ACCEPTED 1")
  move.listen()
  if move.has_heard("ABANDONED 1 no_memory") { return none }
  move.expect_run(0, page_count)
  move
}

fn copy_pages(edit move: Move, count: Int) {
  move.send_first_pages(count)
  move.send("SENT")  // A line that isn't whole keeps the server's buffer in use.
}

// A move takes the most memory when every page is stale, and differs from the final list.
fn change_pages(edit move: Move, count: Int) {
  move.send("\n")
  move.expect_line("REPORT")
  move.send("CHANGED {count}\n")
  move.send(List.filled_by(count, number => "{number} 1\n").join(""))
  move.expect_line("PAUSE")
  move.send(concat(["FINAL\n", List.filled(40 * move.memory.page_count, u8(1))]))
  move.expect_line("FINISH 1")
  move.expect_run(0, move.memory.page_count)
}

fn end(edit move: Move, attempt: Int = 1) {
  move.send("COMMIT\n")
  move.expect_line("ABANDONED {attempt} mismatch")
}

fn wait_for_close(edit move: Move) {
  move.listen() catch _ { return }
  fail move.unexpected()
}

// A list's entries for pages at version 0 that are full of this byte.
fn entries_for(byte: u8, count: Int) -> List<u8> {
  entry = concat([List.filled(8, u8(0)), sha256.sha256(List.filled(4_096, byte))])
  List.filled_by(40 * count, i => entry[i % 40])
}

// Kept pages hold no memory, and outlast a refusal. Two of these machines don't fit together.
fn resume_after_refusal(port: net.Port, page_count: Int) {
  var first = begin(port, "kept", page_count, "RESUME") else panic("it doesn't fit alone")
  copy_pages(edit first, 1)
  first.send("\n")
  first.expect_line("ABANDONED 1 protocol")
  wait_for_close(edit first)

  var other = begin(port, "other", page_count) else panic("the kept pages hold memory")
  var second = request_move(port, "RESUME", "kept", page_count)
  for line in ["ACCEPTED 2", "ABANDONED 2 no_memory"] { second.expect_line(line) }
  wait_for_close(edit second)
  other.send("HELLO\n")
  other.expect_line("ABANDONED 1 protocol")
  wait_for_close(edit other)

  // Its first page is listed as it was kept, the next 1,023 have changed, and the rest are zeros.
  var third = request_move(port, "RESUME", "kept", page_count)
  for line in ["ACCEPTED 3", "LIST"] { third.expect_line(line) }
  third.send(concat([
    "LISTED\n",
    entries_for('.', 1),
    entries_for('x', 1_023),
    entries_for(0, page_count - 1_024),
  ]))
  third.expect_line("SEND 1 0 1")
  third.expect_run(1, 1_023)
  copy_pages(edit third, 1_024)
  change_pages(edit third, 1_024)
  end(edit third, attempt: 3)
  wait_for_close(edit third)
}

// Asks for machines of these sizes, and takes those that are accepted to their largest, together.
// Returns how many pages they have in all.
fn move_together(port: net.Port, group: Str, page_counts: [Int]) -> Int {
  var moves = List<Move>()
  for i, page_count in page_counts {
    if take begin(port, "{group}-{i}", page_count) is some(move) { moves.push(move) }
  }

  for edit move in moves { copy_pages(edit move, move.memory.page_count) }
  tasks.each(edit moves, (_, move) => change_pages(edit move, move.memory.page_count))
  for edit move in moves { end(edit move) }
  moves.sum(move => move.memory.page_count)
}

// Enough machines to use up whatever room the server says that it has.
fn shrinking_sizes(largest: Int) -> List<Int> {
  var sizes = List.filled(8, largest)
  while sizes[sizes.size - 1] > 1_000 { sizes.push(sizes[sizes.size - 1] * 9 / 10) }
  sizes
}

fn main() {
  with_server([exec.EnvVar { name: "STET_MEMORY", value: "33554432" }], port => {
    resume_after_refusal(port, 100_000)
    if move_together(port, "several", List.filled(8, 70_000)) == 0 { panic("none was accepted") }
    _ = move_together(port, "large", [230_000])
    _ = move_together(port, "tiny", List.filled(300, 256))

    // The first finds the limit for one machine. The second is just past a size at which a table
    // doubles.
    for largest in [300_000, 32_769] {
      accepted = move_together(port, "full-{largest}", shrinking_sizes(largest))
      if accepted < 50_000 { panic("only {accepted} pages were accepted") }
    }
  })
}
