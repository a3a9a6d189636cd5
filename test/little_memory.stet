// Gives the built server 32 MiB. A move has to be refused at once, or else fit to its end.
import exec
import net
import sha256
import tasks
import ./built_server { Client, connect, with_server }

type Move { page_count: Int, server: Client }

fn Move.expect_line(edit self, start: Str) {
  line = @server.read_line()
  if not line.starts_with(start) { panic("expected {start}, and got {line}") }
}

fn request(port: net.Port, verb: Str, name: Str, page_count: Int) -> Move {
  Move { page_count, server: connect(port, "{verb} {name} {page_count} 600000") }
}

// Returns none if the server says that it doesn't have the memory.
fn begin(port: net.Port, name: Str, page_count: Int, verb: Str = "MOVE") -> Move? {
  var move = request(port, verb, name, page_count)
  move.expect_line("ACCEPTED 1")
  if move.server.read_line().starts_with("ABANDONED 1 no_memory ") { return none }
  move.expect_line("0 {page_count}")
  move
}

fn Move.copy_pages(edit self, total: Int) {
  contents = ".".repeat(4_096)
  for first in 0..total by 256 {
    count = min(256, total - first)
    @server.send(List.filled_by(count, i => "PAGE {first + i} 0\n{contents}").join(""))
  }

  @server.send("SENT")  // A line that isn't whole keeps the server's buffer in use.
}

// A move takes the most memory when every page is stale, and differs from the final list.
fn Move.change_pages(edit self, count: Int) {
  @server.send("\n")
  @expect_line("REPORT")
  @server.send("CHANGED {count}\n")
  @server.send(List.filled_by(count, number => "{number} 1\n").join(""))
  @expect_line("PAUSE ")
  @server.send(concat(["FINAL\n", List.filled(40 * @page_count, u8(1))]))
  @expect_line("FINISH 1")
}

fn Move.end(edit self, attempt: Int = 1) {
  @expect_line("0 {@page_count}")
  @server.send("COMMIT\n")
  @expect_line("ABANDONED {attempt} mismatch ")
}

fn Move.wait_for_close(edit self) {
  line = @server.read_line() catch _ { return }
  panic("expected the end, and got {line}")
}

// A list's entries for pages at version 0 that are full of this byte.
fn entries_for(byte: u8, count: Int) -> List<u8> {
  entry = concat([List.filled(8, u8(0)), sha256.sha256(List.filled(4_096, byte))])
  List.filled_by(40 * count, i => entry[i % 40])
}

// Kept pages hold no memory, and outlast a refusal. Two of these machines don't fit together.
fn resume_after_refusal(port: net.Port, page_count: Int) {
  var first = begin(port, "kept", page_count, "RESUME") else panic("it doesn't fit alone")
  first.copy_pages(1)
  first.server.send("\n")
  first.expect_line("ABANDONED 1 protocol ")
  first.wait_for_close()

  var other = begin(port, "other", page_count) else panic("the kept pages hold memory")
  var second = request(port, "RESUME", "kept", page_count)
  for line in ["ACCEPTED 2", "ABANDONED 2 no_memory "] { second.expect_line(line) }
  second.wait_for_close()
  other.server.send("HELLO\n")
  other.expect_line("ABANDONED 1 protocol ")
  other.wait_for_close()

  // Its first page is listed as it was kept, the next 1,023 have changed, and the rest are zeros.
  var third = request(port, "RESUME", "kept", page_count)
  for line in ["ACCEPTED 3", "LIST"] { third.expect_line(line) }
  third.server.send(concat([
    "LISTED\n",
    entries_for('.', 1),
    entries_for('x', 1_023),
    entries_for(0, page_count - 1_024),
  ]))
  for line in ["SEND 1 0 1", "1 1023"] { third.expect_line(line) }
  third.copy_pages(1_024)
  third.change_pages(1_024)
  third.end(attempt: 3)
  third.wait_for_close()
}

// Asks for machines of these sizes, and takes those that are accepted to their largest, together.
// Returns how many pages they have in all.
fn move_together(port: net.Port, group: Str, page_counts: [Int]) -> Int {
  var moves = List<Move>()
  for i, page_count in page_counts {
    if take begin(port, "{group}-{i}", page_count) is some(move) { moves.push(move) }
  }

  for edit move in moves { move.copy_pages(move.page_count) }
  tasks.each(edit moves, (_, move) => move.change_pages(move.page_count))
  for edit move in moves { move.end() }
  moves.sum(move => move.page_count)
}

// Enough machines to use up whatever room the server says that it has.
fn shrinking_sizes(largest: Int) -> List<Int> {
  var sizes = List.filled(8, largest)
  while sizes[sizes.size - 1] > 1_000 { sizes.push(sizes[sizes.size - 1] * 9 / 10) }
  sizes
}

fn main() {
  with_server([exec.EnvVar { name: "STET_MEMORY", value: "33554432" }], port => {
    resume_after_refusal(port, 100_000)
    if move_together(port, "several", List.filled(8, 70_000)) == 0 { panic("none was accepted") }
    _ = move_together(port, "large", [230_000])
    _ = move_together(port, "tiny", List.filled(300, 256))

    // The first finds the limit for one machine. The second is just past a size at which a table
    // doubles.
    for largest in [300_000, 32_769] {
      accepted = move_together(port, "full-{largest}", shrinking_sizes(largest))
      if accepted < 50_000 { panic("only {accepted} pages were accepted") }
    }
  })
}
