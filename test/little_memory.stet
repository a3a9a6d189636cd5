// Gives the built server 32 MiB. A move has to be refused at once, or else fit to its end.
import exec
import net
import tasks
import server/listener { Connection }
import ./built_server { read_line, token, with_server }

type Move { page_count: Int, socket: net.Conn, server: Connection }

fn Move.expect_line(edit self, start: Str) {
  line = read_line(edit @server)
  if not line.starts_with(start) { panic("expected {start}, and got {line}") }
}

// Returns none if the server says that it doesn't have the memory.
fn begin(port: net.Port, name: Str, page_count: Int) -> Move? {
  socket = net.connect("127.0.0.1", port)
  server = listener.wrap_outgoing(socket.id(), 2m)
  var move = Move { page_count, socket, server }
  move.server.send("AUTH {token}\nMOVE {name} {page_count} 600000\n")
  move.expect_line("ACCEPTED 1")
  if read_line(edit move.server).starts_with("ABANDONED 1 no_memory ") { return none }
  move.expect_line("0 {page_count}")
  move
}

fn Move.copy_pages(edit self) {
  contents = ".".repeat(4_096)
  for first in 0..@page_count by 256 {
    count = min(256, @page_count - first)
    @server.send(List.filled_by(count, i => "PAGE {first + i} 0\n{contents}").join(""))
  }

  @server.send("SENT")  // A line that isn't whole keeps the server's buffer in use.
}

// A move takes the most memory when every page is stale, and differs from the final list.
fn Move.change_every_page(edit self) {
  @server.send("\n")
  @expect_line("REPORT")
  @server.send("CHANGED {@page_count}\n")
  @server.send(List.filled_by(@page_count, number => "{number} 1\n").join(""))
  @expect_line("PAUSE ")
  @server.send(concat(["FINAL\n", List.filled(40 * @page_count, u8(1))]))
  @expect_line("FINISH 1")
}

fn Move.end(edit self) {
  @expect_line("0 {@page_count}")
  @server.send("COMMIT\n")
  @expect_line("ABANDONED 1 mismatch ")
}

// Asks for machines of these sizes, and takes those that are accepted to their largest, together.
// Returns how many pages they have in all.
fn move_together(port: net.Port, group: Str, page_counts: [Int]) -> Int {
  var moves = List<Move>()
  for i, page_count in page_counts {
    if take begin(port, "{group}-{i}", page_count) is some(move) { moves.push(move) }
  }

  for edit move in moves { move.copy_pages() }
  tasks.each(edit moves, (_, move) => move.change_every_page())
  for edit move in moves { move.end() }
  moves.sum(move => move.page_count)
}

// Enough machines to use up whatever room the server says that it has.
fn shrinking_sizes(largest: Int) -> List<Int> {
  var sizes = List.filled(8, largest)
  while sizes[sizes.size - 1] > 1_000 { sizes.push(sizes[sizes.size - 1] * 9 / 10) }
  sizes
}

fn main() {
  with_server([exec.EnvVar { name: "STET_MEMORY", value: "33554432" }], port => {
    if move_together(port, "several", List.filled(8, 70_000)) == 0 { panic("none was accepted") }
    _ = move_together(port, "large", [230_000])
    _ = move_together(port, "tiny", List.filled(300, 256))

    // The first finds the limit for one machine. The second is just past a size at which a table
    // doubles.
    for largest in [300_000, 32_769] {
      accepted = move_together(port, "full-{largest}", shrinking_sizes(largest))
      if accepted < 50_000 { panic("only {accepted} pages were accepted") }
    }
  })
}
