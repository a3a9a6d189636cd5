// Moves busy machines to the built server, over real sockets and onto a real disk, and checks every
// byte of their images. Every other one loses its link at 95%, and resumes. It's all done again for
// machines that are 70% zeros. PROGRAM is the server's path, and PORT is a free port.
//
// To try other loads, set MACHINES, PAGES, WRITES (a second), ZEROS (percent) and DOWNTIME_MS. The
// default downtime is long, so that a slow test machine passes too.
import io
import net
import random
import settings
import sha256
import tasks
import ./built_server { ask, Client, connect, with_server }

const page_size = 4_096
const zero_digest: [u8; 32] = sha256.sha256([u8(0); page_size])

data Unexpected { name: Text, line: Text }
data Load { pages: Int, writes_per_second: Int, downtime_ms: Int, zero_percent: Int }

type Machine {
  versions: List<u64>,
  final_list: List<u8>,  // Each entry is brought up to date when its page is read.
  unreported: Set<Int> = Set(),
  ran_until: MonotonicTime,
  rng: random.Rng,
  zero_percent: Int,
}

// A write may clear a page, or fill one that was zeros.
fn is_zeros(number: Int, version: u64, zero_percent: Int) -> Bool {
  (number + 37 * Int(version)) % 100 < zero_percent
}

fn contents(number: Int, version: u64, zero_percent: Int) -> [u8; page_size] {
  if is_zeros(number, version, zero_percent) { return [0; page_size] }
  var page = [u8.wrap(number); page_size]
  page.store_be64(0, u64(number))
  page.store_be64(page_size - 8, version)
  page
}

// Makes the writes of the time that has passed. Nine in ten go to the busiest 2% of the pages.
fn Machine.catch_up(edit self, writes_per_second: Int, slowdown: Int) {
  now = Clock.monotonic()
  elapsed = now - replace(edit @ran_until, now)
  for _ in 0..writes_per_second * elapsed.micros() / 1_000_000 * (100 - slowdown) / 100 {
    number = @rng.below(if @rng.chance(0.9) { @versions.size.ceil_div(50) } else { @versions.size })
    @versions[number] += 1
    _ = @unreported.add(number)
  }
}

fn Machine.has_zeros_at(self, number: Int) -> Bool {
  is_zeros(number, @versions[number], @zero_percent)
}

fn Machine.read_page(edit self, number: Int) -> [u8; page_size] {
  page = contents(number, @versions[number], @zero_percent)
  digest = if @has_zeros_at(number) { zero_digest } else { sha256.sha256(page) }
  @final_list.store_be64(40 * number, @versions[number])
  @final_list[40 * number + 8..40 * number + 40].copy_from(digest)
  page
}

// Only the pages that changed since they were last read have to be hashed again.
fn Machine.refresh_list(edit self) {
  for number in 0..@versions.size {
    if @final_list.load_be64(40 * number) != @versions[number] { _ = @read_page(number) }
  }
}

fn Machine.send_pages(edit self, edit server: Client, run_count: Int, ending: Str) {
  var runs = List<List<Int>>()
  for _ in 0..run_count { runs.push(server.read_line().words().map(number_in)) }
  @send_runs(edit server, runs, ending)
}

fn Machine.send_runs(edit self, edit server: Client, runs: [List<Int>], ending: Str) {
  var batch = List<u8>()
  for run in runs {
    for number in run[0]..run[0] + run[1] {
      page = @read_page(number)
      if @has_zeros_at(number) {
        batch.extend("ZERO {number} {@versions[number]}\n")
      } else {
        batch.extend("PAGE {number} {@versions[number]}\n")
        batch.extend(page)
      }

      if batch.size >= 1 << 20 {
        server.send(batch)
        batch.clear()
      }
    }
  }

  server.send(concat([batch, ending]))
}

fn number_in(word: Str) -> Int { word.to_int() else panic("{word} isn't a number") }

// Sends 95% of a first attempt's pages, and settles it. Returns its connection, which is still
// open.
fn Machine.lose_link(edit self, port: net.Port, name: Str, load: Load) -> Client {
  var server = connect(port, "RESUME {name} {load.pages} {load.downtime_ms}")
  for expected in ["ACCEPTED 1", "SEND 1 0 1", "0 {load.pages}"] {
    line = server.read_line()
    if line != expected { fail Unexpected { name, line } }
  }

  sent = load.pages * 95 / 100
  @send_runs(edit server, [[0, sent]], "")
  for number in sent..load.pages { _ = @read_page(number) }

  line = ask(port, "SETTLE {name} 1")
  if not line.starts_with("ABANDONED 1 canceled ") { fail Unexpected { name, line } }
  server
}

// Returns the version of each page at the pause.
fn move(port: net.Port, name: Str, load: Load, attempt: Int) -> List<u64> {
  var machine = Machine {
    versions: List.filled(load.pages, 0),
    final_list: List.filled(40 * load.pages, 0),
    ran_until: Clock.monotonic(),
    rng: random.new(1),
    zero_percent: load.zero_percent,
  }

  _lost_link = if attempt == 2 { some(machine.lose_link(port, name, load)) } else { none }
  verb = if attempt == 2 { "RESUME" } else { "MOVE" }

  // The server is silent while it checks the kept pages.
  var server = connect(port, "{verb} {name} {load.pages} {load.downtime_ms}", patience: 20m)
  var slowdown = 0, paused_at = Clock.monotonic()
  loop {
    line = server.read_line()
    match line.words().list() {
      ["ACCEPTED", number] if number_in(number) == attempt => {}
      ["LIST"] if attempt == 2 => {
        machine.catch_up(load.writes_per_second, 0)
        machine.refresh_list()
        server.send("LISTED\n")
        server.send(machine.final_list)
      }
      ["SEND", _, percent, runs] => {
        slowdown = number_in(percent)
        machine.send_pages(edit server, number_in(runs), "SENT\n")
      }
      ["REPORT"] => {
        machine.catch_up(load.writes_per_second, slowdown)
        lines = machine.unreported.map(number => "{number} {machine.versions[number]}\n")
        server.send("CHANGED {lines.size}\n{lines.join("")}")
        machine.unreported.clear()
      }
      ["PAUSE", predicted_ms] => {
        if number_in(predicted_ms) > load.downtime_ms { panic("{name}: {line} doesn't fit") }
        machine.catch_up(load.writes_per_second, slowdown)
        paused_at = Clock.monotonic()
        Console.print("{name}: the predicted pause is {predicted_ms} ms")
        machine.refresh_list()
        server.send("FINAL\n")
        server.send(machine.final_list)
      }
      ["FINISH", runs] => machine.send_pages(edit server, number_in(runs), "COMMIT\n")
      ["TAKEN_OVER", number] if number_in(number) == attempt => break
      else => fail Unexpected { name, line }
    }
  }

  Console.print("{name}: the pause took {(Clock.monotonic() - paused_at).ms()} ms")
  machine.versions
}

fn check_image(name: Str, attempt: Int, versions: [u64], zero_percent: Int) {
  image = io.open("data/images/{name}.{attempt}.img")
  if image.size() != versions.size * page_size { panic("{name}: the image has the wrong size") }
  for number, version in versions {
    page = image.read_exact(number * page_size, page_size) else panic("the size was checked")
    if page != contents(number, version, zero_percent) { panic("{name}: page {number} is wrong") }
  }
}

fn move_together(port: net.Port, zero_percent: Int) {
  load = Load {
    pages: settings.int("PAGES", 1) else 32_768,
    writes_per_second: settings.int("WRITES", 0) else 20_000,
    downtime_ms: settings.int("DOWNTIME_MS", 1) else 60_000,
    zero_percent,
  }

  earlier_images = io.list_names("data/images").size
  moved = tasks.map_index(
    settings.int("MACHINES", 1) else 4,
    i => move(port, "web-{zero_percent}-{i}", load, 2 - i % 2),
  )
  for i, versions in moved {
    check_image("web-{zero_percent}-{i}", 2 - i % 2, versions, zero_percent)
  }

  if io.list_names("data/images").size != earlier_images + moved.size {
    panic("a copy was left behind")
  }
}

fn main() {
  zero_percents: List<Int> = if settings.int("ZEROS", 0) is some(percent) {
    [percent]
  } else {
    [0, 70]
  }

  with_server([], port => {
    for zero_percent in zero_percents { move_together(port, zero_percent) }
  })
}
