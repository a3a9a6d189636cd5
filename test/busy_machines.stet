// Moves busy machines to the built server, over real sockets and onto a real disk, and checks every
// byte of their images. Every other one loses its link at 95%, and resumes. It's all done again for
// machines that are 70% zeros. PROGRAM is the server's path, and PORT is a free port.
//
// To try other loads, set MACHINES, PAGES, WRITES (a second), ZEROS (percent) and DOWNTIME_MS. The
// default downtime is long, so that a slow test machine passes too.
import io
import net
import random
import settings
import sha256
import tasks
import ./built_server { ask, Client, with_server }
import ./scripted_source { Digest, Memory, Page, page_size, request, Source, zero_digest }

data Load { pages: Int, writes_per_second: Int, downtime_ms: Int, zero_percent: Int }

type BusyMemory {
  load: Load,
  versions: List<u64>,

  // Each is worked out when its page is read, so a pause only hashes those that changed since.
  digests: List<Digest?>,

  unreported: Set<Int> = Set(),
  ran_until: MonotonicTime,
  rng: random.Rng,
}

fn BusyMemory.new(load: Load) -> BusyMemory {
  BusyMemory {
    load,
    versions: List.filled(load.pages, 0),
    digests: List.filled(load.pages, none),
    ran_until: Clock.monotonic(),
    rng: random.new(1),
  }
}

// A write may clear a page, or fill one that was zeros.
fn is_zeros(number: Int, version: u64, zero_percent: Int) -> Bool {
  (number + 37 * Int(version)) % 100 < zero_percent
}

fn contents(number: Int, version: u64, zero_percent: Int) -> Page {
  if is_zeros(number, version, zero_percent) { return [0; page_size] }
  var page = [u8.wrap(number); page_size]
  page.store_be64(0, u64(number))
  page.store_be64(page_size - 8, version)
  page
}

BusyMemory is Memory {
  fn size(self) -> Int { @load.pages }

  fn version_of(self, number: Int) -> u64 { @versions[number] }

  fn has_data(self, number: Int) -> Bool {
    not is_zeros(number, @versions[number], @load.zero_percent)
  }

  fn read_page(edit self, number: Int) -> Page {
    page = contents(number, @versions[number], @load.zero_percent)
    @digests[number] = sha256.sha256(page)
    page
  }

  fn digest_of(edit self, number: Int) -> Digest {
    if not @has_data(number) { return zero_digest }
    if @digests[number] is none { _ = @read_page(number) }
    @digests[number] else panic("the page has been read")
  }

  // Nine writes in ten go to the busiest 2% of the pages.
  fn catch_up(edit self, slowdown: Int) {
    now = Clock.monotonic()
    elapsed = now - replace(edit @ran_until, now)
    for _ in 0..@load.writes_per_second * elapsed.micros() / 1_000_000 * (100 - slowdown) / 100 {
      number = @rng.below(if @rng.chance(0.9) { @load.pages.ceil_div(50) } else { @load.pages })
      @versions[number] += 1
      @digests[number] = none
      _ = @unreported.add(number)
    }
  }

  fn count_changes(self) -> Int { @unreported.size }

  fn take_change(edit self) -> Int {
    number = copy @unreported.key_at(@unreported.size - 1)
    _ = @unreported.swap_remove(number)
    number
  }
}

// Sends 95% of a first attempt's pages, and settles it. Returns the machine, and that attempt's
// connection, which is still open.
fn lose_link(port: net.Port, name: Str, load: Load) -> (BusyMemory, Client) {
  var source = request(port, "RESUME", name, BusyMemory(load), load.downtime_ms)
  for line in ["ACCEPTED 1", "SEND 1 0 1"] { source.expect_line(line) }
  source.expect_run(0, load.pages)
  source.send_first_pages(load.pages * 95 / 100)

  ending = ask(port, "SETTLE {name} 1")
  if not ending.starts_with("ABANDONED 1 canceled ") { panic("{name}: SETTLE got {ending}") }
  source.into_parts()
}

// Returns the version of each page at the pause.
fn move(port: net.Port, name: Str, load: Load, attempt: Int) -> List<u64> {
  if attempt == 1 {
    var source = request(port, "MOVE", name, BusyMemory(load), load.downtime_ms)
    for line in ["ACCEPTED 1", "SEND 1"] { source.expect_line(line) }
    return run_to_takeover(edit source, 1)
  }

  (memory, _lost_link) = lose_link(port, name, load)
  var source = request(port, "RESUME", name, memory, load.downtime_ms)
  source.expect_line("ACCEPTED 2")
  run_to_takeover(edit source, 2)
}

fn run_to_takeover(edit source: Source<BusyMemory>, attempt: Int) -> List<u64> {
  source.run_until("PAUSE")
  paused_at = Clock.monotonic()
  if source.last_number() > source.memory.load.downtime_ms {
    panic("{source.name}: {source.heard} doesn't fit")
  }

  Console.print("{source.name}: the predicted pause is {source.last_number()} ms")
  source.run_until("TAKEN_OVER {attempt}")
  Console.print("{source.name}: the pause took {(Clock.monotonic() - paused_at).ms()} ms")
  source.memory.versions
}

fn check_image(name: Str, attempt: Int, versions: [u64], zero_percent: Int) {
  image = io.open("data/images/{name}.{attempt}.img")
  if image.size() != versions.size * page_size { panic("{name}: the image has the wrong size") }
  for number, version in versions {
    page = image.read_exact(number * page_size, page_size) else panic("the size was checked")
    if page != contents(number, version, zero_percent) { panic("{name}: page {number} is wrong") }
  }
}

fn move_together(port: net.Port, zero_percent: Int) {
  load = Load {
    pages: settings.int("PAGES", 1) else 32_768,
    writes_per_second: settings.int("WRITES", 0) else 20_000,
    downtime_ms: settings.int("DOWNTIME_MS", 1) else 60_000,
    zero_percent,
  }

  earlier_images = io.list_names("data/images").size
  moved = tasks.map_index(
    settings.int("MACHINES", 1) else 4,
    i => move(port, "web-{zero_percent}-{i}", load, 2 - i % 2),
  )
  for i, versions in moved {
    check_image("web-{zero_percent}-{i}", 2 - i % 2, versions, zero_percent)
  }

  if io.list_names("data/images").size != earlier_images + moved.size {
    panic("a copy was left behind")
  }
}

fn main() {
  zero_percents: List<Int> = if settings.int("ZEROS", 0) is some(percent) {
    [percent]
  } else {
    [0, 70]
  }

  with_server([], port => {
    for zero_percent in zero_percents { move_together(port, zero_percent) }
  })
}
