// The machines that tests draw, or move more than once, and the one driver that moves them.
import random
import tasks
import server/scenarios { wait }
import ./fake_source { FakeSource, requested_pages, with_zeros }
import ./steady_source { resume, SteadySource }
import ./steps { first_pages, send_and_hang_up }

// A machine and its link, which a test can move more than once and disturb as it likes.
pub data Workload {
  page_count: Size,
  data_pages: Size? = none,  // if only its first pages have data
  page_time: Duration = 0s,  // These two are a SteadySource's.
  delay: Duration = 0s,
  writes: Writes = :idle,
}

// What a machine writes in each round, however far it's slowed.
pub type Writes =
  | idle
  // This much of it changes in each of the first rounds. If it's restless, all of it changes
  // whenever a report is kept waiting.
  | fading(quarters: [Quarters; 4], is_restless: Bool)
  // The same pages change in every round, and if it's uneven, one more does in odd rounds.
  | endless(pages: Size, is_uneven: Bool)
  | two_then_one
  | twenty_a_second

pub type Quarters = Int where 0 <= it <= 4

// Tests draw a workload's parts from these. The first three are for a small machine that calms
// down.
pub type FewPages = Int where 1 <= it <= 24
pub type PageMs = Int where 0 <= it <= 50
pub type Fading = Writes where it is :fading(_, _)
pub type PageMicros = Int where 0 <= it <= 2_000
pub type DataPages = Int where 0 <= it <= 40
pub type DelayMs = Int where 0 <= it <= 200
pub type SpareMs = Int where 100 <= it <= 600
pub type SparePercent = Int where 15 <= it <= 60

// The same workload, but its last pages, this many quarters of it, are zeros.
pub fn Workload.with_zeros(self, quarters: Quarters) -> Workload {
  Workload { ..self, data_pages: @page_count - @page_count * quarters / 4 }
}

fn Workload.machine(self, name: Str) -> FakeSource {
  data_pages = @data_pages else return FakeSource(name, @page_count)
  with_zeros(name, @page_count, first_pages(@page_count)[data_pages..])
}

pub fn Workload.begin(
  self,
  name: Str,
  downtime: Duration,
  sends_ahead: Bool = false,
) -> SteadySource {
  SteadySource(@machine(name), downtime, @page_time, sends_ahead)
}

// Begins a second attempt to move "web", after a first that sent every page.
pub fn Workload.begin_resumed(self, downtime: Duration) -> SteadySource {
  machine = @machine("web")
  send_and_hang_up(machine, machine.begin(1s, "RESUME"))
  resume(machine, 2, downtime)
}

fn Workload.pages_written(self, round: Int, round_time: Duration) -> List<Int> {
  match @writes {
    :idle => []
    :fading(quarters, _) => first_pages(@page_count * (quarters.get(round - 1) else 0) / 4)
    :endless(pages, is_uneven) => first_pages(pages + if is_uneven { round % 2 } else { 0 })
    :two_then_one => first_pages(1 + round % 2).map(i => 2 * round + i)
    :twenty_a_second => {
      var rng = random.new(u64(round))
      List.filled_by(20 * round_time.ms() / 1_000 + rng.below(3) - 1, _ => rng.below(@page_count))
    }
  }
}

pub fn undisturbed(_answers: Int) {}

// Carries a move on to its end, and returns how it ended. A pause has to allow for its pages.
// `before_answer` is told how many SENDs and REPORTs have been answered.
pub fn Workload.run(self, edit source: SteadySource, before_answer: fn(Int) = undisturbed) -> Text {
  source.delay = @delay
  source.page_time = @page_time
  if source.heard == "LIST\n" { source.answer() }
  var round = 1
  while source.heard.starts_with("SEND ") {
    before_answer(2 * round - 2)
    began = Clock.monotonic()
    source.answer()
    source.machine.write(@pages_written(round, Clock.monotonic() - began + @delay))

    before_answer(2 * round - 1)
    reported = Clock.monotonic() + @delay
    source.answer()
    if @writes is :fading(_, true) and Clock.monotonic() - reported > 100ms {
      source.machine.write(first_pages(@page_count))
    }

    round += 1
  }

  if source.predicted is some(predicted) {
    source.answer()
    expect @page_time * requested_pages(source.heard).size <= predicted
  }

  source.run_to_end()
}

// The same, with one stall after this many answers.
pub fn Workload.run_with_stall(
  self,
  edit source: SteadySource,
  after_answers: Int,
  stall: Duration,
) -> Text {
  @run(edit source, answers => {
    if answers == after_answers { _ = tasks.sleep(stall) }
  })
}

// A downtime that leaves this much after a pause's round trips.
pub fn Workload.downtime_sparing(self, spare: Duration) -> Duration { @delay * 5 / 2 + spare }

// Moves the machine undisturbed, and returns a little more than the pause that it was predicted.
pub fn Workload.downtime_with_room(self, spare: SparePercent) -> Duration {
  var steady = @begin("steady", 10m)
  expect @run(edit steady) == "TAKEN_OVER 1\n"
  predicted = steady.predicted else panic("it was taken over")
  wait(predicted)
  predicted * (100 + spare) / 100 + 10ms
}

// A machine of 64 MiB, whose source begins every answer 100 ms late.
pub fn distant(writes: Writes) -> Workload {
  Workload { page_count: 16_384, page_time: 10us, delay: 100ms, writes }
}
