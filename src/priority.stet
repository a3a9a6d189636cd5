// Moves share the link, the core and the disk. So while one machine is paused, the others' rounds
// wait, or they could take the speed that its prediction counted on.
import tasks

// Other sources might give up if they had to wait much longer.
const max_reservation = 10s

pub shared port Priority = Reservation { extend, end }

pub type Reservation { until: MonotonicTime = MonotonicTime.distant_past() }

pub fn new() -> Reservation { Reservation {} }

pub fn Reservation.extend(edit self, until: MonotonicTime) { @until = max(@until, until) }

pub fn Reservation.end(self) -> MonotonicTime { @until }

// This lasts only for the predicted time, so a source that stalls can't hold up the others.
pub fn reserve(predicted: Duration) {
  Priority.extend(Clock.monotonic() + min(predicted, max_reservation))
}

// Waits for other machines' pauses, and remembers whether it had to. A move makes one for each
// stretch of its work that's timed by itself, and passes it to whatever may wait in that stretch.
pub type Waiter { pub readonly has_waited: Bool = false }

pub fn Waiter.new() -> Waiter { Waiter {} }

pub fn Waiter.give_way(edit self) {
  claim @has_noted_waits(old self)

  now = Clock.monotonic()
  if Priority.end() <= now { return }
  sleep_for(Priority.end() - now)
  @has_waited = true
}

// A claim can't name `tasks.sleep` itself. If this is canceled, the next read fails.
fn sleep_for(time: Duration) { _ = tasks.sleep(time) }

// Whether the function that makes the claim has waited for a pause.
pub spec fn has_waited() -> Bool { sleep_for called }

// Whether it has noted that function's waits, and nothing else, since it was `earlier`.
pub spec fn Waiter.has_noted_waits(self, earlier: Waiter) -> Bool {
  @has_waited == (earlier.has_waited or has_waited())
}
