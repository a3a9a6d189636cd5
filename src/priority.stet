// Moves share the link, the core and the disk. So while one machine is paused, the others' rounds
// wait, or they could take the speed that its prediction counted on.
import tasks
import ./timing { first_reading, has_timed }

// Other sources might give up if they had to wait much longer.
const max_reservation = 10s

pub shared port Priority = Reservation { extend, end }

pub type Reservation { until: MonotonicTime = MonotonicTime.distant_past() }

pub fn new() -> Reservation { Reservation {} }

pub fn Reservation.extend(edit self, until: MonotonicTime) { @until = max(@until, until) }

pub fn Reservation.end(self) -> MonotonicTime { @until }

// This lasts only for the predicted time, so a source that stalls can't hold up the others.
pub fn reserve(predicted: Duration) {
  Priority.extend(Clock.monotonic() + min(predicted, max_reservation))
}

// Returns how long it waited.
pub fn wait_for_pauses() -> Duration {
  claim first_reading() is some(began)
    and after sleep_for(_) returned _ { has_timed(began, result) }

  claim sleep_for called or result == 0s

  began = Clock.monotonic()
  if Priority.end() <= began { return 0s }
  sleep_for(Priority.end() - began)
  Clock.monotonic() - began
}

// A claim can't name `tasks.sleep` itself. If this is canceled, the next read fails.
fn sleep_for(time: Duration) { _ = tasks.sleep(time) }

pub spec fn has_waited() -> Bool {
  any wait_for_pauses() returned wait { wait > 0s }
}
