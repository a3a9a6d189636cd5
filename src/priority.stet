// Moves share the link, the core and the disk. So while one machine is paused, the others' rounds
// wait, or they could take the speed that its prediction counted on.
import tasks

// Other sources might give up if they had to wait much longer.
const max_reservation = 10s

pub shared port Priority = Reservation { extend, end }

pub type Reservation { until: MonotonicTime = MonotonicTime.distant_past() }

pub fn new() -> Reservation { Reservation {} }

pub fn Reservation.extend(edit self, until: MonotonicTime) { @until = max(@until, until) }

pub fn Reservation.end(self) -> MonotonicTime { @until }

// This lasts only for the predicted time, so a source that stalls can't hold up the others.
pub fn reserve(predicted: Duration) {
  Priority.extend(Clock.monotonic() + min(predicted, max_reservation))
}

// Returns how long it waited.
pub fn wait_for_pauses() -> Duration {
  began = Clock.monotonic()
  if Priority.end() <= began { return 0s }
  _ = tasks.sleep(Priority.end() - began)  // If this is canceled, the next read fails.
  Clock.monotonic() - began
}
