// Terms for the claims that say how a function times its work.

// The first time that the function read from the clock.
pub spec fn first_reading() -> MonotonicTime? {
  if Clock.monotonic.calls.size > 0 { Clock.monotonic.calls[0].result } else { none }
}

// Whether `time` runs from `began` to a reading of the clock.
pub spec fn has_timed(began: MonotonicTime, time: Duration) -> Bool {
  any Clock.monotonic() returned now { time == now - began }
}
