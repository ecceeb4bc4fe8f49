// The stopwatch that the benchmarks share.

// Does the work, and returns its result and how long it took.
pub fn timed<T, E>(work: fn() -> T fails E) -> (T, Duration) {
  start = Clock.monotonic()
  outcome = work()
  (outcome, Clock.monotonic() - start)
}
