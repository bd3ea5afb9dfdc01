// Timing calls by the wall clock, for the scripts and the benchmarks.

pub fn timed<T, E>(work: fn() -> T fails E) -> (T, Duration) fails E {
  start = Clock.monotonic()
  answer = work()
  (answer, Clock.monotonic() - start)
}

// There has to be at least one time.
pub fn summary(times: [Duration]) -> Text {
  micros = times.map(time => time.micros()).sorted()
  mean = micros.sum() / micros.size
  "median {micros[micros.size / 2]} us, mean {mean} us, slowest {micros[micros.size - 1]} us"
}
