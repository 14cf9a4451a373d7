// Adds up the time of the work that it's given.
pub data Stopwatch { elapsed: Duration = 0s }

pub fn Stopwatch.time<T, E>(edit self, work: fn() -> T fails E) -> T fails E {
  start = Clock.monotonic()
  answer = work()
  @elapsed += Clock.monotonic() - start
  answer
}

pub fn Stopwatch.nanoseconds_each(self, count: Int) -> F64 {
  @elapsed.float_seconds() * 1e9 / F64(count)
}
