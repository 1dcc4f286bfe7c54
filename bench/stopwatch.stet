// Times a benchmark's work.

// Keeps the time of a job's fastest run, since the machine may have been busy during the others.
pub type Stopwatch { pub readonly seconds: F64 }

pub fn Stopwatch.new() -> Stopwatch { Stopwatch { seconds: F64.infinity() } }

// Runs the job once, and returns its answer.
pub fn Stopwatch.time<T, E>(edit self, job: fn() -> T fails E) -> T fails E {
  start = Clock.monotonic()
  answer = job()
  @seconds = min(@seconds, (Clock.monotonic() - start).float_seconds())
  answer
}

// The time for each table, if a run handles this many.
pub fn Stopwatch.nanos_each(self, count: Int) -> F64 { @seconds * 1e9 / F64(count) }

pub fn Stopwatch.micros_each(self, count: Int) -> F64 { @nanos_each(count) / 1e3 }
