// A clock whose readings are 1 ms apart, then 2 ms, then 3 ms, so that no two spans are alike.
pub shared type SlowingClock { latest: MonotonicTime, step: Duration = 0s }

pub fn SlowingClock.new() -> SlowingClock { SlowingClock { latest: Clock.monotonic() } }

pub SlowingClock is Clock {
  forward now, monotonic_micros

  fn monotonic(edit self) -> MonotonicTime {
    (@latest, @step) = (@latest + @step, @step + 1ms)
    @latest
  }
}
