import ./core_clock { CoreClock }

// A core whose readings are `step` apart, and then `growth` further each time.
pub shared type SlowingClock { step: Duration, growth: Duration, latest: Duration = 0s }

// Its readings are 1 ms apart, then 2 ms, then 3 ms, so that no two spans are alike.
pub fn SlowingClock.new() -> SlowingClock { SlowingClock { step: 0s, growth: 1ms } }

pub fn SlowingClock.steady(step: Duration) -> SlowingClock { SlowingClock { step, growth: 0s } }

pub SlowingClock is CoreClock {
  fn nanos(edit self) -> Int {
    (@latest, @step) = (@latest + @step, @step + @growth)
    @latest.micros() * 1000
  }
}
