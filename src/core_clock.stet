// The time that a core has spent running, which stands still while it's suspended or waiting.
import clock { FineClock }
import unix { Process }

// Both readings of a span have to be on one core, with no wait between them.
pub port CoreClock {
  nanos() -> Int
}

// A reading is a system call, of about a quarter of a microsecond.
data ThreadClock {}

ThreadClock is CoreClock {
  fn nanos(self) -> Int { Process.read_clock(:thread) }
}

default CoreClock = ThreadClock {}

pub fn now() -> Duration { CoreClock.nanos() / 1000 * 1us }

// For extra/timing, which would otherwise count the time on the clock.
pub data CoreTimeOnly {}

pub CoreTimeOnly is FineClock {
  fn nanos(self) -> Int { CoreClock.nanos() }
}
