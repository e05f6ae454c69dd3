// Counts that one thread raises and another watches. They need no lock and never sleep, so they can
// be used by a thread that's inside one of the engine's locks.

import serving

// Only a thread that's blocked takes this long, so the checks don't depend on a machine's speed.
const patience = 10s

pub type Signal = players_started | locks_taken | blocks_played

const counters = serving.Counters.new(Signal.all.size)

fn Signal.id(self) -> Int { counters.id(Int(self)) }

pub fn Signal.count(self) -> Int { ProcessCounters.count(@id()) }

pub fn Signal.raise(self) {
  if not ProcessCounters.take(@id(), 1, Int.max_value()) { panic("the process is out of counters") }
  ProcessCounters.keep(@id(), 1)
}

// Returns false if the count doesn't get there.
pub fn Signal.spin_until(self, count: Int) -> Bool {
  deadline = Clock.monotonic() + patience
  while @count() < count {
    if Clock.monotonic() > deadline { return false }
  }

  true
}
