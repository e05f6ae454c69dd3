// The times here are whole milliseconds, so that threads often act at the same moment.

import sim
import ../playout { Openings, Settings, Storage }
import ../simulated { SlowStorage }
import ./random_edits { EditMix }
import ./witness { Trial }

with Storage = SlowStorage {
  latency: 1ms,
  jitter: 2ms,
  stalls_per_thousand: 30,
  stall: 20ms,
  failures_per_thousand: 30,
}

const reshuffles = EditMix { longest_track: 12 }

fn trial(seed: Int, blocks: Int, mix: EditMix = reshuffles) -> Trial {
  settings = Settings {
    block_size: 2,
    buffers: 4,
    loaders: 3,
    openings: Openings { blocks: 1, lead: 2 },
    warm_up: 10ms,
    recheck: 1ms,
  }

  Trial { settings, seed, blocks, block_time: 1ms, edit_pause: 6ms, mix }
}

test "a reshuffled show plays in order, whichever thread goes first" (seed: u16) {
  sim.set_max_delay(0ms)
  expect simulate(only: [], () => trial(seed, 30).run()).problems == []
}

test "a reshuffled show plays in order when reads are lost or late" {
  expect simulate(() => trial(1, 12).run()).problems == []
}

test "fixed tracks keep their times, whichever thread goes first" (seed: u16) {
  sim.set_max_delay(0ms)
  mix = EditMix { ..reshuffles, fixes_times: true }
  expect simulate(only: [], () => trial(seed, 30, mix).run()).problems == []
}

test "held songs go on where they stopped, whichever thread goes first" (
  seed: u16,
  fixes_times: Bool,
) {
  sim.set_max_delay(0ms)
  mix = EditMix { ..reshuffles, fixes_times, has_holds: true }
  expect simulate(only: [], () => trial(seed, 30, mix).run()).problems == []
}
