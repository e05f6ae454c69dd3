// Plays reshuffled shows on real threads, which freeze inside the lock of a sheet or a buffer. A
// simulation can't do that, since a freeze there stops every thread.

import ../checks/random_edits { EditMix }
import ../checks/witness { Trial }
import ../playout { Openings, Settings, Storage }
import ../simulated { SlowStorage }

fn main() -> u8 {
  settings = Settings {
    block_size: 64,
    buffers: 6,
    loaders: 3,
    openings: Openings { blocks: 1, lead: 2 },
    recheck: 50us,
  }

  brisk = Trial {
    settings,
    seed: 1,
    blocks: 10_000,
    block_time: 50us,
    edit_pause: 1ms,
    mix: EditMix { longest_track: 150 },
  }

  // The most loaders, who can take longer than a block to have one turn each.
  crowded = Trial {
    ..brisk,
    settings: Settings { ..settings, buffers: 128, loaders: 128, recheck: 2ms },
    blocks: 1000,
    block_time: 1ms,
    edit_pause: 10ms,
  }

  with_times = EditMix { ..brisk.mix, fixes_times: true }
  with_holds = EditMix { ..with_times, has_holds: true }
  trials = [
    ("nobody freezes", brisk),
    ("the writers freeze", Trial { ..brisk, writer_freeze: 20 }),
    ("the player freezes", Trial { ..brisk, player_freeze: 1ms }),
    ("the loaders crowd in", crowded),
    ("times are fixed", Trial { ..brisk, mix: with_times, player_freeze: 200us }),
    ("the show is held", Trial { ..brisk, mix: with_holds, player_freeze: 200us }),
  ]

  var failures = 0
  for (name, trial) in trials {
    verdict = with Storage = SlowStorage { latency: 0s, jitter: 100us, failures_per_thousand: 10 } {
      trial.run()
    }

    var problems = copy verdict.problems
    if verdict.counts.played == 0 or verdict.edits == 0 { problems.push("too little happened") }
    if trial.writer_freeze > 0 and verdict.heard_during_writes == 0 {
      problems.push("the player never went on while a writer was frozen")
    }

    Console.print("{name}: {verdict.edits} edits, {verdict.counts}")
    for problem in problems.first_items(5) { Console.print("  {problem}") }
    failures += problems.size
  }

  if failures == 0 { 0 } else { 1 }
}
