// Six seconds of hospital radio, from storage that takes longer to read a block than to play it.

import ../playout { Edit, Player, Presenter, Settings, Storage, Track }
import ../simulated { SlowStorage }

// 480 samples at 48 kHz.
const block_time = 10ms

const titles = [
  "Morning Has Broken", "Lean on Me", "Fever", "Stayin' Alive", "Ward 9 birthday", "Help!",
  "The news",
]

// What the presenter does, and how long after the last thing.
const script: List<(Duration, Text, Edit)> = [
  (105ms, "The news is on the hour, five seconds in", :add(Track { id: 6, blocks: 60 }, :at(500))),
  (100ms, "Ward 9 may ring about a birthday", :set_standby(4, true)),
  (300ms, "Mr Okafor is due in theatre, so his song goes next", :move(3, :next)),
  (1200ms, "Ward 9 rings: start it now", :start(4)),
  (500ms, "Too late to move that one", :move(4, :last)),
  (800ms, "A request comes in", :add(Track { id: 5, blocks: 100 }, :last)),
  (200ms, "It's started with no warning, so it isn't ready", :start(5)),
]

fn main() {
  tracks = List.filled_by(5, id => Track { id, blocks: 120 })
  counts = with Storage = SlowStorage { latency: 18ms } {
    playout.run(Settings {}, tracks, play, present)
  }

  Console.print("{counts.played} blocks played, {counts.silent} silent, {counts.given_up} given up")
}

// Stands in for a sound card, until the running order runs out.
fn play(edit player: Player) {
  var samples = [i16(0); 480]
  start = Clock.monotonic()
  while player.next(edit samples) is not :off_air {
    if Timer.sleep(start + block_time * player.now() - Clock.monotonic()) is not :woke { return }
  }
}

fn present(presenter: Presenter) {
  show_order(presenter)
  for (pause, reason, change) in script {
    if Timer.sleep(pause) is not :woke { return }
    Console.print(reason)
    _ = presenter.apply(change) catch refusal {
      Console.print("  Refused: {refusal}\n")
      continue
    }

    // The loaders get a moment to catch up.
    if Timer.sleep(100ms) is not :woke { return }
    show_order(presenter)
  }
}

// Draws a bar for each track, with a mark for each block that's ready to play.
fn show_order(presenter: Presenter) {
  status = presenter.status()
  for row in status.tracks {
    wait = if row.start < status.now {
      "on air"
    } else {
      "in {block_time * (row.start - status.now)}"
    }

    note = if row.is_fixed {
      "fixed"
    } else if row.cut_off > 0 {
      "loses {block_time * row.cut_off}"
    } else {
      ""
    }

    columns = "{titles[row.track.id].pad_end(20)}{wait.pad_end(10)}{note.pad_end(13)}"
    Console.print("  {columns}{"#".repeat(row.ready)}".trim_end())
  }

  Console.print("  Silent blocks so far: {status.counts.silent}\n")
}
