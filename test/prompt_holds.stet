// Makes the longest hold again and again in a very long order, on real threads. It lasts beyond the
// news, so it has to be laid out for one exact block. Each has to take effect promptly, even if the
// presenter's thread is busy then, or the player rushes past that block in a burst.

import tasks
import ../playout { Block, Edit, Player, Presenter, Settings, Storage, Track }
import ../simulated { SlowStorage }

const song_blocks = 18_000
const rounds = 6

// The other scripts run alongside, and on an idle machine a hold takes a fraction of this.
const longest_wait = 1500ms

type Timings { waits: List<Duration> = [] }

locked port Stopwatch = Timings { note_hold, waits }

fn Timings.note_hold(edit self, wait: Duration) { @waits.push(wait) }

fn Timings.waits(self) -> List<Duration> { @waits }

data Show {
  track_count: Size,
  has_display: Bool = false,

  // How many blocks the sound card takes at a time, by turns, and how often.
  bursts: List<Size> = [1],
  period: Duration,
}

fn main() -> u8 {
  passed = [
    Show { track_count: 1_000_000, has_display: true, period: 10ms },
    Show { track_count: 1_500_000, bursts: [3, 2], period: 25ms },

    // A fast machine lays those out between two blocks, so here they are with shorter blocks.
    Show { track_count: 1_000_000, has_display: true, period: 1ms },
    Show { track_count: 1_500_000, bursts: [8, 7], period: 8ms },
  ].map(show => show.holds_promptly())

  if passed.has(false) { 1 } else { 0 }
}

fn Show.holds_promptly(self) -> Bool {
  tracks = List.filled_by(@track_count, id => Track { id, blocks: song_blocks })
  waits = with Storage = SlowStorage { latency: 1ms }, Stopwatch = Timings {} {
    _ = playout.run(
      Settings {},
      tracks,
      (edit player) => @play(edit player),
      presenter => {
        _ = tasks.all(
          () => make_holds(presenter),
          () => {
            while @has_display and Timer.sleep(20ms) is :woke { _ = presenter.status() }
          },
        )
      },
    ) catch _ {
      panic("the order was refused")
    }

    Stopwatch.waits()
  }

  Console.print(
    "{self}\n  {waits.size} of {2 * rounds} holds were made, in {waits.map(it => it.ms())} ms"
  )
  waits.size == 2 * rounds and waits.all(wait => wait < longest_wait)
}

// Plays until the last hold has been ended, or for as long as that may take.
fn Show.play(self, edit player: Player) {
  var samples = [i16(0); 480], passed = 0
  start = Clock.monotonic()
  for burst in 0..(longest_wait * 2 * rounds).ms() / @period.ms() {
    for _ in 0..@bursts[burst % @bursts.size] {
      output = player.next(edit samples)
      if output is :dead_air { continue }
      due = Block { track: passed / song_blocks, index: passed % song_blocks }
      if output != :audio(due) and output != :silence { panic("{output} was heard, and not {due}") }
      passed += 1
    }

    if Stopwatch.waits().size == 2 * rounds { return }
    _ = Timer.sleep(start + @period * (burst + 1) - Clock.monotonic())
  }
}

fn make_holds(presenter: Presenter) {
  _ = presenter.apply(:add(Track { id: -1, blocks: 3000 }, :at(360_000))) catch _ { return }
  for _ in 0..rounds {
    _ = Timer.sleep(250ms)
    for change in [Edit.hold((1 << 32) - 1), :hold(0)] {
      start = Clock.monotonic()
      _ = presenter.apply(change) catch _ { return }
      Stopwatch.note_hold(Clock.monotonic() - start)
    }
  }
}
