// Times the player and the presenter on real threads, in shows of several sizes.

import ../checks/instant { InstantStorage }
import ../playout { Player, Presenter, Settings, Storage, Track }

const block_time = 1ms
const blocks = 3000

fn main() {
  for (track_count, buffers) in [(100, 48), (100, 128), (10_000, 128), (100_000, 128)] {
    Console.print("{track_count} tracks, {buffers} buffers")
    tracks =
      List.filled_by(track_count, id => Track { id, blocks: 18_000, is_on_standby: id % 10 == 9 })
    counts = with Storage = InstantStorage {} {
      playout.run(
        Settings { buffers },
        tracks,
        play,
        presenter => reshuffle(presenter, track_count),
      )
    }

    Console.print("  {counts}")
  }
}

fn play(edit player: Player) {
  var samples = [i16(0); 480], times = List<Int>()
  for _ in 0..blocks {
    start = FineClock.nanos()
    _ = player.next(edit samples)
    times.push(FineClock.nanos() - start)
    _ = Timer.sleep(block_time)
  }

  report("a block", times)
}

fn reshuffle(presenter: Presenter, track_count: Int) {
  var times = List<Int>()
  while Timer.sleep(10ms) is :woke {
    id = 1 + Random.below(track_count - 1)
    start = FineClock.nanos()
    _ = presenter.apply(:move(id, if times.size % 2 == 0 { :next } else { :last })) catch problem {
      Console.print("  after {times.size} edits: {problem}")
      break
    }

    times.push(FineClock.nanos() - start)
  }

  report("an edit", times)
}

fn report(name: Str, nanos: [Int]) {
  if nanos.is_empty() { return }
  sorted = nanos.sorted()
  (median, high, worst) =
    (sorted[sorted.size / 2], sorted[sorted.size * 99 / 100], sorted[sorted.size - 1])
  Console.print(
    "  {name}: median {micros(median)}, 99% within {micros(high)}, worst {micros(worst)}"
  )
}

fn micros(nanos: Int) -> Text { "{(F64(nanos) / 1000.0).to_fixed(1)} us" }
