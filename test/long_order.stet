// Plays very long running orders on real threads, to check that neither the loaders' work nor their
// wait for a turn grows with the order. Storage costs nothing, and the buffers hold a quarter of a
// second of the show, so a silent block means that the loaders were kept from their turns.

import tasks
import ../playout { Block, Edit, Openings, Player, Presenter, Settings, Storage, Track }

const block_time = 2ms
const blocks = 600
const track_count = 1_000_000

const settings = Settings {
  buffers: 128,
  loaders: 1,
  openings: Openings { lead: 120 },
  warm_up: 5s,
}

type InstantStorage {}

InstantStorage is Storage {
  fn read(self, _block: Block, edit _samples: [i16]) -> Storage.read { :done }
}

fn main() -> u8 {
  passed = [
    plays_in_full(
      "no openings",
      Settings { ..settings, openings: Openings { blocks: 0 } },
      _ => {},
    ),
    plays_in_full("edits retried", settings, make_slow_edits),
  ]

  if passed.has(false) { 1 } else { 0 }
}

// Every other track is on standby.
fn plays_in_full(name: Str, chosen: Settings, present: concurrent fn(Presenter)) -> Bool {
  tracks =
    List.filled_by(track_count, id => Track { id, blocks: 18_000, is_on_standby: id % 2 == 1 })
  counts = with Storage = InstantStorage {} { playout.run(chosen, tracks, play, present) }
  Console.print("{name}: {counts}")
  counts.played == blocks
}

fn play(edit player: Player) {
  var samples = [i16(0); 480]
  for _ in 0..blocks {
    _ = player.next(edit samples)
    _ = Timer.sleep(block_time)
  }
}

// Each of these takes longer to work out than a block does to play, so it's retried all through the
// show. On a machine that's fast enough to make one, there's always another.
fn make_slow_edits(presenter: Presenter) {
  tasks.each_index(3, task => {
    for id in 2..track_count {
      change = [Edit.move(id, :last), :set_standby(id, true), :remove(track_count - id)][task]
      _ = presenter.apply(change) catch problem {
        if problem is playout.Canceled(_) { return }
        panic("an edit was refused")
      }
    }
  })
}
