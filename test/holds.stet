// Holds a long order on real threads, so fast that several blocks pass while each hold is worked
// out. Holds have to go on taking effect, and listeners to hear just what the plain model does.

import ../checks/replay { Recording }
import ../playout { Block, Edit, HoldLength, Output, Player, Presenter, Settings, Storage, Track }

const block_time = 50us
const track_count = 100_000
const bulletin_count = 10
const bulletin_gap = 2000

// A bulletin's id is the negative of its time.
const bulletins =
  List.filled_by(bulletin_count, i => Track { id: -bulletin_gap * (i + 1), blocks: 50 })

// The presenter makes these holds in turn. The longest lasts beyond every bulletin.
const lengths: List<HoldLength> = [5, 400, 0, 0, (1 << 32) - 1, 30]

type InstantStorage {}

InstantStorage is Storage {
  fn read(self, _block: Block, edit _samples: [i16]) -> Storage.read { :done }
}

type Record { is_set_up: Bool = false, recording: Recording = Recording {} }

locked port Studio = Record { finish_set_up, is_set_up, note_edit, hear, record }

fn Record.finish_set_up(edit self) { @is_set_up = true }

fn Record.is_set_up(self) -> Bool { @is_set_up }

fn Record.note_edit(edit self, time: Size, change: Edit) { @recording.edits.push((time, change)) }

fn Record.hear(edit self, take heard: List<Output>) { @recording.heard = heard }

fn Record.record(self) -> Recording { @recording }

fn main() -> u8 {
  tracks = List.filled_by(track_count, id => Track { id, blocks: 18_000 })
  (counts, record) = with Storage = InstantStorage {}, Studio = Record {} {
    (playout.run(Settings { buffers: 128 }, tracks, play, present), Studio.record())
  }

  var problems = record.problems(tracks, counts)
  longest_holds = record.edits
    .filter(((time, change)) => time < record.heard.size and change == :hold((1 << 32) - 1))
    .map(it => it.0)

  if not record.heard.any(output => output is :audio(block) and block.track >= 0) {
    problems.push("no song was heard")
  }

  // A busy machine may stop a thread for a while, so this doesn't ask for a round in every gap.
  gaps = Set.of(longest_holds.map(time => time / bulletin_gap)).size
  if gaps < bulletin_count / 2 { problems.push("the holds stalled") }

  Console.print("{longest_holds.size} rounds of holds, in {gaps} gaps between bulletins: {counts}")
  for problem in problems.first_items(5) { Console.print("  {problem}") }
  if problems.is_empty() { 0 } else { 1 }
}

fn play(edit player: Player) {
  while not Studio.is_set_up() { _ = Timer.sleep(1ms) }
  var samples = [i16(0); 480], heard = List<Output>()
  for _ in 0..bulletin_gap * bulletin_count + 100 {
    heard.push(player.next(edit samples))
    _ = Timer.sleep(block_time)
  }

  Studio.hear(heard)
}

fn present(presenter: Presenter) {
  for track in bulletins { make_edit(presenter, :add(track, :at(-track.id))) }
  Studio.finish_set_up()

  loop {
    for length in lengths {
      if Timer.sleep(1ms) is not :woke { return }
      make_edit(presenter, :hold(length))
    }
  }
}

fn make_edit(presenter: Presenter, change: Edit) {
  time = presenter.apply(change) catch problem {
    if problem is playout.Canceled(_) { return }
    panic("an edit was refused")
  }

  Studio.note_edit(time, change)
}
