// Plays a long order with fixed bulletins on real threads, so fast that several blocks pass while
// each edit is worked out. A script can play one such show.

import ../playout { Counts, Edit, Output, Player, Presenter, Settings, Storage, Track }
import ./instant { InstantStorage }
import ./replay { Recording }

const block_time = 50us
pub const song_count = 100_000
pub const bulletin_gap = 2000

pub fn songs() -> List<Track> {
  List.filled_by(song_count, id => Track { id, blocks: 18_000 })
}

// Fixes the bulletins, and then calls `present` while the show plays until just after the last of
// them. A bulletin's id is the negative of its time.
pub fn play_show(bulletin_count: Size, present: concurrent fn(Presenter)) -> (Counts, Recording) {
  counts = with Storage = InstantStorage {} {
    playout.run(
      Settings { buffers: 128 },
      songs(),
      (edit player) => play(edit player, bulletin_gap * bulletin_count + 100),
      presenter => {
        for number in 1..=bulletin_count {
          time = bulletin_gap * number
          _ = make_edit(presenter, :add(Track { id: -time, blocks: 50 }, :at(time)))
        }

        Recorder.finish_set_up()
        present(presenter)
      },
    )
  }

  (counts, Recorder.recording())
}

fn play(edit player: Player, blocks: Size) {
  while not Recorder.is_set_up() { _ = Timer.sleep(1ms) }
  var samples = [i16(0); 480], heard = List<Output>()
  for _ in 0..blocks {
    heard.push(player.next(edit samples))
    _ = Timer.sleep(block_time)
  }

  Recorder.hear(heard)
}

// Makes an edit and records it. Returns none if the show is over, or if a bulletin is in the way of
// a start.
pub fn make_edit(presenter: Presenter, change: Edit) -> Size? {
  time = presenter.apply(change) catch problem {
    match problem {
      playout.Canceled(_) => return none
      playout.Refusal(:in_the_way(_)) if change is :start(_) => return none
      playout.Refusal(refusal) => panic("{change} was refused: {refusal}")
    }
  }

  Recorder.note_edit(time, change)
  time
}

// Returns how many of the gaps between bulletins have one of these times.
pub fn gaps_with(times: [Size]) -> Size { Set.of(times.map(time => time / bulletin_gap)).size }

// Prints the first few problems, and returns the script's exit code.
pub fn report(problems: [Text]) -> u8 {
  for problem in problems.first_items(5) { Console.print("  {problem}") }
  if problems.is_empty() { 0 } else { 1 }
}

// This is a default, since `present` wouldn't see a `with` of ours.
locked port Recorder = Tape { finish_set_up, is_set_up, note_edit, hear, recording }

default Recorder = Tape {}

type Tape { is_set_up: Bool = false, recording: Recording = Recording {} }

fn Tape.finish_set_up(edit self) { @is_set_up = true }

fn Tape.is_set_up(self) -> Bool { @is_set_up }

fn Tape.note_edit(edit self, time: Size, change: Edit) { @recording.edits.push((time, change)) }

fn Tape.hear(edit self, take heard: List<Output>) { @recording.heard = heard }

fn Tape.recording(self) -> Recording { @recording }
