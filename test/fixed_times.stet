// Plays a long order with fixed tracks on real threads, so fast that several blocks pass while each
// edit is worked out. Edits have to go on taking effect, and to shift no fixed track.

import ../playout { Block, Edit, Player, Presenter, Settings, Storage, Track }

const block_time = 50us
const track_count = 100_000
const bulletin_count = 20
const bulletin_gap = 2000

// A bulletin's id is the negative of its time.
const bulletins =
  List.filled_by(bulletin_count, i => Track { id: -bulletin_gap * (i + 1), blocks: 50 })

type InstantStorage {}

InstantStorage is Storage {
  fn read(self, _block: Block, edit _samples: [i16]) -> Storage.read { :done }
}

type Record {
  is_set_up: Bool = false,

  // The time that each start reported, by its track.
  starts: Map<Int, Int> = Map(),
  heard: List<(Int, Block)> = [],
  problems: List<Text> = [],
}

locked port Studio = Record { finish_set_up, is_set_up, note_start, hear, complain, record }

fn Record.finish_set_up(edit self) { @is_set_up = true }

fn Record.is_set_up(self) -> Bool { @is_set_up }

fn Record.note_start(edit self, id: Int, time: Int) { @starts[id] = time }

fn Record.hear(edit self, take heard: List<(Int, Block)>) { @heard = heard }

fn Record.complain(edit self, problem: Str) { @problems.push(problem) }

fn Record.record(self) -> Record { self }

fn main() -> u8 {
  tracks = List.filled_by(track_count, id => Track { id, blocks: 18_000 })
  record = with Storage = InstantStorage {}, Studio = Record {} {
    _ = playout.run(Settings { buffers: 128 }, tracks, play, present)
    Studio.record()
  }

  var problems = copy record.problems
  for (time, block) in record.heard {
    start = if block.track < 0 {
      -block.track
    } else {
      record.starts.get(block.track) else continue
    }

    if time != start + block.index { problems.push("{block} was heard at {time}") }
  }

  heard = Set.of(record.heard.map(it => it.1.track))
  if not bulletins.any(track => heard.has(track.id)) { problems.push("no bulletin was heard") }

  // A busy machine may stop a thread for a while, so this doesn't ask for a start in every gap.
  gaps = Set.of(record.starts.values().map(time => time / bulletin_gap)).size
  if gaps < bulletin_count * 3 / 4 { problems.push("the starts stalled") }

  Console.print("{record.starts.size} starts, in {gaps} gaps between bulletins")
  for problem in problems.first_items(5) { Console.print("  {problem}") }
  if problems.is_empty() { 0 } else { 1 }
}

fn play(edit player: Player) {
  while not Studio.is_set_up() { _ = Timer.sleep(1ms) }
  var samples = [i16(0); 480], heard = List<(Int, Block)>()
  for time in 0..bulletin_gap * bulletin_count + 100 {
    if player.next(edit samples) is :audio(block) { heard.push((time, block)) }
    _ = Timer.sleep(block_time)
  }

  Studio.hear(heard)
}

fn present(presenter: Presenter) {
  for track in bulletins { _ = try_edit(presenter, :add(track, :at(-track.id))) }
  Studio.finish_set_up()

  for id in track_count / 2..track_count by 2 {
    if Timer.sleep(1ms) is not :woke { return }
    _ = try_edit(presenter, :move(id - 1, :last))
    time = try_edit(presenter, :start(id)) else continue
    Studio.note_start(id, time)

    // It's only missing if a bulletin has cut it already.
    if presenter.status().tracks.first_where(row => row.track.id == id) is some(row)
        and row.start != time {
      Studio.complain("track {id} was started at {time}, but is down for {row.start}")
    }
  }
}

// Returns none if the show is over, or if a bulletin is in the way of a start.
fn try_edit(presenter: Presenter, change: Edit) -> Size? {
  presenter.apply(change) catch problem {
    match problem {
      playout.Canceled(_) => {}
      playout.Refusal(:in_the_way(_)) if change is :start(_) => {}
      playout.Refusal(refusal) => Studio.complain("{change} was refused: {refusal}")
    }

    none
  }
}
