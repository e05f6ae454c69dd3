// Helpers that play whole shows in simulation, as a user of the package would.

import sim
import ../playout {
  Block, Counts, Edit, Output, Player, Presenter, Refusal, Settings, Storage, Track,
}

const block_time = 10ms
pub const three_songs: List<Track> = [song(1), song(2), song(3)]

pub fn song(id: Int) -> Track { Track { id, blocks: 100 } }

pub data Logbook {
  // A read takes 15 ms, unless it's of this block or this track, or storage has jammed.
  slow_block: Block? = none,
  slow_track: Int? = none,
  is_jammed: Bool = false,
  requested: List<Block> = [],
  heard: List<Output> = [],
}

pub locked port Studio = Logbook { begin_read, jam, hear, reads, outputs }

// Returns how long the read takes.
fn Logbook.begin_read(edit self, block: Block) -> Duration {
  @requested.push(block)
  if @is_jammed { return forever }
  if @slow_track == block.track { 1s } else if @slow_block == block { 600ms } else { 15ms }
}

fn Logbook.jam(edit self) { @is_jammed = true }

fn Logbook.hear(edit self, output: Output) { @heard.push(output) }

fn Logbook.reads(self) -> List<Block> { @requested }

fn Logbook.outputs(self) -> List<Output> { @heard }

pub data LoggedStorage {}

pub LoggedStorage is Storage {
  fn read(self, block: Block, edit samples: [i16]) -> Storage.read {
    if Timer.sleep(Studio.begin_read(block)) is not :woke { return :canceled }
    samples.fill(1)
    :done
  }
}

// Plays a show until it's off the air, but for a number of blocks that's within these limits.
pub fn broadcast(
  tracks: [Track],
  present: concurrent fn(Presenter),
  at_least: Size = 0,
  at_most: Size? = none,
) -> Counts {
  sim.set_max_delay(0ms)
  playout.run(Settings {}, tracks, (edit player) => listen(edit player, at_least, at_most), present)
}

fn listen(edit player: Player, at_least: Size, at_most: Size?) {
  var out = [i16(9); 480]
  while player.now() != at_most {
    output = player.next(edit out)
    if out.any(sample => sample != Int(output is :audio(_))) { panic("the samples are wrong") }
    if output is :off_air and player.now() > at_least { return }
    Studio.hear(output)
    _ = Timer.sleep(block_time)
  }
}

// Each run of times, with its track. A block that isn't the next of its track starts a new run, and
// shows its index.
pub fn heard() -> Text {
  var runs = List<(Text, Int, Int)>()
  outputs = Studio.outputs()
  for time, output in outputs {
    previous = outputs.get(time - 1)
    (name, follows) = match output {
      :audio(block) if block.index == 0 => ("{block.track}", false)
      :audio(block) => (
        "{block.track}+{block.index}",
        previous == :audio(Block { ..block, index: block.index - 1 }),
      )
      :silence => ("silent", previous == output)
      :dead_air => ("dead", previous == output)
      :off_air => ("off", previous == output)
    }

    if follows { runs[runs.size - 1].2 = time } else { runs.push((name, time, time)) }
  }

  runs.map(((name, first, last)) => "{name}:{first}-{last}").join(" ")
}

// Waits until the block at this time is the next to play.
pub fn wait_for(presenter: Presenter, time: Size) {
  while presenter.status().now < time { _ = Timer.sleep(1ms) }
}

// Returns why the edit was refused, if it was.
pub fn try_at(presenter: Presenter, time: Size, change: Edit) -> Refusal? {
  wait_for(presenter, time)
  made_at = presenter.apply(change) catch problem {
    return if problem is Refusal(refusal) { refusal } else { panic("the show is over") }
  }

  if made_at != time { panic("the edit was late") }
  none
}

pub fn edit_at(presenter: Presenter, time: Size, change: Edit) {
  if try_at(presenter, time, change) is some(refusal) { panic("{refusal}") }
}

// Each track's id and start, whether it's fixed, and how many of its blocks are cut off.
pub fn rows(presenter: Presenter) -> List<(Int, Int, Bool, Int)> {
  presenter.status().tracks.map(it => (it.track.id, Int(it.start), it.is_fixed, Int(it.cut_off)))
}

pub fn ready(presenter: Presenter, id: Int) -> Size? {
  presenter.status().tracks.first_where(it => it.track.id == id)?.ready
}
