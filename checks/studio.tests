// Plays whole shows in simulation, as a user of the package would. Start here to test what
// listeners hear: describe a `Show`, play it, and look at `heard()` or the counts.
//
// A test provides `Studio = Logbook {}`, and then a `Storage` such as `ScriptedStorage {}`.

import sim
import ../playout {
  Block, Counts, Edit, Length, Output, Player, Presenter, Refusal, Settings, Storage, Track,
}
import ../simulated

pub const block_time = 10ms
pub const news = Track { id: 9, blocks: 30 }

// Tracks 1, 2, 3 and so on, with these lengths.
pub fn songs(lengths: [Length]) -> List<Track> {
  List.filled_by(lengths.size, i => Track { id: i + 1, blocks: lengths[i] })
}

pub data Show {
  settings: Settings = Settings {},
  tracks: List<Track> = songs([100, 100, 100]),

  // Each edit is made just before the block at its time.
  edits: List<(Size, Edit)> = [],

  // How many blocks the player asks for. With none, it plays until the show is off the air.
  blocks: Size? = none,
}

pub fn Show.play(self) -> Counts {
  @play_with(_ => {})
}

// Calls `present` once the show's edits have been made, for a test that watches the status or
// expects a refusal.
pub fn Show.play_with(self, present: concurrent fn(Presenter)) -> Counts {
  sim.set_max_delay(0ms)
  playout.run(
    @settings,
    @tracks,
    (edit player) => listen(edit player, @settings, @blocks),
    presenter => {
      Studio.note_start(Clock.monotonic())
      for (time, change) in @edits { edit_at(presenter, time, change) }
      present(presenter)
    },
  )
}

// Plays blocks on time, checks that each has the samples that it should, and records it.
pub fn listen(edit player: Player, settings: Settings, blocks: Size?) {
  var out = List.filled(settings.block_size, i16(1)), expected = copy out
  while player.now() != blocks {
    output = player.next(edit out)
    if output is :audio(block) { simulated.compose(block, edit expected) } else { expected.fill(0) }
    if out != expected { panic("the samples are wrong") }
    if output is :off_air and blocks is none { return }
    Studio.hear(output)
    _ = Timer.sleep(block_time)
  }
}

// Waits until the block at this time is about to be asked for.
pub fn wait_for(time: Size, notice: Duration = 1ms) {
  _ = Timer.sleep(Studio.start() + block_time * time - notice - Clock.monotonic())
}

// Makes an edit that has to take effect at this time, and returns why it was refused, if it was.
pub fn refusal_at(presenter: Presenter, time: Size, change: Edit) -> Refusal? {
  wait_for(time)
  made_at = presenter.apply(change) catch problem {
    return if problem is Refusal(refusal) { refusal } else { panic("the show is over") }
  }

  if made_at != time { panic("the edit was late") }
  none
}

pub fn edit_at(presenter: Presenter, time: Size, change: Edit) {
  if refusal_at(presenter, time, change) is some(refusal) { panic("{refusal}") }
}

// Makes an edit without waiting, and returns the time at which it took effect.
pub fn edit_now(presenter: Presenter, change: Edit) -> Size {
  presenter.apply(change) catch problem { panic("{problem}") }
}

// Each track's id and start, whether it's fixed, and how many of its blocks are cut off.
pub fn rows(presenter: Presenter) -> List<(Int, Int, Bool, Int)> {
  presenter.status().tracks.map(it => (it.track.id, Int(it.start), it.is_fixed, Int(it.cut_off)))
}

pub fn ready(presenter: Presenter, id: Int) -> Size? {
  presenter.status().tracks.first_where(it => it.track.id == id)?.ready
}

// Each run of times, with its track. A block that isn't the next of its track starts a new run, and
// shows its index.
pub fn heard() -> Text {
  var runs = List<(Text, Int, Int)>()
  outputs = Studio.outputs()
  for time, output in outputs {
    previous = outputs.get(time - 1)
    (name, follows) = match output {
      :audio(block) if block.index == 0 => ("{block.track}", false)
      :audio(block) => (
        "{block.track}+{block.index}",
        previous == :audio(Block { ..block, index: block.index - 1 }),
      )
      :silence => ("silent", previous == output)
      :dead_air => ("dead", previous == output)
      :off_air => ("off", previous == output)
    }

    if follows { runs[runs.size - 1].2 = time } else { runs.push((name, time, time)) }
  }

  runs.map(((name, first, last)) => "{name}:{first}-{last}").join(" ")
}

// The times of the blocks that were silent.
pub fn silences() -> List<Int> {
  outputs = Studio.outputs()
  List.filled_by(outputs.size, time => Int(time)).filter(time => outputs[time] is :silence)
}

// A read, with the show's time when it began.
pub data LoggedRead {
  block: Block,
  time: Size,
  began: MonotonicTime,
  end: (MonotonicTime, Ending)? = none,

  // The blocks of the reads that were under way when it began.
  alongside: List<Block>,
}

pub type Ending = done | failed | canceled

// What storage does with a read.
pub data Outcome { delay: Duration = 15ms, works: Bool = true }

// Records what's read and heard, since the show's threads can't change a test's own variables.
pub data Logbook {
  started: MonotonicTime? = none,
  requested: List<LoggedRead> = [],
  heard: List<Output> = [],
}

pub locked port Studio = Logbook {
  note_start,
  start,
  begin_read,
  end_read,
  reads,
  under_way,
  hear,
  outputs,
}

fn Logbook.note_start(edit self, at: MonotonicTime) { @started = at }

fn Logbook.start(self) -> MonotonicTime { @started else panic("no Show is playing") }

// Returns the read's number, and what the storage's script does with it.
fn Logbook.begin_read(
  edit self,
  block: Block,
  began: MonotonicTime,
  storage: ScriptedStorage,
) -> (Size, Outcome) {
  started = LoggedRead { block, time: @heard.size, began, alongside: @under_way() }
  outcome = storage.script(started, @requested)
  @requested.push(started)
  (@requested.size - 1, outcome)
}

fn Logbook.end_read(edit self, number: Size, at: MonotonicTime, ending: Ending) {
  @requested[number].end = (at, ending)
}

fn Logbook.reads(self) -> List<LoggedRead> { @requested }

fn Logbook.under_way(self) -> List<Block> {
  @requested.filter(it => it.end is none).map(it => it.block)
}

fn Logbook.hear(edit self, output: Output) { @heard.push(output) }

fn Logbook.outputs(self) -> List<Output> { @heard }

// `script` is given each read, and those that came before it.
pub data ScriptedStorage { script: fn(LoggedRead, [LoggedRead]) -> Outcome = healthy }

pub ScriptedStorage is Storage {
  fn read(self, block: Block, edit samples: [i16]) -> Storage.read {
    (number, outcome) = Studio.begin_read(block, Clock.monotonic(), self)
    woke = Timer.sleep(outcome.delay) is :woke
    ending: Ending = if not woke { :canceled } else if outcome.works { :done } else { :failed }
    Studio.end_read(number, Clock.monotonic(), ending)

    // Storage may well report an interruption as a failure.
    if ending is not :done { return :failed }
    simulated.compose(block, edit samples)
    :done
  }
}

fn healthy(_started: LoggedRead, _earlier: [LoggedRead]) -> Outcome { Outcome {} }

// Reads of this track have this outcome, and the others are healthy.
pub fn one_track(
  started: LoggedRead,
  _earlier: [LoggedRead],
  track: Int,
  outcome: Outcome,
) -> Outcome {
  if started.block.track == track { outcome } else { Outcome {} }
}

// This many reads are healthy, and no later one ends.
pub fn jams_after(_started: LoggedRead, earlier: [LoggedRead], reads: Size) -> Outcome {
  if earlier.size < reads { Outcome {} } else { Outcome { delay: forever } }
}
