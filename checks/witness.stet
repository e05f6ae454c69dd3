// Runs a whole show while two presenters reshuffle it, records what happens, and judges that by the
// model. races.tests does so in simulation, and test/freezes.stet on real threads.

import random
import tasks
import ../engine/handover { Buffers, Sheets }
import ../engine/sheet { Sequel, Sheet, Source }
import ../playout { Block, Counts, Edit, Output, Player, Presenter, Settings, Track }
import ../simulated
import ./model { Model }
import ./random_edits { EditMix }
import ./signal { Signal }

const first_tracks: List<Track> = [
  Track { id: 0, blocks: 4 },
  Track { id: 1, blocks: 3 },
  Track { id: 2, blocks: 5, is_on_standby: true },
]

pub data Trial {
  settings: Settings,
  seed: Int,
  blocks: Int,
  block_time: Duration,

  // The longest that a presenter leaves between edits.
  edit_pause: Duration,
  mix: EditMix,

  // Now and then a thread freezes inside the lock of a sheet or a buffer. A writer stays there
  // until this many more blocks have played, so a player that waited for it would never go on.
  writer_freeze: Size = 0,
  player_freeze: Duration = 0s,
}

pub data Verdict { problems: List<Text>, counts: Counts, edits: Size, heard_during_writes: Size }

pub fn Trial.run(self) -> Verdict {
  with Witness = Record {} {
    watched = Watched { trial: self, earlier_blocks: Signal.blocks_played.count() }
    counts = with Sheets, Buffers = watched {
      playout.run(
        @settings,
        first_tracks,
        (edit player) => @listen(edit player),
        presenter => @reshuffle(presenter),
      )
    }

    Witness.verdict(counts)
  }
}

fn Trial.listen(self, edit player: Player) {
  var out = List.filled(@settings.block_size, i16(1)), expected = copy out
  for _ in 0..@blocks {
    output = player.next(edit out)
    Signal.blocks_played.raise()
    if output is :audio(block) { simulated.compose(block, edit expected) } else { expected.fill(0) }
    Witness.hear(output, out == expected)
    _ = Timer.sleep(@block_time)
  }
}

fn Trial.reshuffle(self, presenter: Presenter) {
  tasks.each_index(2, task => {
    var rng = random.new(2 * @seed + task)
    while Timer.sleep(@edit_pause * rng.between(1, 10) / 10) is :woke {
      change = @mix.draw(edit rng, presenter.status().now)
      time = presenter.apply(change) catch _ { continue }
      Witness.note_edit(time, change)
    }
  })
}

type Lock = sheet(Int) | buffer(Int)

locked port Witness = Record { enter, leave, hear, note_edit, verdict }

type Record {
  held: List<Lock> = [],
  heard: List<Output> = [],
  heard_during_writes: Size = 0,

  // Each edit that was accepted, under the time at which it took effect.
  edits: Map<Int, List<Edit>> = Map(),
  problems: List<Text> = [],
}

fn Record.enter(edit self, lock: Lock) {
  if @held.has(lock) {
    @problems.push("two threads wanted {lock} at time {@heard.size}")
  }

  @held.push(lock)
}

fn Record.leave(edit self, lock: Lock) { @held.retain(other => other != lock) }

fn Record.hear(edit self, output: Output, has_right_samples: Bool) {
  if not has_right_samples { @problems.push("wrong samples at time {@heard.size}") }
  @heard.push(output)
  @heard_during_writes += Int(not @held.is_empty())
}

fn Record.note_edit(edit self, time: Size, change: Edit) {
  @edits.get_or_insert(time, []).push(change)
}

// Replays the edits on the model, at the times that the presenters were told.
fn Record.verdict(self, counts: Counts) -> Verdict {
  var problems = copy @problems, model = Model { tracks: first_tracks }, edits = 0
  for time, output in @heard {
    for change in @edits.get(time) else [] {
      edits += 1
      if not model.apply(change) {
        problems.push("{change} was wrongly accepted at time {time}")
      }
    }

    gap: Output = if model.is_off_air() { :off_air } else { :dead_air }
    is_right = match model.play() {
      some(block) => output == :audio(block) or output == :silence
      none => output == gap
    }

    if not is_right { problems.push("{output} was out of order at time {time}") }
  }

  played = @heard.count(output => output is :audio(_))
  silent = @heard.count(output => output is :silence)
  dead_air = @heard.count(output => output is :dead_air)
  if (counts.played, counts.silent, counts.dead_air) != (played, silent, dead_air) {
    problems.push("{played} played, {silent} silent and {dead_air} dead air, but {counts}")
  }

  Verdict { problems, counts, edits, heard_during_writes: @heard_during_writes }
}

// Wraps the real sheets and buffers, and tells the witness who's using each. An `atomic` block
// takes the real lock, so that a freeze happens inside it.
type Watched {
  trial: Trial,

  // The blocks that other trials played before this one.
  earlier_blocks: Int,
}

fn report_use<R: Owned>(lock: Lock, use: fn() -> R) -> R {
  Witness.enter(lock)
  result = use()
  Witness.leave(lock)
  result
}

// Returns false if the player didn't go on meanwhile.
fn Watched.may_freeze_writer(self) -> Bool {
  if @trial.writer_freeze == 0 or Random.below(20) > 0 { return true }

  // The first sheet is posted before there's a player to wait for.
  played = Signal.blocks_played.count() - @earlier_blocks
  if played == 0 { return true }
  Signal.blocks_played.spin_until(
    @earlier_blocks + min(played + @trial.writer_freeze, @trial.blocks)
  )
}

fn Watched.may_freeze_player(self) {
  if @trial.player_freeze == 0s or Random.below(20) > 0 { return }
  end = Clock.monotonic() + @trial.player_freeze
  while Clock.monotonic() < end {}
}

Watched is Sheets {
  fn post(self, slot: Int, take sheet: Sheet, take sequel: Sequel?) {
    report_use(:sheet(slot), () => atomic Sheets[slot] {
      Sheets.post(slot, sheet, sequel)
      if not @may_freeze_writer() { panic("the player waited for a sheet's writer") }
    })
  }

  fn source_at(self, slot: Int, time: Size) -> Source {
    report_use(:sheet(slot), () => atomic Sheets[slot] {
      @may_freeze_player()
      Sheets.source_at(slot, time)
    })
  }
}

Watched is Buffers {
  forward resize

  fn fill(self, buffer: Int, block: Block, samples: [i16]) {
    report_use(:buffer(buffer), () => atomic Buffers[buffer] {
      Buffers.fill(buffer, block, samples)
      if not @may_freeze_writer() { panic("the player waited for a buffer's loader") }
    })
  }

  fn copy_out(self, buffer: Int, edit out: [i16]) -> Block {
    report_use(:buffer(buffer), () => atomic Buffers[buffer] {
      @may_freeze_player()
      Buffers.copy_out(buffer, edit out)
    })
  }
}
