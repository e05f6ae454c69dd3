// Runs a whole show while two presenters reshuffle it, records what happens, and judges that by the
// model. races.tests does so in simulation, and test/freezes.stet on real threads.

import random
import tasks
import ../engine/handover { Buffers, Sheets }
import ../engine/sheet { Sequel, Sheet, Source }
import ../playout { Block, Counts, Edit, Output, Player, Presenter, Settings, Track }
import ../simulated
import ./random_edits { EditMix }
import ./replay { Recording }
import ./signal { Signal }

const first_tracks: List<Track> = [
  Track { id: 0, blocks: 4 },
  Track { id: 1, blocks: 3 },
  Track { id: 2, blocks: 5, is_on_standby: true },
]

pub data Trial {
  settings: Settings,
  seed: Int,
  blocks: Int,
  block_time: Duration,

  // The longest that a presenter leaves between edits.
  edit_pause: Duration,
  mix: EditMix,

  // Now and then a thread freezes inside the lock of a sheet or a buffer. A writer stays there
  // until this many more blocks have played, so a player that waited for it would never go on.
  writer_freeze: Size = 0,
  player_freeze: Duration = 0s,
}

pub data Verdict { problems: List<Text>, counts: Counts, edits: Size, heard_during_writes: Size }

pub fn Trial.run(self) -> Verdict {
  with Witness = Testimony {} {
    watched = Watched { trial: self, earlier_blocks: Signal.blocks_played.count() }
    counts = with Sheets, Buffers = watched {
      playout.run(
        @settings,
        first_tracks,
        (edit player) => @listen(edit player),
        presenter => @reshuffle(presenter),
      )
    }

    Witness.verdict(counts)
  }
}

fn Trial.listen(self, edit player: Player) {
  var out = List.filled(@settings.block_size, i16(1)), expected = copy out
  for _ in 0..@blocks {
    output = player.next(edit out)
    Signal.blocks_played.raise()
    if output is :audio(block) { simulated.compose(block, edit expected) } else { expected.fill(0) }
    Witness.hear(output, out == expected)
    _ = Timer.sleep(@block_time)
  }
}

fn Trial.reshuffle(self, presenter: Presenter) {
  tasks.each_index(2, task => {
    var rng = random.new(2 * @seed + task)
    while Timer.sleep(@edit_pause * rng.between(1, 10) / 10) is :woke {
      change = @mix.draw(edit rng, presenter.status().now)
      time = presenter.apply(change) catch _ { continue }
      Witness.note_edit(time, change)
    }
  })
}

type Lock = sheet(Int) | buffer(Int)

locked port Witness = Testimony { enter, leave, hear, note_edit, verdict }

type Testimony {
  taken: List<Lock> = [],
  recording: Recording = Recording {},
  heard_during_writes: Size = 0,
  problems: List<Text> = [],
}

fn Testimony.enter(edit self, lock: Lock) {
  if @taken.has(lock) {
    @problems.push("two threads wanted {lock} at time {@recording.heard.size}")
  }

  @taken.push(lock)
}

fn Testimony.leave(edit self, lock: Lock) { @taken.retain(other => other != lock) }

fn Testimony.hear(edit self, output: Output, has_right_samples: Bool) {
  if not has_right_samples {
    @problems.push("wrong samples at time {@recording.heard.size}")
  }

  @recording.heard.push(output)
  @heard_during_writes += Int(not @taken.is_empty())
}

fn Testimony.note_edit(edit self, time: Size, change: Edit) {
  @recording.edits.push((time, change))
}

fn Testimony.verdict(self, counts: Counts) -> Verdict {
  Verdict {
    problems: @problems + @recording.problems(first_tracks, counts),
    counts,
    edits: @recording.edits.count(it => it.0 < @recording.heard.size),
    heard_during_writes: @heard_during_writes,
  }
}

// Wraps the real sheets and buffers, and tells the witness who's using each. An `atomic` block
// takes the real lock, so that a freeze happens inside it.
type Watched {
  trial: Trial,

  // The blocks that other trials played before this one.
  earlier_blocks: Int,
}

fn report_use<R: Owned>(lock: Lock, use: fn() -> R) -> R {
  Witness.enter(lock)
  result = use()
  Witness.leave(lock)
  result
}

// Returns false if the player didn't go on meanwhile.
fn Watched.may_freeze_writer(self) -> Bool {
  if @trial.writer_freeze == 0 or Random.below(20) > 0 { return true }

  // The first sheet is posted before there's a player to wait for.
  played = Signal.blocks_played.count() - @earlier_blocks
  if played == 0 { return true }
  Signal.blocks_played.spin_until(
    @earlier_blocks + min(played + @trial.writer_freeze, @trial.blocks)
  )
}

fn Watched.may_freeze_player(self) {
  if @trial.player_freeze == 0s or Random.below(20) > 0 { return }
  end = Clock.monotonic() + @trial.player_freeze
  while Clock.monotonic() < end {}
}

Watched is Sheets {
  fn post(self, slot: Int, take sheet: Sheet, take sequel: Sequel?) {
    report_use(:sheet(slot), () => atomic Sheets[slot] {
      Sheets.post(slot, sheet, sequel)
      if not @may_freeze_writer() { panic("the player waited for a sheet's writer") }
    })
  }

  fn source_at(self, slot: Int, time: Size) -> Source {
    report_use(:sheet(slot), () => atomic Sheets[slot] {
      @may_freeze_player()
      Sheets.source_at(slot, time)
    })
  }
}

Watched is Buffers {
  forward resize

  fn fill(self, buffer: Int, block: Block, samples: [i16]) {
    report_use(:buffer(buffer), () => atomic Buffers[buffer] {
      Buffers.fill(buffer, block, samples)
      if not @may_freeze_writer() { panic("the player waited for a buffer's loader") }
    })
  }

  fn copy_out(self, buffer: Int, edit out: [i16]) -> Block {
    report_use(:buffer(buffer), () => atomic Buffers[buffer] {
      @may_freeze_player()
      Buffers.copy_out(buffer, edit out)
    })
  }
}
