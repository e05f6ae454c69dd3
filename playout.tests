import sim
import tasks
import ./simulated { SlowStorage }

const settings = Settings {
  block_size: 4,
  buffers: 8,
  loaders: 3,
  openings: Openings { blocks: 2, lead: 2 },
}

const block_time = 10ms

// What a show's listeners heard. The playing thread can't change the test's own variables.
locked port Listener = Recording { add, outputs }

type Recording { heard: List<Output> = [] }

fn Recording.add(edit self, output: Output) { @heard.push(output) }

fn Recording.outputs(self) -> List<Output> { @heard }

with Listener = Recording {}

// Plays this many blocks on time, and checks that each has the samples that it should.
fn listen(edit player: Player, blocks: Int) {
  var out = [i16(1); 4]
  for _ in 0..blocks {
    output = player.next(edit out)
    var expected = [i16(0); 4]
    if output is :audio(block) { simulated.compose(block, edit expected) }
    expect out == expected
    Listener.add(output)
    _ = Timer.sleep(block_time)
  }
}

// Writes each block that was heard as its track's id, a silent one as "_", dead air as "-", and
// off air as ".".
fn heard() -> Text {
  Listener.outputs()
    .map(output => match output {
      :audio(block) => "{block.track}"
      :silence => "_"
      :dead_air => "-"
      :off_air => "."
    })
    .join("")
}

// Tracks 1, 2, 3 and so on, with these lengths.
fn tracks_of(lengths: [Length]) -> List<Track> {
  List.filled_by(lengths.size, i => Track { id: i + 1, blocks: lengths[i] })
}

fn run_unedited<E: Copy>(
  chosen: Settings,
  tracks: [Track],
  play: concurrent fn(edit Player) fails E,
) -> Counts fails Refusal | E {
  run(chosen, tracks, play, _ => {})
}

test "storage that's slower than a block plays without a gap"
    with Storage = SlowStorage { latency: 20ms } {
  sim.set_max_delay(0ms)
  counts = run_unedited(settings, tracks_of([9, 1, 10]), (edit player) => listen(edit player, 22))
  expect heard() == "11111111123333333333.."
  expect counts == Counts { played: 20 }
}

test "with no warm-up, the blocks that come too late are silence"
    with Storage = SlowStorage { latency: 15ms } {
  sim.set_max_delay(0ms)
  counts = run_unedited(
    Settings { ..settings, warm_up: 0s },
    tracks_of([9]),
    (edit player) => listen(edit player, 9),
  )
  expect heard() == "__1111111"
  expect counts == Counts { played: 7, silent: 2 }
}

test "storage that never answers holds up neither the show nor its end"
    with Storage = SlowStorage { latency: 24h } {
  sim.set_max_delay(0ms)
  start = Clock.monotonic()
  counts = run_unedited(settings, tracks_of([5]), (edit player) => listen(edit player, 6))
  expect heard() == "_____." and counts == Counts { silent: 5 }
  expect Clock.monotonic() - start == settings.warm_up + block_time * 6
}

test "failed reads are counted silence" with Storage = SlowStorage { failures_per_thousand: 1000 } {
  sim.set_max_delay(0ms)
  counts = run_unedited(settings, tracks_of([5]), (edit player) => listen(edit player, 5))

  // The lead is 3, so the last two blocks get a last try.
  expect heard() == "_____" and counts == Counts { silent: 5, failed_reads: 7 }
}

data Unplugged {}

test "a failure of the player ends the show, and another can follow" with Storage = SlowStorage {} {
  sim.set_max_delay(0ms)
  expect run_unedited(settings, tracks_of([99]), (edit player) => {
    listen(edit player, 2)
    if player.now() == 2 { fail Unplugged {} }
  }) fails Unplugged {}

  _ = run_unedited(settings, tracks_of([1, 2]), (edit player) => listen(edit player, 4))
  expect heard() == "11122."
}

test "an order with two tracks of one id is refused" with Storage = SlowStorage {} {
  expect run_unedited(
    settings,
    tracks_of([1]) + tracks_of([2]),
    (edit _) => {},
  ) fails :duplicate_track(1)
}

// Plays `blocks` blocks, and makes each edit just before the block at its time.
fn run_edited(
  lengths: [Length],
  blocks: Int,
  edits: [(Int, Edit)],
  chosen: Settings = settings,
) -> Counts {
  sim.set_max_delay(0ms)
  run(
    chosen,
    tracks_of(lengths),
    (edit player) => listen(edit player, blocks),
    presenter => {
      start = Clock.monotonic()
      for (time, change) in edits {
        _ = Timer.sleep(start + block_time * time - 1ms - Clock.monotonic())
        applied_at = presenter.apply(change) catch _ { panic("the edit was refused") }
        expect applied_at == time
      }
    },
  )
}

test "requests are heard in their new order" with Storage = SlowStorage {} {
  edits: List<(Int, Edit)> = [
    (1, :move(3, :next)),
    (2, :add(Track { id: 4, blocks: 3 }, :before(2))),
  ]

  counts = run_edited([8, 4, 4], 20, edits)
  expect heard() == "1111111133334442222." and counts.silent == 0
}

test "skipping to the next track leaves no gap" with Storage = SlowStorage {} {
  _ = run_edited([30, 6], 11, [(4, :remove(1))])
  expect heard() == "1111222222."
}

test "a track on standby starts without a gap" with Storage = SlowStorage {} {
  // Three loaders make the lead 3, so it takes 3 + 2 * (1 + 2) buffers to hold every opening.
  roomy = Settings { ..settings, buffers: 9 }
  _ = run_edited([30, 3, 6], 16, [(1, :set_standby(3, true)), (6, :start(3))], roomy)
  expect heard() == "111111333333222."
}

test "a track that's started from cold begins with silence" with Storage = SlowStorage {} {
  counts = run_edited([30, 3, 6], 16, [(6, :start(3))])
  expect heard() == "111111__3333222." and counts.silent == 2
}

test "a track that's added after the order has run out still plays" with Storage = SlowStorage {} {
  _ = run_edited([2], 11, [(4, :add(Track { id: 2, blocks: 6 }, :last))])
  expect heard() == "11..__2222."
}

test "the wait for a fixed track is dead air, which is counted apart from silence"
    with Storage = SlowStorage {} {
  edits: List<(Int, Edit)> = [
    (1, :add(Track { id: 8, blocks: 2 }, :at(6))),
    (2, :add(Track { id: 9, blocks: 3 }, :at(11))),
    (9, :add(Track { id: 2, blocks: 1 }, :last)),
  ]

  counts = run_edited([3], 16, edits)
  expect heard() == "111---88-_-999.." and counts == Counts { played: 8, silent: 1, dead_air: 5 }
}

test "the presenter sees what's ready, and why an edit is refused" with Storage = SlowStorage {} {
  sim.set_max_delay(0ms)
  _ = run(
    settings,
    tracks_of([1, 20, 20, 20]),
    (edit player) => {
      listen(edit player, 3)
      _ = Timer.sleep(1s)
    },
    presenter => {
      _ = Timer.sleep(500ms)
      status = presenter.status()

      // Once track 3 was next, its opening displaced the last prepared block of track 2.
      expect status.now == 3 and status.counts == Counts { played: 3, given_up: 1 }
      expect status.tracks.map(it => (it.track.id, it.start, it.ready))
        == [(2, 1, 6), (3, 21, 2), (4, 41, 0)]
      expect presenter.apply(:move(2, :last)) fails :already_on_air(2)
      expect presenter.status() == status

      expect Timer.sleep(24h) is :canceled
      expect presenter.apply(:remove(2)) fails Canceled {}
    },
  )
}

test "with no lead, standby tracks still leave a buffer for the song on the air"
    with Storage = SlowStorage { latency: 1ms } {
  sim.set_max_delay(0ms)
  _ = run(
    Settings { ..settings, openings: Openings { blocks: 2, lead: 0 } },
    tracks_of(List.filled(9, Length(5))).map(track => Track { ..track, is_on_standby: true }),
    (edit player) => {
      _ = Timer.sleep(block_time)
      listen(edit player, 8)
    },
    presenter => {
      _ = presenter.apply(:add(Track { id: 0, blocks: 6 }, :next)) catch _ { panic("refused") }
    },
  )

  expect heard() == "00000011"
}

// Has only this many samples for each block of track 2, as at the end of a file.
type ShortStorage { samples_left: Size }

ShortStorage is Storage {
  fn read(self, block: Block, edit samples: [i16]) -> Storage.read {
    written = if block.track == 2 { @samples_left } else { samples.size }
    samples[..written].fill(i16(block.track))
    :done
  }
}

test "the rest of a short block is silence, and not some other block's audio"
    with Storage = ShortStorage { samples_left: each(0..4) } {
  written = Storage.samples_left
  _ = run_unedited(Settings { ..settings, loaders: 1 }, tracks_of([1, 1]), (edit player) => {
    var out = [i16(9); 4]
    for _ in 0..2 { _ = player.next(edit out) }
    expect out[..] == List.filled(written, i16(2)) + List.filled(4 - written, i16(0))
  })
}

test "a track that's started by a slow edit is shown at the time that it really starts" {
  var plan = Plan.new(RunningOrder.new(tracks_of([9, 2, 3])), 16, 1, settings.openings)
  while plan.take_job() is some(job) { plan.finish_job(job.buffer, true) }
  plan.advance_to(1)
  revision = plan.revise(:start(3))
  plan.advance_to(5)
  expect plan.apply(revision)
  plan.advance_to(6)

  status = status_of(plan)
  expect status.now == 6 and status.counts == Counts { played: 6 }
  expect status.tracks.map(it => (it.track.id, it.start, it.ready)) == [(3, 5, 2), (2, 8, 2)]
}

// Takes 100 ms over the first block of track 2 even if it's canceled, and no time over the others.
type StubbornStorage { works: Bool }

StubbornStorage is Storage {
  fn read(self, block: Block, edit samples: [i16]) -> Storage.read {
    if block == (Block { track: 2, index: 0 }) { _ = as_cleanup(() => Timer.sleep(100ms)) }
    if tasks.is_canceled() {
      return if @works { :done } else { :failed }
    }

    simulated.compose(block, edit samples)
    :done
  }
}

test "a read that ignores being canceled keeps its loader, and then neither plays nor fails"
    with Storage = StubbornStorage { works: each(true, false) } {
  request = Track { id: 2, blocks: 2 }
  edits: List<(Int, Edit)> = [(1, :add(request, :last)), (2, :remove(2)), (3, :add(request, :last))]

  // The lone loader is free at time 11, and has read the block afresh by 21.
  (first_song, ending) = each((15, "__."), (25, "22."))
  counts = run_edited([first_song], first_song + 3, edits, Settings {
    ..settings,
    loaders: 1,
    buffers: 30,
  })

  expect heard() == "1".repeat(first_song) + ending and counts.failed_reads == 0
}
