import sim
import tasks
import ./checks/studio { Logbook, Show, Studio, block_time, edit_now, heard, listen, songs }
import ./simulated { SlowStorage }

const settings = Settings {
  block_size: 4,
  buffers: 8,
  loaders: 3,
  openings: Openings { blocks: 2, lead: 2 },
}

with Studio = Logbook {}

test "storage that's slower than a block plays without a gap"
    with Storage = SlowStorage { latency: 20ms } {
  counts = Show { settings, tracks: songs([9, 1, 10]), blocks: 22 }.play()
  expect heard() == "1:0-8 2:9-9 3:10-19 off:20-21"
  expect counts == Counts { played: 20 }
}

test "with no warm-up, the blocks that come too late are silence"
    with Storage = SlowStorage { latency: 15ms } {
  counts =
    Show { settings: Settings { ..settings, warm_up: 0s }, tracks: songs([9]), blocks: 9 }.play()
  expect heard() == "silent:0-1 1+2:2-8"
  expect counts == Counts { played: 7, silent: 2 }
}

test "storage that never answers delays neither the show nor its end"
    with Storage = SlowStorage { latency: 24h } {
  start = Clock.monotonic()
  counts = Show { settings, tracks: songs([5]), blocks: 6 }.play()
  expect heard() == "silent:0-4 off:5-5" and counts == Counts { silent: 5 }
  expect Clock.monotonic() - start == settings.warm_up + block_time * 6
}

test "failed reads are counted silence" with Storage = SlowStorage { failures_per_thousand: 1000 } {
  counts = Show { settings, tracks: songs([5]), blocks: 5 }.play()

  // The lead is 3, so the last two blocks get a last try.
  expect heard() == "silent:0-4" and counts == Counts { silent: 5, failed_reads: 7 }
}

data Unplugged {}

test "a failure of the player ends the show, and another can follow" with Storage = SlowStorage {} {
  sim.set_max_delay(0ms)
  expect run(
    settings,
    songs([99]),
    (edit player) => {
      listen(edit player, settings, 2)
      if player.now() == 2 { fail Unplugged {} }
    },
    _ => {},
  ) fails Unplugged {}

  _ = Show { settings, tracks: songs([1, 2]), blocks: 4 }.play()
  expect heard() == "1:0-1 1:2-2 2:3-4 off:5-5"
}

test "an order with two tracks of one id is refused" with Storage = SlowStorage {} {
  expect Show { settings, tracks: songs([1]) + songs([2]) }.play() fails :duplicate_track(1)
}

test "requests are heard in their new order" with Storage = SlowStorage {} {
  edits: List<(Size, Edit)> = [
    (1, :move(3, :next)),
    (2, :add(Track { id: 4, blocks: 3 }, :before(2))),
  ]

  counts = Show { settings, tracks: songs([8, 4, 4]), edits, blocks: 20 }.play()
  expect heard() == "1:0-7 3:8-11 4:12-14 2:15-18 off:19-19" and counts.silent == 0
}

test "skipping to the next track leaves no gap" with Storage = SlowStorage {} {
  _ = Show { settings, tracks: songs([30, 6]), edits: [(4, :remove(1))], blocks: 11 }.play()
  expect heard() == "1:0-3 2:4-9 off:10-10"
}

test "a track on standby starts without a gap" with Storage = SlowStorage {} {
  // Three loaders make the lead 3, so it takes 3 + 2 * (1 + 2) buffers to fit every opening.
  roomy = Settings { ..settings, buffers: 9 }
  edits: List<(Size, Edit)> = [(1, :set_standby(3, true)), (6, :start(3))]
  _ = Show { settings: roomy, tracks: songs([30, 3, 6]), edits, blocks: 16 }.play()
  expect heard() == "1:0-5 3:6-11 2:12-14 off:15-15"
}

test "a track that's started from cold begins with silence" with Storage = SlowStorage {} {
  counts = Show { settings, tracks: songs([30, 3, 6]), edits: [(6, :start(3))], blocks: 16 }.play()
  expect heard() == "1:0-5 silent:6-7 3+2:8-11 2:12-14 off:15-15" and counts.silent == 2
}

test "a track that's added after the order has run out still plays" with Storage = SlowStorage {} {
  edits: List<(Size, Edit)> = [(4, :add(Track { id: 2, blocks: 6 }, :last))]
  _ = Show { settings, tracks: songs([2]), edits, blocks: 11 }.play()
  expect heard() == "1:0-1 off:2-3 silent:4-5 2+2:6-9 off:10-10"
}

test "the wait for a fixed track is dead air, which is counted apart from silence"
    with Storage = SlowStorage {} {
  edits: List<(Size, Edit)> = [
    (1, :add(Track { id: 8, blocks: 2 }, :at(6))),
    (2, :add(Track { id: 9, blocks: 3 }, :at(11))),
    (9, :add(Track { id: 2, blocks: 1 }, :last)),
  ]

  counts = Show { settings, tracks: songs([3]), edits, blocks: 16 }.play()
  expect heard() == "1:0-2 dead:3-5 8:6-7 dead:8-8 silent:9-9 dead:10-10 9:11-13 off:14-15"
    and counts == Counts { played: 8, silent: 1, dead_air: 5 }
}

test "the presenter sees what's ready, and why an edit is refused" with Storage = SlowStorage {} {
  sim.set_max_delay(0ms)
  _ = run(
    settings,
    songs([1, 20, 20, 20]),
    (edit player) => {
      listen(edit player, settings, 3)
      _ = Timer.sleep(1s)
    },
    presenter => {
      _ = Timer.sleep(500ms)
      status = presenter.status()

      // Once track 3 was next, its opening displaced the last prepared block of track 2.
      expect status.now == 3 and status.counts == Counts { played: 3, given_up: 1 }
      expect status.tracks.map(it => (it.track.id, it.start, it.ready))
        == [(2, 1, 6), (3, 21, 2), (4, 41, 0)]
      expect presenter.apply(:move(2, :last)) fails :already_on_air(2)
      expect presenter.status() == status

      expect Timer.sleep(24h) is :canceled
      expect presenter.apply(:remove(2)) fails Canceled {}
    },
  )
}

test "with no lead, standby tracks still leave a buffer for the song on the air"
    with Storage = SlowStorage { latency: 1ms } {
  sim.set_max_delay(0ms)
  _ = run(
    Settings { ..settings, openings: Openings { blocks: 2, lead: 0 } },
    songs(List.filled(9, Length(5))).map(track => Track { ..track, is_on_standby: true }),
    (edit player) => {
      _ = Timer.sleep(block_time)
      listen(edit player, settings, 8)
    },
    presenter => {
      _ = edit_now(presenter, :add(Track { id: 0, blocks: 6 }, :next))
    },
  )

  expect heard() == "0:0-5 1:6-7"
}

// Has only this many samples for each block of track 2, as at the end of a file.
type ShortStorage { samples_left: Size }

ShortStorage is Storage {
  fn read(self, block: Block, edit samples: [i16]) -> Storage.read {
    written = if block.track == 2 { @samples_left } else { samples.size }
    samples[..written].fill(i16(block.track))
    :done
  }
}

test "the rest of a short block is silence, and not some other block's audio"
    with Storage = ShortStorage { samples_left: each(0..4) } {
  written = Storage.samples_left
  _ = run(
    Settings { ..settings, loaders: 1 },
    songs([1, 1]),
    (edit player) => {
      var out = [i16(9); 4]
      for _ in 0..2 { _ = player.next(edit out) }
      expect out[..] == List.filled(written, i16(2)) + List.filled(4 - written, i16(0))
    },
    _ => {},
  )
}

test "a track that's started by a slow edit is shown at the time that it really starts" {
  var plan = Plan.new(RunningOrder.new(songs([9, 2, 3])), 16, 1, settings.openings)
  while plan.take_job() is some(job) { plan.finish_job(job.buffer, true) }
  plan.advance_to(1)
  revision = plan.revise(:start(3))
  plan.advance_to(5)
  expect plan.apply(revision)
  plan.advance_to(6)

  status = status_of(plan)
  expect status.now == 6 and status.counts == Counts { played: 6 }
  expect status.tracks.map(it => (it.track.id, it.start, it.ready)) == [(3, 5, 2), (2, 8, 2)]
}

// Takes 100 ms over the first block of track 2 even if it's canceled, and no time over the others.
type StubbornStorage { works: Bool }

StubbornStorage is Storage {
  fn read(self, block: Block, edit samples: [i16]) -> Storage.read {
    if block == (Block { track: 2, index: 0 }) { _ = as_cleanup(() => Timer.sleep(100ms)) }
    if tasks.is_canceled() {
      return if @works { :done } else { :failed }
    }

    simulated.compose(block, edit samples)
    :done
  }
}

test "a read that ignores being canceled keeps its loader, and then neither plays nor fails"
    with Storage = StubbornStorage { works: each(true, false) } {
  request = Track { id: 2, blocks: 2 }
  edits: List<(Size, Edit)> = [
    (1, :add(request, :last)),
    (2, :remove(2)),
    (3, :add(request, :last)),
  ]

  // The lone loader is free at time 11, and has read the block afresh by 21.
  (first_song, expected) =
    each((15, "1:0-14 silent:15-16 off:17-17"), (25, "1:0-24 2:25-26 off:27-27"))
  lone = Settings { ..settings, loaders: 1, buffers: 30 }
  counts =
    Show { settings: lone, tracks: songs([first_song]), edits, blocks: first_song + 3 }.play()
  expect heard() == expected and counts.failed_reads == 0
}
