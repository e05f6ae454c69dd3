// Plays whole shows from storage that misbehaves, as a user of the package would meet it.

import random
import sim
import ../playout { Block, Edit, Length, Openings, Output, Settings, Storage, Track }
import ./model { Model }
import ./random_edits { EditMix, draw_hold, draw_timed_edit }
import ./studio {
  Logbook, LoggedRead, Outcome, ScriptedStorage, Show, Studio, block_time, edit_now, heard,
  jams_after, listen, one_track, silences, songs,
}

const four_songs = songs([1100, 1100, 1100, 1100])

with Studio = Logbook {}

// The most reads that were under way at once, of tracks other than the first.
fn most_for_later_tracks() -> Int {
  counts = Studio.reads().map(it => (it.alongside + [it.block]).count(block => block.track != 1))
  counts.max() else 0
}

test "a slow track that might start early doesn't silence the song on the air"
    with Storage = ScriptedStorage { script: one_track(_, _, 3, Outcome { delay: 1s }) } {
  counts = Show {
    tracks: four_songs,
    edits: [(50, each(Edit.set_standby(3, true), :move(3, :next)))],
    blocks: 300,
  }.play()

  expect (counts.played, counts.silent) == (300, 0)
}

test "a slow, failing track that might start early gets two loaders, and silences nothing"
    with Storage = ScriptedStorage {
      script: one_track(_, _, 3, Outcome { delay: 1s, works: false }),
    } {
  counts = Show {
    tracks: four_songs,
    edits: [(50, each(Edit.set_standby(3, true), :move(3, :next)))],
    blocks: 1000,
  }.play()

  expect (counts.played, counts.silent) == (1000, 0)
  expect most_for_later_tracks() == 2
}

fn blocks_under_way() -> List<(Int, Int)> {
  Studio.under_way().map(block => (block.track, Int(block.index))).sorted()
}

// Only enough reads end to fill the buffers, and to replace one block.
test "a standby track gets half of the loaders, and the rest once it's started"
    with Storage = ScriptedStorage { script: jams_after(_, _, Settings {}.buffers + 1) } {
  (loaders, guesses) = each((4, 2), (5, 2), (1, 1))
  sim.set_max_delay(0ms)
  _ = playout.run(
    Settings { loaders },
    four_songs,
    (edit player) => {
      listen(edit player, Settings {}, 1)
      _ = Timer.sleep(1s)
    },
    presenter => {
      _ = Timer.sleep(100ms)
      expect blocks_under_way() == []
      _ = edit_now(presenter, :set_standby(3, true))
      _ = Timer.sleep(100ms)
      expect blocks_under_way() == List.filled_by(guesses, index => (3, Int(index)))
      _ = edit_now(presenter, :start(3))
      _ = Timer.sleep(100ms)
      expect blocks_under_way() == List.filled_by(loaders, index => (3, Int(index)))
    },
  )
}

// One loader can keep up with track 1. A read of any other may be slow, or stuck, or fail.
fn only_track_1_is_sound(started: LoggedRead, earlier: [LoggedRead], seed: u32) -> Outcome {
  if started.block.track == 1 { return Outcome { delay: 7ms } }
  var rng = random.new(Int(seed) + earlier.size)
  Outcome { delay: [0s, 15ms, 200ms, 200ms, 1s, forever][rng.below(6)], works: rng.below(2) == 0 }
}

// Draws edits of the tracks that are waiting, which leave track 1 on the air.
fn draw_requests(seed: u32, tracks: [Track], blocks: Int) -> List<(Size, Edit)> {
  var rng = random.new(seed), model = Model { tracks, played: 1 }, edits = List<(Size, Edit)>()
  for time in 1..blocks by 4 {
    change = EditMix { longest_track: 20 }.draw(edit rng, time)
    if change is not :start(_) | :remove(1) and model.apply(change) { edits.push((time, change)) }
  }

  edits
}

type SeveralLoaders = Int where 2 <= it <= 9

test "whatever is wrong with the tracks that might start early, the song on the air plays on" (
  seed: u32,
  loaders: SeveralLoaders,
) with Storage = ScriptedStorage { script: only_track_1_is_sound(_, _, seed) } {
  tracks = songs([1100, 20, 20, 20])
  edits = draw_requests(seed, tracks, 100)
  counts =
    Show { settings: Settings { loaders, warm_up: 500ms }, tracks, edits, blocks: 100 }.play()
  expect silences() == [] and counts.played == 100
  expect most_for_later_tracks() <= loaders / 2
}

fn track_fails_until(
  started: LoggedRead,
  _earlier: [LoggedRead],
  track: Int,
  time: Int,
) -> Outcome {
  Outcome { works: started.block.track != track or started.time >= time }
}

test "an opening that was read during a brief fault still plays"
    with Storage = ScriptedStorage { script: track_fails_until(_, _, 3, 60) } {
  counts = Show {
    tracks: four_songs,
    edits: [(50, :set_standby(3, true)), (250, :start(3))],
    blocks: 300,
  }.play()

  expect (counts.played, counts.silent) == (300, 0) and counts.failed_reads == 8
}

fn some_first_reads_fail(started: LoggedRead, earlier: [LoggedRead]) -> Outcome {
  block = started.block
  is_unlucky = block.track == 1 and block.index >= 60 and block.index % 20 == 0
  Outcome { works: not is_unlucky or earlier.any(it => it.block == block) }
}

test "a block of the song on the air plays if its second read works"
    with Storage = ScriptedStorage { script: some_first_reads_fail } {
  counts = Show { tracks: four_songs, blocks: 300 }.play()
  expect (counts.played, counts.silent) == (300, 0)
}

const bad_block = Block { track: 2, index: 0 }

fn instant_but_for_bad_block(started: LoggedRead, _earlier: [LoggedRead]) -> Outcome {
  Outcome { delay: 0s, works: started.block != bad_block }
}

test "each failure doubles a block's wait, up to 1,024 blocks"
    with Storage = ScriptedStorage { script: instant_but_for_bad_block } {
  counts = Show { tracks: songs([4000, 1100, 1100, 1100]), blocks: 3500 }.play()
  expect Studio.reads().filter(it => it.block == bad_block).map(it => Int(it.time))
    == [0, 8, 24, 56, 120, 248, 504, 1016, 2040, 3064]
  expect (counts.played, counts.silent, counts.failed_reads) == (3500, 0, 10)
}

test "a track that can't be read costs only its own blocks"
    with Storage = ScriptedStorage { script: one_track(_, _, 2, Outcome { works: false }) } {
  counts = Show { tracks: songs([100, 100, 100]), blocks: 300 }.play()
  expect silences() == List.filled_by(100, i => 100 + i) and counts.played == 200
  expect counts.failed_reads == Studio.reads().count(it => it.block.track == 2)
}

test "blocks that are waiting for another read don't prolong the warm-up"
    with Storage = ScriptedStorage { script: one_track(_, _, 2, Outcome { works: false }) } {
  start = Clock.monotonic()
  counts = Show { tracks: four_songs, blocks: 0 }.play()

  // Four loaders read the 48 buffers in twelve rounds.
  expect counts.failed_reads == 8 and Clock.monotonic() - start == 15ms * 12
}

fn every_read_takes(_started: LoggedRead, _earlier: [LoggedRead], delay: Duration) -> Outcome {
  Outcome { delay }
}

fn all_on_standby(count: Size, length: Length) -> List<Track> {
  songs(List.filled(count, length)).map(track => Track { ..track, is_on_standby: true })
}

test "standby tracks don't silence a show whose reads outlast the lead"
    with Storage = ScriptedStorage { script: every_read_takes(_, _, 120ms) } {
  counts =
    Show { settings: Settings { loaders: 16 }, tracks: all_on_standby(20, 300), blocks: 200 }.play()
  expect (counts.played, counts.silent) == (200, 0)
}

type UpTo24 = Int where 1 <= it <= 24
type ShortLead = Int where 0 <= it <= 8

// The reads are as slow as these loaders can keep up with, allowing for their `recheck`.
test "if storage can keep up, no number of standby tracks silences the song on the air" (
  loaders: UpTo24,
  standbys: UpTo24,
  lead: ShortLead,
) with Storage = ScriptedStorage { script: every_read_takes(_, _, block_time * loaders - 3ms) } {
  settings = Settings { loaders, openings: Openings { lead } }
  counts = Show { settings, tracks: all_on_standby(1 + standbys, 300), blocks: 80 }.play()
  expect silences() == [] and counts.played == 80
}

fn later_tracks_are_stuck(started: LoggedRead, _earlier: [LoggedRead], delay: Duration) -> Outcome {
  Outcome { delay: if started.block.track == 1 { delay } else { forever } }
}

type ReadMs = Int where 1 <= it <= 200

test "the settings that the README advises keep up, even when every guess is stuck" (ms: ReadMs)
    with Storage = ScriptedStorage { script: later_tracks_are_stuck(_, _, Duration.from_ms(ms)) } {
  loaders = 2 * (ms / block_time.ms() + 1)
  settings = Settings { loaders, buffers: max(loaders, 8) + 8 * (4 + 2) }
  counts = Show { settings, tracks: all_on_standby(1 + 4, 1100), blocks: 150 }.play()
  expect counts.played == 150 and most_for_later_tracks() == loaders / 2
}

test "storage that's slower than the show is unbroken silence once the buffers have drained"
    with Storage = ScriptedStorage { script: every_read_takes(_, _, 45ms) } {
  counts = Show { tracks: four_songs, blocks: 800 }.play()
  expect 300 < counts.played < 350
  expect silences() == List.filled_by(800 - counts.played, i => counts.played + i)
}

fn audio(track: Int, index: Size) -> Output { :audio(Block { track, index }) }

const hangs = Outcome { delay: forever }

test "a request that hangs, and is removed before it's due, costs nothing"
    with Storage = ScriptedStorage { script: one_track(_, _, 9, hangs) } {
  edits: List<(Size, Edit)> = [(50, :add(Track { id: 9, blocks: 1100 }, :next)), (1080, :remove(9))]
  counts = Show { tracks: songs([1100, 1100, 1100]), edits, blocks: 1300 }.play()
  expect (counts.silent, counts.failed_reads) == (0, 0) and Studio.outputs()[1100] == audio(2, 0)
}

test "a request that hangs, and is left alone, costs its own time and little of the next song's"
    with Storage = ScriptedStorage { script: one_track(_, _, 9, hangs) } {
  edits: List<(Size, Edit)> = [(50, :add(Track { id: 9, blocks: 100 }, :next))]
  counts = Show { tracks: songs([1100, 1100, 1100]), edits, blocks: 1400 }.play()
  expect 100 <= counts.silent <= 103 and Studio.outputs()[1203] == audio(2, 3)
  expect silences() == List.filled_by(counts.silent, i => 1100 + i)
}

test "a standby track that hangs leaves room for other guesses once it's removed"
    with Storage = ScriptedStorage { script: one_track(_, _, 9, hangs) } {
  edits: List<(Size, Edit)> = [
    (50, :add(Track { id: 9, blocks: 1100, is_on_standby: true }, :last)),
    (60, :remove(9)),
    (70, :set_standby(4, true)),
    (1000, :start(4)),
  ]

  counts = Show { tracks: four_songs, edits, blocks: 1100 }.play()
  expect counts.silent == 0 and Studio.outputs()[1000] == audio(4, 0)
}

fn any_read_may_hang(_started: LoggedRead, earlier: [LoggedRead], seed: u32) -> Outcome {
  var rng = random.new(Int(seed) + earlier.size)
  Outcome { delay: [3ms, 15ms, 15ms, 45ms, 200ms, forever][rng.below(6)] }
}

// Draws edits of every kind. Also returns each track that leaves the order, by the plain model, and
// how far into the show it does.
fn draw_departures(
  seed: u32,
  tracks: [Track],
  blocks: Int,
) -> (List<(Size, Edit)>, List<(Int, Duration)>) {
  var rng = random.new(seed), model = Model { tracks }
  var edits = List<(Size, Edit)>(), departures = List<(Int, Duration)>()
  for time in 1..=blocks {
    before_block = model.ids()
    _ = model.play()
    for id in before_block.difference(model.ids()) {
      departures.push((id, block_time * (time - 1)))
    }

    before_edit = model.ids()
    change = match rng.below(8) {
      0 => draw_hold(edit rng, 5)
      1..=4 => draw_timed_edit(edit rng, 20, time)
      else => continue
    }

    if time < blocks and model.apply(change) { edits.push((time, change)) }
    for id in before_edit.difference(model.ids()) { departures.push((id, block_time * time - 1ms)) }
  }

  (edits, departures)
}

test "a read is canceled soon after its track leaves the order, and never before" (
  seed: u32,
  loaders: SeveralLoaders,
) with Storage = ScriptedStorage { script: any_read_may_hang(_, _, seed) } {
  (settings, tracks, blocks) = (Settings { loaders, warm_up: 0s }, songs([20, 20, 20]), 100)
  (edits, departures) = draw_departures(seed, tracks, blocks)
  start = Clock.monotonic()
  expect Show { settings, tracks, edits, blocks }.play().failed_reads == 0

  for it in Studio.reads() {
    departure =
      departures.first_where(((id, at)) => id == it.block.track and start + at >= it.began)
    left = start + (departure?.1 else block_time * blocks)
    (ended, ending) = it.end else panic("the show is over")
    expect ended <= left + settings.recheck
    expect ending is not :canceled or ended >= left
  }
}

const long_news = Track { id: 9, blocks: 100 }

const news_after_dead_air = Show {
  tracks: songs([100]),
  edits: [(1, :add(long_news, :at(3000)))],
  blocks: 3100,
}

test "news on standby plays in full if its file arrives five seconds early"
    with Storage = ScriptedStorage { script: track_fails_until(_, _, 9, 2500) } {
  edits: List<(Size, Edit)> = [(1, :add(Track { ..long_news, is_on_standby: true }, :at(3000)))]
  counts = Show { tracks: songs([1100, 1100, 1100]), edits, blocks: 3100 }.play()
  expect (counts.played, counts.silent) == (3100, 0) and Studio.outputs()[3000] == audio(9, 0)
}

test "news after dead air plays in full, even if its file arrives only ten blocks early"
    with Storage = ScriptedStorage { script: track_fails_until(_, _, 9, each(2500, 2990)) } {
  counts = news_after_dead_air.play()
  expect (counts.played, counts.silent) == (200, 0)
}

test "the song that's next plays in full if its file arrives five seconds early"
    with Storage = ScriptedStorage { script: track_fails_until(_, _, 2, 2500) } {
  counts = Show { tracks: songs([3000, 100]), blocks: 3100 }.play()
  expect (counts.played, counts.silent) == (3100, 0)
}

test "news whose file never arrives gets just one last try for each block"
    with Storage = ScriptedStorage { script: one_track(_, _, 9, Outcome { works: false }) } {
  _ = news_after_dead_air.play()
  expect silences() == List.filled_by(100, i => 3000 + i)
  last_tries =
    Studio.reads().filter(it => it.block.track == 9 and 3000 + it.block.index - it.time < 8)
  expect last_tries.map(it => it.block.index).sorted() == List.filled_by(100, i => i)
}

type DueTime = Int where 100 <= it <= 600
type Warning = Int where 8 <= it <= 300

test "a track plays in full if its file is there by the time that it's about to play" (
  due: DueTime,
  warning: Warning,
  is_fixed: Bool,
  is_on_standby: Bool,
  follows_dead_air: Bool,
) with Storage = ScriptedStorage { script: track_fails_until(_, _, 9, due - warning) } {
  late = Edit.add(Track { ..long_news, is_on_standby }, if is_fixed { :at(due) } else { :last })
  first_song = if follows_dead_air { 10 } else { due }
  edits: List<(Size, Edit)> = [(1, late), (10, :hold(due - first_song))]
  counts = Show { tracks: songs([first_song]), edits, blocks: due + long_news.blocks }.play()
  expect counts.silent == 0 and Studio.outputs()[due] == audio(9, 0)
}

fn fails_during_warm_up(started: LoggedRead, _earlier: [LoggedRead]) -> Outcome {
  Outcome { works: started.time > 0 }
}

test "storage that fails all through the warm-up costs just the show's first 8 blocks"
    with Storage = ScriptedStorage { script: fails_during_warm_up } {
  counts = Show {}.play()
  expect heard() == "silent:0-7 1+8:8-99 2:100-199 3:200-299"
  expect (counts.played, counts.silent, counts.failed_reads) == (292, 8, 48)
}

fn block_60_fails_until_100(started: LoggedRead, _earlier: [LoggedRead]) -> Outcome {
  Outcome { works: started.block != (Block { track: 1, index: 60 }) or started.time >= 100 }
}

test "a block that's still failing at its time is the only one that's silent"
    with Storage = ScriptedStorage { script: block_60_fails_until_100 } {
  _ = Show {}.play()
  expect heard() == "1:0-59 silent:60-60 1+61:61-99 2:100-199 3:200-299"
}

test "a failing block plays if a hold puts it off until its storage has recovered"
    with Storage = ScriptedStorage { script: block_60_fails_until_100 } {
  _ = Show { edits: [(50, :hold(100))] }.play()
  expect heard() == "1:0-49 dead:50-149 1+50:150-199 2:200-299 3:300-399"
}
