// Plays very long running orders on real threads, to check that neither the loaders' work nor their
// wait for a turn grows with the order. Storage costs nothing, and the buffers have a quarter of a
// second of the show, so a silent block means that the loaders were kept from their turns.

import tasks
import ../checks/instant { InstantStorage }
import ../engine/order { RunningOrder }
import ../engine/plan { Plan }
import ../playout { Edit, Length, Openings, Player, Presenter, Settings, Storage, Track }

const block_time = 2ms
const blocks = 600
const track_count = 1_000_000
const song_blocks = 18_000

const settings = Settings {
  buffers: 128,
  loaders: 1,
  openings: Openings { lead: 120 },
  warm_up: 5s,
}

fn main() -> u8 {
  passed = [
    plays_in_full(
      "no openings",
      song_blocks,
      Settings { ..settings, openings: Openings { blocks: 0 } },
      _ => {},
    ),
    plays_in_full("slow edits", song_blocks, settings, make_slow_edits),
    plays_in_full("edits retried", 1, settings, make_slow_edits),
    edits_take_effect(long_order(), [:move(5, :next), :remove(0), :start(7)]),
    edits_take_effect(jingles_until_the_news(), [
      :add(Track { id: -1, blocks: 9 }, :at(100_000)),
      :start(7),
    ]),
    edits_take_effect(long_order(), [
      :add(Track { id: -1, blocks: 9 }, :at(100_000)),
      :hold(1000),
      :hold((1 << 32) - 1),
      :remove(0),
      :move(7, :next),
      :hold(0),
    ]),
    applies_quickly(:hold(9)),
    applies_quickly(:remove(0)),
    applies_quickly(:move(1, :last)),
  ]

  if passed.has(false) { 1 } else { 0 }
}

// Every other track is on standby.
fn long_order(length: Length = song_blocks) -> List<Track> {
  List.filled_by(track_count, id => Track { id, blocks: length, is_on_standby: id % 2 == 1 })
}

// Ten songs, and then tracks of one block. However little a start is delayed, it changes which of
// those play before a fixed track.
fn jingles_until_the_news() -> List<Track> {
  List.filled_by(track_count, id => Track { id, blocks: if id < 10 { 8000 } else { 1 } })
}

fn plays_in_full(
  name: Str,
  length: Length,
  chosen: Settings,
  present: concurrent fn(Presenter),
) -> Bool {
  tracks = long_order(length)
  counts = with Storage = InstantStorage {} { playout.run(chosen, tracks, play, present) }
  Console.print("{name}: {counts}")
  counts.played == blocks
}

fn play(edit player: Player) {
  var samples = [i16(0); 480]
  for _ in 0..blocks {
    _ = player.next(edit samples)
    _ = Timer.sleep(block_time)
  }
}

// Each of these takes longer to work out than a block does to play. So among tracks of one block,
// it's retried all through the show. If it does get made, there's always another.
fn make_slow_edits(presenter: Presenter) {
  tasks.each_index(3, task => {
    for id in blocks + 1..track_count / 2 {
      change = [Edit.move(id, :last), :set_standby(id, true), :remove(track_count - id)][task]
      _ = presenter.apply(change) catch problem {
        if problem is playout.Canceled(_) { return }
        panic("an edit was refused")
      }
    }
  })
}

// Each of these edits takes longer to work out than a block does to play. The player never pauses,
// and only gives up on hearing the last of them after ten seconds.
fn edits_take_effect(tracks: [Track], edits: [Edit]) -> Bool {
  _ = with Storage = InstantStorage {} {
    playout.run(
      settings,
      tracks,
      (edit player) => listen_for(edit player, 7),
      presenter => {
        for change in edits {
          _ = Timer.sleep(10 * block_time)
          time = presenter.apply(change) catch _ { return }
          Console.print("{change}: made at time {time}")
        }
      },
    )
  } catch _ {
    Console.print("the edits never took effect")
    return false
  }

  true
}

data NeverHeard {}

fn listen_for(edit player: Player, track: Int) {
  var samples = [i16(0); 480]
  while block_time * player.now() < 10s {
    if player.next(edit samples) is :audio(block) and block.track == track { return }
    _ = Timer.sleep(block_time)
  }

  fail NeverHeard {}
}

// An edit has the turn while it's applied. That has to cost far less than working it out, even if
// the buffers have a track that has left the order or gone to its far end.
fn applies_quickly(change: Edit) -> Bool {
  var plan =
    Plan.new(RunningOrder.new(long_order()), settings.buffers, settings.loaders, settings.openings)
  while plan.take_job() is some(job) { plan.finish_job(job.buffer, true) }
  (revising, applying) = List.filled_by(5, _ => time_edit(plan, change)).min_by(times => times.1)
    else panic("it was timed")
  Console.print("{change}: worked out in {revising}, and applied in {applying}")
  applying * 20 < revising
}

fn time_edit(plan: Plan, change: Edit) -> (Duration, Duration) {
  var draft = copy plan
  start = Clock.monotonic()
  revision = draft.revise(change) catch _ { panic("the edit was refused") }
  revised = Clock.monotonic()
  if not draft.apply(revision) { panic("the revision was out of date") }
  (revised - start, Clock.monotonic() - revised)
}
