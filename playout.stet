// A playout engine whose threads prepare upcoming audio in order of need. `run` plays a show.

pub module

import cores
import tasks
import ./engine/desk
import ./engine/handover { Buffers, Receiver, Sheets }
import ./engine/order { Entry, RunningOrder }
import ./engine/plan { Job, Plan }

pub type Length = order.Length
pub type HoldLength = order.HoldLength
pub type Track = order.Track
pub type Block = order.Block
pub type Place = order.Place
pub type Edit = order.Edit
pub type Refusal = order.Refusal
pub type BufferCount = plan.BufferCount
pub type LoaderCount = plan.LoaderCount
pub type Counts = plan.Counts
pub type Openings = plan.Openings
pub type Output = handover.Output
pub type Canceled = desk.Canceled

const order_changed = tasks.Notify.new()

pub data Settings {
  // The number of samples in a block.
  block_size: Size = 480,
  buffers: BufferCount = 48,

  // Half of them may be tied up by guesses, so have over twice as many as a read lasts in blocks.
  loaders: LoaderCount = 4,
  openings: Openings = Openings {},

  // The longest that the start of the show is put off while the buffers first fill.
  warm_up: Duration = 2s,

  // How often an idle loader looks for a buffer that has been played, and a busy one for the end of
  // its track. The player doesn't wake the loaders, because that could involve a lock.
  recheck: Duration = 2ms,
} where recheck > 0s

// Where the audio comes from. Every loader calls it, each from its own thread.
pub port Storage {
  // Writes this block to `samples`, which start as zeros, so a track's last block may stop short. A
  // block that fails is read again after a wait, or for a last time when it's about to play. A read
  // is canceled once its track has left the order, and keeps its loader until it returns.
  read(block: Block, edit samples: [i16]) within forever -> done | failed
}

// The playing thread's end of a show.
pub unique type Player { receiver: Receiver }

// Fills `out`, which has to be one block long, with the show's next block, or with zeros if that
// isn't ready. It never waits. Each call moves the show on, so make it at the pace of the audio.
pub fn Player.next(edit self, edit out: [i16]) -> Output
    uses Buffers.copy_out, Sheets.source_at, ProcessCounters.take, ProcessCounters.keep,
      ProcessCounters.count {
  @receiver.next(edit out)
}

// The show's time, which is how many calls of `next` there have been.
pub fn Player.now(self) -> Size { @receiver.now }

// The presenter's end of a show. Several tasks may use it at once.
pub unique type Presenter { private: () }

// Edits the running order, between two blocks. Returns the time of the first block that plays by
// the new order. An edit that fails changes nothing.
pub fn Presenter.apply(self, change: Edit) -> Size fails Refusal | Canceled
    uses Timer, desk.Desk, handover.Sheets, tasks {
  time = desk.edit_order(change)
  order_changed.wake_all()
  time
}

// A show at one moment.
pub data Status {
  // The time of the next block to play.
  now: Size,

  // The tracks that haven't finished, in the order that they'll play.
  tracks: List<TrackStatus>,
  counts: Counts,

  // How many blocks of the hold are left, or 0 if none is under way.
  hold_left: Size,
}

pub data TrackStatus {
  track: Track,

  // Each block that it has still to play is due at this time plus its index. So that's the time of
  // its first block, unless a hold has moved it later since.
  start: Size,
  is_fixed: Bool,

  // How many of its blocks won't play, because a fixed track begins first.
  cut_off: Size,

  // How many of its blocks in a row are ready, starting with the next one that it will play. That
  // includes any that are cut off.
  ready: Size,
}

pub fn Presenter.status(self) -> Status uses desk.Desk { status_of(desk.current_plan()) }

fn status_of(plan: Plan) -> Status {
  ready = plan.ready_blocks()
  ordinary = plan.order.remaining(plan.now)
  var tracks = ordinary.map(entry => row_for(plan, entry, false, ready))
  for entry in plan.order.fixed.remaining(plan.now) {
    tracks.push(row_for(plan, entry, true, ready))
  }

  // The song on the air stays first, however much later a hold has moved its start.
  on_air = Int(ordinary.first() is some(first) and first.start < plan.now)
  tracks[on_air..].sort_by(row => row.start)
  Status { now: plan.now, tracks, counts: plan.counts, hold_left: plan.order.hold.left(plan.now) }
}

fn row_for(plan: Plan, entry: Entry, is_fixed: Bool, ready: Set<Block>) -> TrackStatus {
  next = plan.order.played_by(entry, plan.now)
  var run = 0
  while ready.has(Block { track: entry.track.id, index: next + run }) { run += 1 }
  TrackStatus {
    track: entry.track,
    start: entry.start + plan.order.held_for(entry),
    is_fixed,
    cut_off: plan.order.cut_off(entry),
    ready: run,
  }
}

// Runs a show, and returns its counts. `play`, `present` and each loader get a thread of their own,
// and the first two are called once the buffers have filled, in either order. The show is over when
// `play` returns or fails. The waits of `present` and of any reads are then canceled, and this
// returns once they end.
//
// `present` can't fail, so that a refused edit can't take the station off the air.
//
// This starts threads, so only main's own task can call it.
pub fn run<E: Copy>(
  settings: Settings,
  tracks: [Track],
  play: concurrent fn(edit Player) fails E,
  present: concurrent fn(Presenter),
) -> Counts fails Refusal | E
    uses Storage, Timer, desk.Desk, handover.Buffers, handover.Sheets, tasks {
  first_plan =
    Plan.new(RunningOrder.new(tracks), settings.buffers, settings.loaders, settings.openings)
  desk.open(first_plan, settings.block_size)

  // Thread 0 also runs the caller's other tasks, so the player doesn't get that one.
  cores.each(2 + settings.loaders, thread => match thread {
    0 => {
      wait_for_warm_up(settings)
      tasks.cancel_when(() => present(Presenter { private: () }), wait_for_end)
    }
    1 => {
      wait_for_warm_up(settings)
      var player = Player { receiver: desk.new_receiver() }
      play(edit player)
      desk.close()
    }
    else => tasks.cancel_when(() => load(settings), wait_for_end)
  })

  desk.current_plan().counts
}

fn wait_for_warm_up(settings: Settings) {
  _ = desk.phase_changed.wait_until(settings.warm_up, () => desk.phase() is not :warming_up)
}

fn wait_for_end() {
  _ = desk.phase_changed.wait_until(forever, () => desk.phase() is :over)
}

// Does jobs until it's canceled.
fn load(settings: Settings) {
  // Storage is read into here, and not into the buffer, since a lock can't be kept across a wait.
  var samples = List.filled(settings.block_size, i16(0))
  while tasks.yield_now() {
    seen = handover.version()
    {
      match desk.step_in_line((edit agenda) => agenda.take_job()) {
        some(job) => do_job(job, edit samples, settings.recheck)
        none => wait_for_new_version(seen, settings.recheck)
      }
    } catch desk.Canceled(_) {
      return
    }
  }
}

fn do_job(job: Job, edit samples: [i16], recheck: Duration) fails desk.Canceled {
  samples.fill(0)
  answer = tasks.cancel_when(
    () => Storage.read(job.block, edit samples),
    () => wait_for_track_to_leave(job, recheck),
  )

  if tasks.is_canceled() { fail desk.Canceled {} }
  if answer is :done { Buffers.fill(job.buffer, job.block, samples) }
  _ = desk.step_in_line((edit agenda) => some(agenda.finish_job(job.buffer, answer is :done)))
}

fn wait_for_track_to_leave(job: Job, recheck: Duration) {
  while not tasks.is_canceled() {
    seen = handover.version()
    if desk.current_plan().is_canceled(job.buffer) { return }
    wait_for_new_version(seen, recheck)
  }
}

// Waits until the plan may have changed since the handover was at version `seen`.
fn wait_for_new_version(seen: Int, recheck: Duration) {
  while not order_changed.wait_until(recheck, () => handover.version() != seen) {
    if tasks.is_canceled() { return }
  }
}
