// Runs random shows through a Plan, and judges its every decision by the plain model.

import random
import ./model { FixedTrack, Model }
import ./random_edits { EditMix }
import ../engine/order { Block, Edit, RunningOrder, Track }
import ../engine/plan { Counts, Job, Openings, Plan }

// What the model believes of a buffer. One that's being read for nothing has no block.
data Slot {
  block: Block? = none,

  // The track that's being read, for as long as that stays in the order.
  track: Int? = none,
  is_loading: Bool = false,
  is_guess: Bool = false,
  is_readable: Bool = false,

  // The show's time at the end of each failed read of this block.
  failures: List<Size> = [],

  // Whether its block was about to play when its latest read began.
  began_close: Bool = false,
}

// Whether its block's last read failed, and that block has waited long enough for another.
fn Slot.has_waited(self, now: Size, is_about_to_play: Bool) -> Bool {
  waits = [8, 16, 32, 64, 128, 256, 512, 1024]
  last = @failures.last() else return false
  if @is_loading or @is_readable { return false }
  now - last >= (waits.get(@failures.size - 1) else 1024) or (is_about_to_play and not @began_close)
}

type Judge {
  plan: Plan,
  model: Model,
  slots: List<Slot>,
  loaders: Int,
  openings: Openings,
  counts: Counts,

  // How many blocks the player has asked for.
  now: Size = 0,
  mix: EditMix,
}

// Cut-off blocks that aren't protected are needed from this far ahead, after all the others.
const after_all = 1_000_000

fn Judge.new(buffers: Int, loaders: Int, openings: Openings, mix: EditMix) -> Judge {
  Judge {
    plan: Plan.new(RunningOrder.new([]), buffers, loaders, openings),
    model: Model { tracks: [] },
    slots: List.filled(buffers, Slot {}),
    loaders,
    openings,
    counts: Counts {},
    mix,
  }
}

// Every block that's still to play, in order, and then those that are cut off, with how soon each
// is needed.
fn Judge.needs(self, with_protection: Bool) -> Map<Block, Int> {
  var needs = Map<Block, Int>()
  for wait, due in @model.schedule() {
    if due is some(block) { needs[block] = wait }
  }

  for rank, block in @model.cut_off() { needs[block] = after_all + rank }

  lead = max(@openings.lead, @loaders)
  protected = if with_protection { @model.protected_tracks() } else { [] }
  for block, edit need in needs {
    if protected.has(block.track) and block.index < @openings.blocks {
      need = min(need, lead + block.index)
    } else if with_protection and @model.held_song() == block.track {
      need = min(need, lead + block.index - @model.played)
    }
  }

  needs
}

fn Judge.has_buffer(self, block: Block) -> Bool { @slots.any(slot => slot.block == block) }

fn Judge.about_to_play(self) -> List<Block> {
  @model.schedule().first_items(max(@openings.lead, @loaders)).filter_map(block => block)
}

// The buffer that this block kept when its read failed, if it's time to read it again.
fn Judge.kept_buffer(self, block: Block) -> Size? {
  @slots.find_where(
    slot => slot.block == block and slot.has_waited(@now, @about_to_play().has(block))
  )
}

// Asks for a job, checks the answer, and returns it.
fn Judge.take_job(edit self) -> Job? {
  needs = @needs(with_protection: true)
  may_guess = @slots.count(slot => slot.is_guess) < max(@loaders / 2, 1)
  missing = @needs(with_protection: may_guess)
    .entry_list()
    .filter(entry => entry.value < after_all)
    .filter(entry => not @has_buffer(entry.key) or @kept_buffer(entry.key) is not none)
  spare = @slots.filter(slot => not slot.is_loading)
  need_of = spare.map(slot => match slot.block {
    some(block) => needs.get(block) else panic("a block that won't play has kept its buffer")
    none => Int.max_value()
  })

  least = missing.map(entry => entry.value).min()
  soonest = missing.first_where(
    entry => entry.value == least
      and (@kept_buffer(entry.key) is not none or need_of.any(need => need > entry.value))
  )
  expect @plan.is_settled() == (soonest is none and spare.size == @slots.size)
  job = @plan.take_job()
  expect job?.block == soonest?.key

  taken = try job
  slot = copy @slots[taken.buffer]
  expect not slot.is_loading
  var failures = List<Size>()
  if @kept_buffer(taken.block) is some(kept) {
    expect taken.buffer == kept
    failures = slot.failures
  } else if slot.block is some(given_up) {
    candidates = needs.entry_list().filter(entry => spare.any(it => it.block == entry.key))
    expect needs.get(given_up) == need_of.max()
    expect given_up == candidates.last_where(entry => entry.value == need_of.max())?.key
    @counts.given_up += Int(slot.is_readable)
  }

  is_guess = soonest?.value != @model.schedule().find(taken.block)
  @slots[taken.buffer] = Slot {
    block: taken.block,
    track: taken.block.track,
    is_loading: true,
    is_guess,
    failures,
    began_close: @about_to_play().has(taken.block),
  }

  taken
}

fn Judge.finish_job(edit self, buffer: Size, was_read: Bool) {
  @plan.finish_job(buffer, was_read)
  @slots[buffer].is_loading = false
  @slots[buffer].is_guess = false
  @slots[buffer].is_readable = was_read
  if not was_read { @slots[buffer].failures.push(@now) }
  @counts.failed_reads += Int(not was_read and @slots[buffer].track is not none)
}

fn Judge.play(edit self, blocks: Size) {
  sheet = @plan.sheet()
  for time in @now..@now + blocks {
    is_off_air = @model.is_off_air()
    block = @model.play()
    buffer = @slots.find_where(slot => slot.block == block and slot.is_readable)
    if is_off_air {
      expect sheet.source_at(time) == :off_air
    } else if block is none {
      expect sheet.source_at(time) == :dead_air
      @counts.dead_air += 1
    } else if buffer is some(position) {
      expect sheet.source_at(time) == :buffer(position)
      @counts.played += 1
    } else {
      expect sheet.source_at(time) == :silence
      @counts.silent += 1
    }
  }

  @now += blocks
  @forget_departed()
  @plan.advance_to(@now)
}

// Plays `delay` blocks while an edit is being worked out. The work is only wasted if a track or a
// hold begins or ends meanwhile, the edit would now be refused, a fixed track would come earlier
// among the others, or a late hold would last beyond a fixed time. Otherwise the result is as if
// the edit had taken no time.
fn Judge.make_edit(edit self, change: Edit, delay: Size) {
  revision = @plan.revise(change) catch refusal {
    expect @model.refusal(change) == refusal
    return
  }

  expect @model.refusal(change) is none
  before = (@lineup(), @starts_after(change))
  @play(delay)
  overruns = change is :hold(blocks) and @model.fixed.any(fixed => fixed.time < @now + blocks)
  is_current = (@lineup(), @starts_after(change)) == before and not (delay > 0 and overruns)
  expect @plan.apply(revision) == is_current
  if is_current { expect @model.apply(change) }
  @forget_departed()
}

fn Judge.forget_departed(edit self) {
  ids = @model.ids()
  for edit slot in @slots {
    if slot.track is some(id) and not ids.has(id) { slot.track = none }
  }
}

fn Judge.lineup(self) -> (List<Track>, List<FixedTrack>, Int?, Bool) {
  (@model.tracks, @model.fixed, @model.on_air(), @model.hold_left > 0)
}

// The first blocks that would be heard after this edit, in order, or none if it would be refused.
fn Judge.starts_after(self, change: Edit) -> List<Block>? {
  var trial = copy @model
  if not trial.apply(change) { return none }
  trial.upcoming().filter(block => block.index == 0)
}

// Checks that the plan has just what the model does, and has each block down for the right time.
fn Judge.compare(edit self) {
  (schedule, cut_off) = (@model.schedule(), @model.cut_off())
  for position, edit slot in @slots {
    if slot.block is some(block) and not schedule.has(block) and not cut_off.has(block) {
      slot.block = none
    }

    match @plan.buffers[position] {
      :empty => expect slot.block is none and not slot.is_loading
      :overdue(track, _) => expect slot.block is none and slot.is_loading and slot.track == track
      :canceled(_) => expect slot.block is none and slot.is_loading and slot.track is none
      :assigned(cue, progress) => {
        expect slot.block == cue.block and (cue.due >= cue.track_end) == cut_off.has(cue.block)
        expect cut_off.has(cue.block) or schedule[cue.due - @plan.now] == cue.block
        expect (slot.is_loading, slot.is_readable) == (progress is :loading(_), progress is :ready)
      }
    }
  }

  expect @plan.counts == @counts
  expect max(@plan.order.off_air_time() - @plan.now, 0) == schedule.size
  expect @plan.order.hold.left(@plan.now) == @model.hold_left
  for entry in @plan.order.remaining(@plan.now) {
    expect @plan.order.cut_off(entry) == cut_off.count(block => block.track == entry.track.id)
  }
}

// Takes one random step: an edit, some playing, or the start or end of a job.
fn Judge.step(edit self, edit rng: random.Rng, failures_in_8: Int = 1) {
  match rng.below(10) {
    0 | 1 => {
      change = @mix.draw(edit rng, @now)
      @make_edit(change, [0, 0, 1, 3][rng.below(4)])
    }
    2 => @play(rng.below(4))
    3..=6 => _ = @take_job()
    else => {
      loading = List.filled_by(@slots.size, i => i).filter(position => @slots[position].is_loading)
      if rng.choice(loading) is some(buffer) { @finish_job(buffer, rng.below(8) >= failures_in_8) }
    }
  }

  @compare()
}

// Does jobs until there are none left.
fn Judge.settle(edit self) {
  for buffer in 0..@slots.size {
    if @slots[buffer].is_loading { @finish_job(buffer, true) }
  }

  while @take_job() is some(job) { @finish_job(job.buffer, true) }
  @compare()
}

type Few = Int where 0 <= it <= 5
type FewLoaders = Int where 1 <= it <= 7
type FewBuffers = Int where 1 <= it <= 16

test "every decision of the plan agrees with the plain model" (
  seed: u32,
  buffers: FewBuffers,
  loaders: FewLoaders,
  blocks: Few,
  lead: Few,
  fixes_times: Bool,
  has_holds: Bool,
) {
  var rng = random.new(seed)
  mix = EditMix { longest_track: 9, fixes_times, has_holds }
  var judge = Judge.new(buffers, loaders, Openings { blocks, lead }, mix)
  for _ in 0..200 { judge.step(edit rng) }
}

test "the plan agrees with the model when most reads fail, among tracks that outlast the waits" (
  seed: u32,
  buffers: FewBuffers,
  loaders: FewLoaders,
  blocks: Few,
  lead: Few,
  fixes_times: Bool,
  has_holds: Bool,
) {
  var rng = random.new(seed)
  mix = EditMix { longest_track: 40, fixes_times, has_holds }
  var judge = Judge.new(buffers, loaders, Openings { blocks, lead }, mix)
  for _ in 0..300 { judge.step(edit rng, failures_in_8: 6) }
}

test "the plan agrees with the model with the most buffers, and openings as long as all of them" {
  var rng = random.new(1)
  var judge = Judge.new(
    plan.max_buffers,
    4,
    Openings { blocks: each(4, 200), lead: each(0, 150) },
    EditMix { longest_track: 200, fixes_times: each(false, true), has_holds: each(false, true) },
  )
  for _ in 0..6 {
    for _ in 0..20 { judge.step(edit rng) }
    judge.settle()
  }
}

test "given time, what's about to play has buffers, and so does every opening that has room" (
  seed: u32,
  buffers: FewBuffers,
  loaders: FewLoaders,
  blocks: Few,
  lead: Few,
  fixes_times: Bool,
  has_holds: Bool,
) {
  var rng = random.new(seed)
  mix = EditMix { longest_track: 12, fixes_times, has_holds }
  var judge = Judge.new(buffers, loaders, Openings { blocks, lead }, mix)
  for _ in 0..60 { judge.step(edit rng) }
  judge.settle()

  upcoming = judge.model.upcoming()
  expect judge.about_to_play().first_items(buffers).all(block => judge.has_buffer(block))

  tracks = judge.model.protected_tracks()
  protected = (upcoming + judge.model.cut_off()).filter(
    block => (tracks.has(block.track) and block.index < blocks)
      or (judge.model.held_song() == block.track and block.index < judge.model.played + blocks)
  )
  if buffers >= max(lead, loaders) + blocks + protected.size {
    expect protected.all(block => judge.has_buffer(block))
  }
}
