// Decides which block each buffer should have. A plan is a plain value, and knows nothing of
// threads or of the samples themselves.
//
// This file has the plan itself, its sheet, and what time and edits do to it. Its parts are:
// - buffer: the states of one buffer.
// - need: how soon each block is needed.
// - search: finds the block to read next, and a buffer for it.
// - jobs: a loader's two steps.
// - job_rules: what's promised of a job, and what follows from that.
// - buffer_spec and job_spec: the definitions that the claims share.

part plan/buffer, plan/need, plan/search, plan/jobs, plan/job_rules
part plan/buffer_spec, plan/job_spec, proofs/plan

import ./order {
  Block, Edit, Entry, Refusal, Revision, RunningOrder, dead_air_is_between_fixed, is_edited,
  only_the_song_is_held,
}
import ./sheet { Sheet }

// Each buffer needs a lock of its own, and the runtime may share locks within a longer list.
pub const max_buffers = 128

pub type BufferCount = Int where 1 <= it <= max_buffers

// A loader fills one buffer at a time, so there's no use for more loaders than buffers.
pub type LoaderCount = Int where 1 <= it <= max_buffers

pub data Counts {
  // Blocks that played as audio, and blocks that were replaced by silence.
  played: Size = 0,
  silent: Size = 0,

  // Blocks for which there was nothing to play, during a hold or while a fixed track was waiting.
  dead_air: Size = 0,

  // Prepared blocks that were given up for ones needed earlier.
  given_up: Size = 0,
  failed_reads: Size = 0,
}

pub type Plan {
  pub readonly order: RunningOrder,

  // The time of the next block to play.
  pub readonly now: Size,
  pub readonly buffers: List<Buffer>,
  pub readonly counts: Counts,
  loaders: LoaderCount,
  openings: Openings,
} where buffers.size <= max_buffers
  claim @order.hold.start <= @now and @openings.lead >= @loaders

  // Each buffer's block is still to come, and is down for its time in the order.
  claim every buffer in @buffers {
    if buffer is :assigned(cue, _) { not has_passed(cue, @now) and is_in_order(cue, @order) }
  }

  // A read that hasn't been canceled is of a track that's still in the order.
  claim every buffer in @buffers {
    if buffer is :overdue(track, _) { @order.is_on_air(track, @now) }
  }

  // No two buffers have the same block.
  claim has_no_repeats(@buffers)

  // Guesses never have more than their share of the loaders.
  claim guess_count(@buffers) <= guess_share(@loaders)

pub fn Plan.new(
  take order: RunningOrder,
  buffers: BufferCount,
  loaders: LoaderCount,
  openings: Openings,
) -> Plan {
  proved require order.hold.end == 0
  claim result.order == order and result.now == 0 and result.loaders == loaders
  claim result.openings == Openings { ..openings, lead: max(openings.lead, loaders) }
  claim result.buffers == List.filled(buffers, Buffer.empty) and result.counts == Counts {}

  Plan {
    order,
    now: 0,
    buffers: List.filled(buffers, Buffer.empty),
    counts: Counts {},
    loaders,
    openings: Openings { ..openings, lead: max(openings.lead, loaders) },
  }
}

// Returns all that the player needs in order to carry out this plan.
pub fn Plan.sheet(self) -> Sheet {
  // The player is sent to every ready buffer whose block will play, and never to one that a loader
  // has.
  claim result.dues.size == @buffers.size
    and result.hold_end == @order.hold.end
    and result.end == @order.end
    and result.fixed == @order.fixed
  claim every position, buffer in @buffers {
    if buffer is :assigned(cue, :ready) and not is_cut_off(cue) {
      result.dues[position] == cue.due
    } else {
      result.dues[position] is none
    }
  }

  dues = @buffers.map(buffer => if buffer is :assigned(cue, :ready) and cue.due < cue.track_end {
    some(cue.due)
  } else {
    none
  })

  Sheet { dues, hold_end: @order.hold.end, end: @order.end, fixed: @order.fixed }
}

// A sheet plays exactly the running order, for as long as the player goes on using it.
pub proof fn sheet_plays_the_order(plan: Plan, time: Size) {
  require time >= plan.now

  // A block that's due is played from a buffer that has it ready, or else is silence.
  claim every entry in plan.order.entries() {
    if plan.order.plays_at(entry, time) {
      block = Block { track: entry.track.id, index: plan.order.blocks_before(entry, time) }
      match plan.sheet().source_at(time) {
        :buffer(position) => has_ready(plan.buffers[position], block)
        :silence => every buffer in plan.buffers { not has_ready(buffer, block) }
        :dead_air | :off_air => false
      }
    }
  }

  // If no block is due, it's dead air while a track is left, and otherwise off the air.
  claim (plan.sheet().source_at(time) == :dead_air) == plan.order.is_dead_air(time)
  claim (plan.sheet().source_at(time) == :off_air)
    == every entry in plan.order.entries() { entry.end <= time }

  dead_air_is_between_fixed(plan.order, time)
}

// The blocks that are ready, whether or not they're cut off.
pub fn Plan.ready_blocks(self) -> Set<Block> {
  Set.of(@buffers.filter_map(buffer => if buffer is :assigned(cue, :ready) {
    some(cue.block)
  } else {
    none
  }))
}

// Accounts for the blocks that the player has passed, and frees their buffers.
pub fn Plan.advance_to(edit self, time: Size) {
  require time >= @now

  // Only blocks whose time has passed, or whose track has finished, lose their buffers. A loader
  // never loses its own.
  claim @now == time and @buffers.size == old @buffers.size
  claim @order == old @order and @openings == old @openings and @loaders == old @loaders
  claim every position, before in old @buffers {
    after = @buffers[position]
    keeps_its_read(before, after, @order, time) and match before {
      :assigned(cue, _) if has_passed(cue, time) => after is not :assigned(_, _)
      :overdue(_, _) => after is not :assigned(_, _)
      else => after == before
    }
  }

  // Each block that has passed is counted once: as played if it was ready, as dead air if none was
  // due, and otherwise as silent. A cut-off block isn't counted at all.
  claim @counts.given_up == old @counts.given_up
  claim @counts.played
    == old @counts.played + (old @buffers).count(buffer => is_ready_before(buffer, time))
  claim @counts.dead_air == old @counts.dead_air + @order.dead_air_count(old @now, time)
  claim total_of(@counts)
    == total_of(old @counts)
      + min(time, @order.off_air_time())
      - min(old @now, @order.off_air_time())

  on_air = @order.on_air(time)
  var played = 0
  for edit buffer in @buffers {
    if buffer is :assigned(cue, progress) and cue.last_chance() < time {
      played += Int(progress is :ready and cue.place() < time)
      buffer = released(cue.block.track, progress, on_air)
    } else if buffer is :overdue(track, read) and on_air != track {
      buffer = :canceled(read)
    }
  }

  passed = max(min(time, @order.off_air_time()) - @now, 0)
  dead_air = @order.dead_air(@now, time)
  @counts.played += played
  @counts.dead_air += dead_air
  @counts.silent += passed - played - dead_air
  @now = time
}

// Works out an edit of the running order, for `apply` to make.
pub fn Plan.revise(self, change: Edit) -> Revision fails Refusal {
  claim succeeds == @order.lineup_at(@now).allows(change, @now)
  claim if succeeds {
    result.before == @order and result.now == @now and result.change == change
  }

  Revision.new(@order, @now, change)
}

// Edits the running order. Every block keeps its buffer, unless its track has left the order or
// been cut at once. Returns false if the revision is out of date, or another edit has been made.
pub fn Plan.apply(edit self, revision: Revision) -> Bool {
  claim result == (revision.before.edition == old @order.edition and revision.is_good_at(@now))
  claim if not result { identical(self, old self) }
  claim identical(self, Plan { ..old self, order: @order, buffers: @buffers })

  // However late it's applied, the edit is of the tracks as they stand. It takes up none of the
  // show's time, and a song that plays on neither repeats a block nor skips one.
  claim if result {
    revision.before.lineup_at(@now).allows(revision.change, @now)
      and is_edited(revision.before, @now, revision.change, @order)
  }

  claim @buffers.size == old @buffers.size
  claim if result {
    every position, before in old @buffers {
      follows_its_track(before, @buffers[position], @order, @now)
        and keeps_its_read(before, @buffers[position], @order, @now)
    }
  }

  if revision.before.edition != @order.edition { return false }
  current = revision.brought_up_to(@now) else return false
  for edit buffer in @buffers { buffer = buffer.revised(current) }

  @order = current.after
  true
}
