// Decides which block each buffer should have. A plan is a plain value, and knows nothing of
// threads or of the samples themselves.

part proofs/plan

import ./order {
  Block, Edit, Entry, Refusal, Revision, RunningOrder, dead_air_is_between_fixed, is_edited,
  only_the_song_is_held,
}
import ./sheet { Sheet }

// Each buffer needs a lock of its own, and the runtime may share locks within a longer list.
pub const max_buffers = 128

pub type BufferCount = Int where 1 <= it <= max_buffers

// A loader fills one buffer at a time, so there's no use for more loaders than buffers.
pub type LoaderCount = Int where 1 <= it <= max_buffers

// A block, with the time at which the running order plays it, or would if its track weren't cut.
pub data Cue { block: Block, due: Size, track_start: Size, track_end: Size, is_on_standby: Bool }

// Later than any time of a show.
const no_time = Int.max_value()

// Its place in the order. A block that's cut off has none.
fn Cue.place(self) -> Int {
  if @due < @track_end { @due } else { no_time }
}

// The last time at which it's worth a buffer. Until its track has finished, a cut may be undone.
fn Cue.last_chance(self) -> Int { min(@due, @track_end - 1) }

// Protects the tracks that might be started early, which are the next one and those on standby. The
// first `blocks` blocks of each count as needed as if it were to start `lead` blocks from now. So
// the `lead` blocks that are about to play always come before any of them. A lead that's less than
// the number of loaders counts as that number. Storage that keeps up may take that many blocks over
// a read, and the openings would otherwise keep the buffers until it was too late to begin one.
//
// A held song might go on at any moment, so all that it has left is protected in the same way.
pub data Openings { blocks: Size = 8, lead: Size = 8 }

// How many blocks of the show pass before a failed read is tried again. Each further failure
// doubles the wait, so that one bad file can't tie up the loaders.
const first_wait = 8
const longest_wait = 1024

// What's decided about a read as it begins.
pub data Read {
  // Whether it began ahead of its block's place in the order, because that block was protected. No
  // edit changes this, since even a canceled read keeps its loader until it returns.
  is_guess: Bool,
  wait_if_failed: Size,

  // Whether it began when its block was about to play. If not, that block gets a last try then.
  began_close: Bool,
}

// A read that failed, and the time at which it did.
pub data Failure { read: Read, ended: Size }

pub type Progress = loading(Read) | ready | unreadable(Failure)

pub type Buffer =
  | empty
  | assigned(Cue, Progress)

  // A loader is still filling it with a block whose time has passed. That's a block of the track
  // with this id, which is still on the air.
  | overdue(Int, Read)

  // A loader is still filling it with a block of a track that has left the order.
  | canceled(Read)

// The read that's filling this buffer, if a loader has it.
fn Buffer.current_read(self) -> Read? {
  match self {
    :assigned(_, :loading(read)) | :overdue(_, read) | :canceled(read) => read
    else => none
  }
}

// Tells a loader to read this block into this buffer.
pub data Job { block: Block, buffer: Size }

pub data Counts {
  // Blocks that played as audio, and blocks that were replaced by silence.
  played: Size = 0,
  silent: Size = 0,

  // Blocks for which there was nothing to play, during a hold or while a fixed track was waiting.
  dead_air: Size = 0,

  // Prepared blocks that were given up for ones needed earlier.
  given_up: Size = 0,
  failed_reads: Size = 0,
}

pub type Plan {
  pub readonly order: RunningOrder,

  // The time of the next block to play.
  pub readonly now: Size,
  pub readonly buffers: List<Buffer>,
  pub readonly counts: Counts,
  loaders: LoaderCount,
  openings: Openings,
} where buffers.size <= max_buffers
  claim @order.hold.start <= @now and @openings.lead >= @loaders

  // Each buffer's block is still to come, and is down for its time in the order.
  claim every buffer in @buffers {
    if buffer is :assigned(cue, _) { not has_passed(cue, @now) and is_in_order(cue, @order) }
  }

  // A read that hasn't been canceled is of a track that's still in the order.
  claim every buffer in @buffers {
    if buffer is :overdue(track, _) { @order.is_on_air(track, @now) }
  }

  // No two buffers have the same block.
  claim has_no_repeats(@buffers)

  // Guesses never have more than their share of the loaders.
  claim guess_count(@buffers) <= guess_share(@loaders)

pub fn Plan.new(
  take order: RunningOrder,
  buffers: BufferCount,
  loaders: LoaderCount,
  openings: Openings,
) -> Plan {
  proved require order.hold.end == 0
  claim result.order == order and result.now == 0 and result.loaders == loaders
  claim result.openings == Openings { ..openings, lead: max(openings.lead, loaders) }
  claim result.buffers == List.filled(buffers, Buffer.empty) and result.counts == Counts {}

  Plan {
    order,
    now: 0,
    buffers: List.filled(buffers, Buffer.empty),
    counts: Counts {},
    loaders,
    openings: Openings { ..openings, lead: max(openings.lead, loaders) },
  }
}

// Returns all that the player needs in order to carry out this plan.
pub fn Plan.sheet(self) -> Sheet {
  // The player is sent to every ready buffer whose block will play, and never to one that a loader
  // has.
  claim result.dues.size == @buffers.size
    and result.hold_end == @order.hold.end
    and result.end == @order.end
    and result.fixed == @order.fixed
  claim every position, buffer in @buffers {
    if buffer is :assigned(cue, :ready) and not is_cut_off(cue) {
      result.dues[position] == cue.due
    } else {
      result.dues[position] is none
    }
  }

  dues = @buffers.map(buffer => if buffer is :assigned(cue, :ready) and cue.due < cue.track_end {
    some(cue.due)
  } else {
    none
  })

  Sheet { dues, hold_end: @order.hold.end, end: @order.end, fixed: @order.fixed }
}

// A sheet plays exactly the running order, for as long as the player goes on using it.
pub proof fn sheet_plays_the_order(plan: Plan, time: Size) {
  require time >= plan.now

  // A block that's due is played from a buffer that has it ready, or else is silence.
  claim every entry in plan.order.entries() {
    if plan.order.plays_at(entry, time) {
      block = Block { track: entry.track.id, index: plan.order.blocks_before(entry, time) }
      match plan.sheet().source_at(time) {
        :buffer(position) => has_ready(plan.buffers[position], block)
        :silence => every buffer in plan.buffers { not has_ready(buffer, block) }
        :dead_air | :off_air => false
      }
    }
  }

  // If no block is due, it's dead air while a track is left, and otherwise off the air.
  claim (plan.sheet().source_at(time) == :dead_air) == plan.order.is_dead_air(time)
  claim (plan.sheet().source_at(time) == :off_air)
    == every entry in plan.order.entries() { entry.end <= time }

  dead_air_is_between_fixed(plan.order, time)
}

// During a hold, the song on the air is needed as if it were to go on `lead` blocks from now, or at
// its place in the order if that's sooner. No other track on the air is needed ahead of its place.
pub proof fn held_song_is_protected(plan: Plan, entry: Entry, cue: Cue) {
  require plan.order.entries().has(entry) and is_of_entry(cue, entry, plan.order)
  require entry.start < plan.now and not has_passed(cue, plan.now)

  spec blocks_ahead = cue.block.index - plan.order.blocks_before(entry, plan.now)

  claim blocks_ahead >= 0
  claim time_needed(plan, cue)
    == if plan.now < plan.order.hold.end and plan.order.ordinary_entries().has(entry) {
      min(place_of(cue), plan.now + plan.openings.lead + blocks_ahead)
    } else {
      place_of(cue)
    }

  proof only_the_song_is_held(plan.order)
}

// No block is left to wait through its own time on the strength of a read that began far off. Once
// it's about to play, it's missing, and is wanted at its place whatever the guesses are doing.
pub proof fn old_failures_cost_nothing(plan: Plan) {
  claim every buffer in plan.buffers {
    if buffer is :assigned(cue, :unreadable(failure))
        and not failure.read.began_close
        and place_of(cue) < plan.now + plan.openings.lead {
      is_missing(plan, cue) and has_room(plan, cue) and time_wanted(plan, cue) == cue.due
    }
  }
}

// The blocks that are ready, whether or not they're cut off.
pub fn Plan.ready_blocks(self) -> Set<Block> {
  Set.of(@buffers.filter_map(buffer => if buffer is :assigned(cue, :ready) {
    some(cue.block)
  } else {
    none
  }))
}

// Accounts for the blocks that the player has passed, and frees their buffers.
pub fn Plan.advance_to(edit self, time: Size) {
  require time >= @now

  // Only blocks whose time has passed, or whose track has finished, lose their buffers. A loader
  // never loses its own.
  claim @now == time and @buffers.size == old @buffers.size
  claim @order == old @order and @openings == old @openings and @loaders == old @loaders
  claim every position, before in old @buffers {
    after = @buffers[position]
    keeps_its_read(before, after, @order, time) and match before {
      :assigned(cue, _) if has_passed(cue, time) => after is not :assigned(_, _)
      :overdue(_, _) => after is not :assigned(_, _)
      else => after == before
    }
  }

  // Each block that has passed is counted once: as played if it was ready, as dead air if none was
  // due, and otherwise as silent. A cut-off block isn't counted at all.
  claim @counts.given_up == old @counts.given_up
  claim @counts.played
    == old @counts.played + (old @buffers).count(buffer => is_ready_before(buffer, time))
  claim @counts.dead_air == old @counts.dead_air + @order.dead_air_count(old @now, time)
  claim total_of(@counts)
    == total_of(old @counts)
      + min(time, @order.off_air_time())
      - min(old @now, @order.off_air_time())

  on_air = @order.on_air(time)
  var played = 0
  for edit buffer in @buffers {
    if buffer is :assigned(cue, progress) and cue.last_chance() < time {
      played += Int(progress is :ready and cue.place() < time)
      buffer = released(cue.block.track, progress, on_air)
    } else if buffer is :overdue(track, read) and on_air != track {
      buffer = :canceled(read)
    }
  }

  passed = max(min(time, @order.off_air_time()) - @now, 0)
  dead_air = @order.dead_air(@now, time)
  @counts.played += played
  @counts.dead_air += dead_air
  @counts.silent += passed - played - dead_air
  @now = time
}

// What a buffer becomes once its block of this track is no longer wanted.
fn released(track: Int, progress: Progress, on_air: Int?) -> Buffer {
  :loading(read) = progress else return :empty
  if on_air == track { :overdue(track, read) } else { :canceled(read) }
}

// Works out an edit of the running order, for `apply` to make.
pub fn Plan.revise(self, change: Edit) -> Revision fails Refusal {
  claim succeeds == @order.lineup_at(@now).allows(change, @now)
  claim if succeeds {
    result.before == @order and result.now == @now and result.change == change
  }

  Revision.new(@order, @now, change)
}

// Edits the running order. Every block keeps its buffer, unless its track has left the order or
// been cut at once. Returns false if the revision is out of date, or another edit has been made.
pub fn Plan.apply(edit self, revision: Revision) -> Bool {
  claim result == (revision.before.edition == old @order.edition and revision.is_good_at(@now))
  claim if not result { identical(self, old self) }
  claim identical(self, Plan { ..old self, order: @order, buffers: @buffers })

  // However late it's applied, the edit is of the tracks as they stand. It takes up none of the
  // show's time, and a song that plays on neither repeats a block nor skips one.
  claim if result {
    revision.before.lineup_at(@now).allows(revision.change, @now)
      and is_edited(revision.before, @now, revision.change, @order)
  }

  claim @buffers.size == old @buffers.size
  claim if result {
    every position, before in old @buffers {
      follows_its_track(before, @buffers[position], @order, @now)
        and keeps_its_read(before, @buffers[position], @order, @now)
    }
  }

  if revision.before.edition != @order.edition { return false }
  current = revision.brought_up_to(@now) else return false
  for edit buffer in @buffers { buffer = buffer.revised(current) }

  @order = current.after
  true
}

// What a buffer becomes once this edit has been made.
fn Buffer.revised(self, revision: Revision) -> Buffer {
  spec order = revision.after

  claim follows_its_track(self, result, order, revision.now)
  claim keeps_its_read(self, result, order, revision.now)
  claim match result {
    :assigned(cue, _) => not has_passed(cue, revision.now) and is_in_order(cue, order)
    :overdue(track, _) => order.is_on_air(track, revision.now)
    else => true
  }

  match self {
    :assigned(cue, progress) => match revision.new_entry_for(cue.block, cue.last_chance()) {
      some(entry) if entry.end > revision.now =>
        :assigned(cue_for(revision.after, entry, cue.block.index), progress)
      else => released(cue.block.track, progress, on_air: none)
    }
    :overdue(track, read) if not revision.leaves_on_air(track) => :canceled(read)
    else => self
  }
}

fn cue_for(order: RunningOrder, entry: Entry, index: Size) -> Cue {
  Cue {
    block: Block { track: entry.track.id, index },
    due: order.due(entry, index),
    track_start: entry.start,
    track_end: entry.end,
    is_on_standby: entry.track.is_on_standby,
  }
}

// What it takes to work out any block's need at one moment, without a search of the order.
data Outlook {
  now: Size,
  next_start: Size?,
  held_song: Entry?,
  hold_end: Size,
  openings: Openings,
  may_guess: Bool,
}

fn Plan.outlook(self) -> Outlook {
  claim is_outlook_of(self, result)

  guesses = @buffers.count(buffer => buffer.current_read() is some(read) and read.is_guess)
  Outlook {
    now: @now,
    next_start: @order.next_after(@now)?.start,
    held_song: @order.held_song(@now),
    hold_end: @order.hold.end,
    openings: @openings,
    may_guess: guesses < max(@loaders / 2, 1),
  }
}

// The time at which this block is needed.
fn Outlook.need(self, cue: Cue) -> Int {
  start = cue.track_start
  might_start_early = (cue.is_on_standby and start >= @now) or @next_start == start
  if @held_song?.start == start {
    min(cue.place(), @now + @openings.lead + cue.due - @hold_end)
  } else if might_start_early and cue.block.index < @openings.blocks {
    min(cue.place(), @now + @openings.lead + cue.block.index)
  } else {
    cue.place()
  }
}

// The time at which a missing block counts as needed. While guesses have their share of the
// loaders, that's at its place in the order. It isn't read if this is `no_time`.
fn Outlook.want(self, cue: Cue) -> Int {
  if @may_guess { @need(cue) } else { cue.place() }
}

fn Outlook.is_about_to_play(self, cue: Cue) -> Bool { cue.place() < @now + @openings.lead }

// Whether a failed block may be read again.
fn Outlook.is_wait_over(self, cue: Cue, failure: Failure) -> Bool {
  @now >= failure.ended + failure.read.wait_if_failed
    or (@is_about_to_play(cue) and not failure.read.began_close)
}

// Orders blocks by need. Of two that are needed together, the one that's due to play first wins.
// Two that are cut off go by their tracks' order, and then by index.
fn Outlook.is_sooner(self, a: Cue, b: Cue) -> Bool { rank(@need(a), a) < rank(@need(b), b) }

// The same, for blocks that are missing.
fn Outlook.is_wanted_sooner(self, a: Cue, b: Cue) -> Bool { rank(@want(a), a) < rank(@want(b), b) }

fn rank(need: Int, cue: Cue) -> (Int, Int, Int, Int) {
  (need, cue.place(), cue.track_start, cue.block.index)
}

// Gives a free loader the missing block that's needed soonest. Returns none if nothing is missing,
// or if no buffer can be spared for it.
pub fn Plan.take_job(edit self) -> Job? {
  claim if result is none { identical(self, old self) }
  claim keeps_the_show(old self, self)
  claim @buffers.size == old @buffers.size
  claim every position, before in old @buffers {
    after = @buffers[position]
    if result is some(job) and job.buffer == position {
      not is_lent(before) and after is :assigned(cue, :loading(_)) and cue.block == job.block
    } else {
      after == before
    }
  }

  // The block was missing, and no missing block is needed sooner.
  claim if result is some(job) and @buffers[job.buffer] is :assigned(gained, _) {
    is_soonest_missing(old self, gained)
  }

  // A failed block is read into the buffer that it kept, and never before its wait is over.
  claim every position, before in old @buffers {
    if result is some(job)
        and before is :assigned(cue, :unreadable(failure))
        and cue.block == job.block {
      position == job.buffer and wait_has_ended(old self, cue, failure)
    }
  }

  // The wait is 8 blocks, and doubles up to 1,024 for as long as the block keeps its buffer.
  claim if result is some(job) and @buffers[job.buffer] is :assigned(_, :loading(read)) {
    if (old @buffers)[job.buffer] is :assigned(cue, :unreadable(failure))
        and cue.block == job.block {
      read.wait_if_failed == min(2 * failure.read.wait_if_failed, 1024)
    } else {
      read.wait_if_failed == 8
    }
  }

  // It's close just if the block is due in fewer than `lead` blocks.
  claim if result is some(job) and @buffers[job.buffer] is :assigned(gained, :loading(read)) {
    read.began_close == (place_of(gained) - @now < @openings.lead)
  }

  // The read is a guess just if the block counted as needed before its place in the order.
  claim if result is some(job) and @buffers[job.buffer] is :assigned(gained, :loading(read)) {
    read.is_guess == (time_wanted(old self, gained) < place_of(gained))
  }

  // A cut-off block is read only if it's protected, and only as a guess.
  claim if result is some(job) and @buffers[job.buffer] is :assigned(gained, :loading(read)) {
    not is_cut_off(gained) or (is_protected(old self, gained) and read.is_guess)
  }

  // A loader is turned away only if no buffer can be spared for any missing block.
  claim if result is none {
    every cue: Cue {
      if is_missing(self, cue) {
        every buffer in @buffers { not can_spare(self, buffer, time_wanted(self, cue)) }
      }
    }
  }

  // A failed block that has waited needs no spare buffer, so it's left only if reading it ahead of
  // its place in the order would be a guess too many.
  claim if result is none {
    every cue: Cue {
      if has_waited(self, cue) {
        not can_guess(self) and any other: Cue {
          is_unbuffered(self, other) and time_needed(self, cue) <= place_of(other) < cue.due
        }
      }
    }
  }

  // Any other block gets an empty buffer if there is one, or else the one that's needed last.
  claim if result is some(job)
      and (old @buffers)[job.buffer] is :assigned(lost, _)
      and lost.block != job.block {
    is_needed_last(old self, old @buffers, lost)
  }

  // A block is given up only for one that's needed earlier. It keeps its protection even when the
  // missing blocks have none.
  claim if result is some(job)
      and (old @buffers)[job.buffer] is :assigned(lost, _)
      and lost.block != job.block
      and @buffers[job.buffer] is :assigned(gained, _) {
    time_needed(old self, gained) <= time_wanted(old self, gained) < time_needed(old self, lost)
  }

  // No guess about an early start costs the listeners a block that's about to play.
  claim if result is some(job)
      and (old @buffers)[job.buffer] is :assigned(lost, _)
      and lost.block != job.block
      and @buffers[job.buffer] is :assigned(gained, _) {
    place_of(lost) > old @now + old @openings.lead or place_of(gained) < lost.due
  }

  // Nor does a guess go ahead of such a block. Only one that's just past the lead can be passed, by
  // a retry, and only if there's no buffer for it.
  claim if result is some(job) and @buffers[job.buffer] is :assigned(gained, _) {
    every cue: Cue {
      if is_missing(old self, cue) and place_of(cue) <= @now + @openings.lead {
        place_of(gained) <= cue.due
          or (cue.due == @now + @openings.lead
            and has_waited(old self, gained)
            and not has_room(old self, cue))
      }
    }
  }

  // Nor do guesses keep the buffers from the very next block, or from any other within the lead.
  claim if result is none {
    every cue: Cue {
      if is_missing(self, cue)
          and (place_of(cue) == @now or place_of(cue) < @now + @openings.lead) {
        every buffer in @buffers {
          is_lent(buffer) or (buffer is :assigned(other, _) and place_of(other) < cue.due)
        }
      }
    }
  }

  outlook = @outlook()
  (wanted, buffer) = try @next_read(outlook)
  if @buffers[buffer] is :assigned(_, :ready) { @counts.given_up += 1 }
  read = Read {
    is_guess: outlook.want(wanted) < wanted.place(),
    wait_if_failed: match @buffers[buffer] {
      :assigned(cue, :unreadable(failure)) if cue == wanted =>
        min(2 * failure.read.wait_if_failed, longest_wait)
      else => first_wait
    },
    began_close: outlook.is_about_to_play(wanted),
  }

  @buffers[buffer] = :assigned(wanted, :loading(read))
  Job { block: wanted.block, buffer }
}

// Records the end of a job. A block that couldn't be read keeps its buffer while it waits for
// another try, and is silence if it comes due first. A read that was canceled hasn't failed.
pub fn Plan.finish_job(edit self, buffer: Size, was_read: Bool) {
  claim keeps_the_show(old self, self)
  claim @buffers.size == old @buffers.size
  claim every position, before in old @buffers {
    if position != buffer {
      @buffers[position] == before
    } else if before is :assigned(cue, :loading(read)) {
      @buffers[position] is :assigned(kept, progress) and kept == cue and match progress {
        :ready => was_read
        :unreadable(failure) => not was_read and failure.read == read and failure.ended == @now
        :loading(_) => false
      }
    } else {
      before is :overdue(_, _) | :canceled(_) and @buffers[position] == :empty
    }
  }

  claim @counts.failed_reads
    == old @counts.failed_reads + Int(not was_read and (old @buffers)[buffer] is not :canceled(_))

  if not was_read and not @is_canceled(buffer) { @counts.failed_reads += 1 }
  @buffers[buffer] = match @buffers[buffer] {
    :assigned(cue, :loading(_)) if was_read => :assigned(cue, :ready)
    :assigned(cue, :loading(read)) => :assigned(cue, :unreadable(Failure { read, ended: @now }))
    :overdue(_, _) | :canceled(_) => :empty
    else => panic("no loader has this buffer")
  }
}

// Whether the loader that has this buffer should stop reading.
pub fn Plan.is_canceled(self, buffer: Size) -> Bool { @buffers[buffer] is :canceled(_) }

// Whether the loaders have done all that they can for now.
pub fn Plan.is_settled(self) -> Bool {
  if @buffers.any(buffer => buffer.current_read() is not none) { return false }
  @next_read(@outlook()) is none
}

// Returns the missing block that's needed soonest and the buffer to read it into, if there is one.
fn Plan.next_read(self, outlook: Outlook) -> (Cue, Size)? {
  proved require is_outlook_of(self, outlook)

  retry = @soonest_retry(outlook)
  wanted = @soonest_unbuffered(outlook) else return retry
  if retry is some((failed, _)) and outlook.is_wanted_sooner(failed, wanted) { return retry }
  if @buffer_for(wanted, outlook) is some(buffer) { return (wanted, buffer) }

  // A block that has no buffer mustn't delay one that's needed just as soon, and has its own.
  if retry is some((failed, _)) and outlook.want(failed) == outlook.want(wanted) {
    retry
  } else {
    none
  }
}

// Of the failed blocks that may be read again, returns the one that's needed soonest, and its
// buffer.
fn Plan.soonest_retry(self, outlook: Outlook) -> (Cue, Size)? {
  proved require is_outlook_of(self, outlook)
  claim is_soonest_retry(self, @buffers, result)

  var soonest: (Cue, Size)? = none
  for position, buffer in @buffers {
    invariant is_soonest_retry(self, @buffers[..position], soonest)

    :assigned(cue, :unreadable(failure)) = buffer else continue
    if not outlook.is_wait_over(cue, failure) or outlook.want(cue) == no_time { continue }
    if soonest is some((other, _)) and not outlook.is_wanted_sooner(cue, other) { continue }
    soonest = (cue, position)
  }

  soonest
}

// Of the blocks that have no buffer, returns the one that's needed soonest. Within the running
// order, within each opening and within a held song, need only grows. So the answer is the first
// such block of one of those.
fn Plan.soonest_unbuffered(self, outlook: Outlook) -> Cue? {
  proved require is_outlook_of(self, outlook)
  claim match result {
    some(cue) => is_soonest_unbuffered(self, cue)
    none => every cue: Cue { not is_unbuffered(self, cue) }
  }

  if not outlook.may_guess { return @first_unbuffered() }
  var soonest = @soonest_with_openings(outlook)
  if outlook.held_song is some(song) { @consider_track(song, outlook, edit soonest) }
  soonest
}

// The same, except that a block of the held song may be needed sooner still.
fn Plan.soonest_with_openings(self, outlook: Outlook) -> Cue? {
  proved require is_outlook_of(self, outlook) and outlook.may_guess
  claim if result is some(cue) { is_unbuffered(self, cue) }
  claim every cue: Cue {
    if is_unbuffered(self, cue) and improves_on(self, cue, result) { is_of_held_song(self, cue) }
  }

  var soonest = @first_unbuffered()

  // With no openings, nothing would end the loop below early.
  if @openings.blocks == 0 { return soonest }
  var after = @now - 1
  while @order.standby_after(after) is some(standby) {
    invariant after >= @now - 1
    invariant if soonest is some(cue) {
      is_unbuffered(self, cue) and not (is_cut_off(cue) and is_of_held_song(self, cue))
    }

    invariant every cue: Cue {
      if is_unbuffered(self, cue) and improves_on(self, cue, soonest) {
        is_protected(self, cue)
          and (is_next(self, cue.block.track)
            or is_of_held_song(self, cue)
            or (cue.track_start > after
              and if soonest is some(best) {
                is_cut_off(best) or best.due < place_of(cue)
              } else {
                true
              }))
      }
    }

    // No later opening can be needed sooner. This ends the loop after at most one pass per buffer.
    if soonest is some(cue) and outlook.need(cue) <= @now + @openings.lead { break }
    @consider_track(standby, outlook, edit soonest)
    after = standby.start
  }

  prove every cue: Cue {
    if is_unbuffered(self, cue) and improves_on(self, cue, soonest) {
      is_next(self, cue.block.track) or is_of_held_song(self, cue)
    }
  }

  if @order.next_after(@now) is some(next) { @consider_track(next, outlook, edit soonest) }
  soonest
}

// Of the blocks that have no buffer, returns the first that will play.
fn Plan.first_unbuffered(self) -> Cue? {
  claim if result is some(first) { is_unbuffered(self, first) and not is_cut_off(first) }
  claim every cue: Cue {
    if is_unbuffered(self, cue) and not is_cut_off(cue) {
      result is some(first) and first.due <= cue.due
    }
  }

  proof unbuffered_is_uncovered(self)
  var gap = @first_gap(@now, none)
  while @order.first_unfinished(gap) is some(entry) {
    // Every block that plays before the gap has a buffer.
    invariant gap >= @now and not is_covered(@buffers, gap, none)
    invariant every cue: Cue {
      if is_unbuffered(self, cue) and not is_cut_off(cue) { cue.due >= gap }
    }

    // A held song goes on when the hold ends, unless it's cut first.
    begins = if @order.held_for(entry) > 0 { min(@order.hold.end, entry.end) } else { entry.start }
    if begins <= gap { return cue_for(@order, entry, @order.played_by(entry, gap)) }

    // That's dead air. The loop only goes past the hold, or a track that has a buffer, which bounds
    // its passes.
    gap = @first_gap(begins, none)
  }

  none
}

// Considers the first block with no buffer, of a track that hasn't begun or of the held song.
fn Plan.consider_track(self, entry: Entry, outlook: Outlook, edit soonest: Cue?) {
  proved require @order.entries().has(entry) and (entry.start >= @now or outlook.held_song == entry)
  proved require is_outlook_of(self, outlook) and outlook.may_guess
  proved require if soonest is some(cue) { is_unbuffered(self, cue) }
  claim soonest == old soonest
    or (soonest is some(cue)
      and is_of_entry(cue, entry, @order)
      and is_unbuffered(self, cue)
      and improves_on(self, cue, old soonest))
  claim every cue: Cue {
    if is_unbuffered(self, cue) and is_of_entry(cue, entry, @order) {
      not improves_on(self, cue, soonest)
    }
  }

  proof unbuffered_is_uncovered(self)
  played = @order.played_by(entry, @now)
  next_due = @order.due(entry, played)
  missing = cue_for(@order, entry, played + @first_gap(next_due, entry.track.id) - next_due)
  if missing.block.index >= entry.track.blocks or outlook.want(missing) == no_time { return }
  if soonest is some(other) and not outlook.is_wanted_sooner(missing, other) { return }
  soonest = missing
}

// Returns the first time, from `start` on, for which no buffer has a block. That's a block of
// `track` if one is given, even if it's cut off, and otherwise a block that will play. There are
// too few buffers to cover more than `max_buffers` times in a row, so the cost doesn't depend on
// the order.
fn Plan.first_gap(self, start: Size, track: Int?) -> Size {
  claim result >= start and not is_covered(@buffers, result, track)
  claim every time in start..result { is_covered(@buffers, time, track) }

  var is_taken = [false; max_buffers]
  for at, buffer in @buffers {
    invariant every offset in 0..max_buffers {
      is_taken[offset] == is_covered(@buffers[..at], start + offset, track)
    }

    :assigned(cue, _) = buffer else continue
    counts = if track is some(id) { cue.block.track == id } else { cue.due < cue.track_end }
    if counts and start <= cue.due < start + max_buffers { is_taken[cue.due - start] = true }
  }

  proof covers_at_most_its_size(@buffers, start, track)
  start + (is_taken.find(false) else max_buffers)
}

// Returns an empty buffer, or else the one whose block is needed last, if that's after `wanted`.
fn Plan.buffer_for(self, wanted: Cue, outlook: Outlook) -> Size? {
  proved require is_outlook_of(self, outlook) and is_in_order(wanted, @order)
  claim match result {
    some(position) =>
      position < @buffers.size and can_spare(self, @buffers[position], time_wanted(self, wanted))
    none => every buffer in @buffers { not can_spare(self, buffer, time_wanted(self, wanted)) }
  }

  claim if result is some(position) and @buffers[position] is :assigned(lost, _) {
    is_needed_last(self, @buffers, lost)
  }

  var chosen: Size? = none, latest = wanted
  for position, buffer in @buffers {
    invariant is_in_order(latest, @order)
    invariant is_needed_last(self, @buffers[..position], latest)

    invariant match chosen {
      some(at) => at < position
        and @buffers[at] is :assigned(cue, _)
        and cue == latest
        and not is_lent(@buffers[at])
      none => latest == wanted
    }

    match buffer {
      :empty => return position
      :assigned(_, :loading(_)) | :overdue(_, _) | :canceled(_) => {}
      :assigned(cue, _) => if outlook.is_sooner(latest, cue) { (chosen, latest) = (position, cue) }
    }
  }

  if outlook.need(latest) > outlook.want(wanted) { chosen } else { none }
}

// The claims above use these definitions, which are kept apart from the code that they check.

// Whether this is a block of one of these tracks, with the time at which it plays.
spec fn is_in_order(cue: Cue, order: RunningOrder) -> Bool {
  any entry in order.entries() { is_of_entry(cue, entry, order) }
}

spec fn is_of_entry(cue: Cue, entry: Entry, order: RunningOrder) -> Bool {
  cue.block.track == entry.track.id
    and cue.block.index < entry.track.blocks
    and cue.due == order.time_of(entry, cue.block.index)
    and cue.track_start == entry.start
    and cue.track_end == entry.end
    and cue.is_on_standby == entry.track.is_on_standby
}

spec fn is_cut_off(cue: Cue) -> Bool { cue.due >= cue.track_end }

// The time of a block's place in the order. One that's cut off has none.
spec fn place_of(cue: Cue) -> Int {
  if is_cut_off(cue) { no_time } else { cue.due }
}

// Whether this block's time has passed, or its track has finished.
spec fn has_passed(cue: Cue, time: Int) -> Bool { cue.due < time or cue.track_end <= time }

spec fn has_block(buffer: Buffer, block: Block) -> Bool {
  buffer is :assigned(cue, _) and cue.block == block
}

spec fn has_ready(buffer: Buffer, block: Block) -> Bool {
  buffer is :assigned(cue, :ready) and cue.block == block
}

// Whether some buffer has this track's block for this time, or with no track, the one that plays
// then.
spec fn is_covered(buffers: [Buffer], time: Int, track: Int?) -> Bool {
  any buffer in buffers {
    buffer is :assigned(cue, _)
      and cue.due == time
      and if track is some(id) { cue.block.track == id } else { not is_cut_off(cue) }
  }
}

// Whether this block is wanted, and no buffer has it or is being filled with it.
spec fn is_unbuffered(plan: Plan, cue: Cue) -> Bool {
  not has_passed(cue, plan.now)
    and time_wanted(plan, cue) < no_time
    and is_in_order(cue, plan.order)
    and not has_buffer(plan, cue)
}

spec fn has_buffer(plan: Plan, cue: Cue) -> Bool {
  any buffer in plan.buffers { has_block(buffer, cue.block) }
}

spec fn wait_has_ended(plan: Plan, cue: Cue, failure: Failure) -> Bool {
  plan.now - failure.ended >= failure.read.wait_if_failed
    or (not failure.read.began_close and place_of(cue) - plan.now < plan.openings.lead)
}

// Whether this buffer has a block that's wanted, whose read failed, and whose wait is over.
spec fn has_retry(plan: Plan, buffer: Buffer, cue: Cue) -> Bool {
  buffer is :assigned(other, :unreadable(failure))
    and other == cue
    and wait_has_ended(plan, cue, failure)
    and time_wanted(plan, cue) < no_time
}

spec fn has_waited(plan: Plan, cue: Cue) -> Bool {
  any buffer in plan.buffers { has_retry(plan, buffer, cue) }
}

spec fn is_missing(plan: Plan, cue: Cue) -> Bool {
  is_unbuffered(plan, cue) or has_waited(plan, cue)
}

spec fn has_no_repeats(buffers: [Buffer]) -> Bool {
  every j in 0..buffers.size {
    every i in 0..j {
      not (buffers[i] is :assigned(cue, _) and has_block(buffers[j], cue.block))
    }
  }
}

// A loader's step doesn't change what plays when, or the record of what has played.
spec fn keeps_the_show(before: Plan, after: Plan) -> Bool {
  after.order == before.order
    and after.now == before.now
    and after.loaders == before.loaders
    and after.openings == before.openings
    and after.counts.played == before.counts.played
    and after.counts.silent == before.counts.silent
    and after.counts.dead_air == before.counts.dead_air
}

// Whether a loader may be writing to this buffer.
spec fn is_lent(buffer: Buffer) -> Bool {
  buffer is :assigned(_, :loading(_)) | :overdue(_, _) | :canceled(_)
}

spec fn read_in(buffer: Buffer) -> Read? {
  match buffer {
    :assigned(_, :loading(read)) | :overdue(_, read) | :canceled(read) => read
    else => none
  }
}

// The track that's being read into this buffer, unless that read has been canceled.
spec fn track_being_read(buffer: Buffer) -> Int? {
  match buffer {
    :assigned(cue, :loading(_)) => cue.block.track
    :overdue(track, _) => track
    else => none
  }
}

// A loader keeps its buffer, and its read is canceled just if its track has left the order. Nothing
// undoes that, even if another track takes the id.
spec fn keeps_its_read(before: Buffer, after: Buffer, order: RunningOrder, now: Int) -> Bool {
  read_in(after) == read_in(before)
    and if track_being_read(before) is some(track) and order.has_track(track, now) {
      track_being_read(after) == track
    } else {
      track_being_read(after) is none
    }
}

spec fn guess_count(buffers: [Buffer]) -> Int {
  buffers.count(buffer => read_in(buffer) is some(read) and read.is_guess)
}

// Half of the loaders, rounded down but at least one.
spec fn guess_share(loaders: Int) -> Int {
  if loaders < 2 { 1 } else { loaders / 2 }
}

spec fn can_guess(plan: Plan) -> Bool { guess_count(plan.buffers) < guess_share(plan.loaders) }

spec fn total_of(counts: Counts) -> Int { counts.played + counts.silent + counts.dead_air }

spec fn is_ready_before(buffer: Buffer, time: Int) -> Bool {
  buffer is :assigned(cue, :ready) and place_of(cue) < time
}

spec fn is_protected(plan: Plan, cue: Cue) -> Bool {
  is_in_opening(plan, cue) or is_of_held_song(plan, cue)
}

spec fn is_of_held_song(plan: Plan, cue: Cue) -> Bool {
  cue.track_start == plan.order.start < plan.order.hold.start
    and plan.now < min(plan.order.hold.end, cue.track_end)
}

// Whether a block is in the opening of the next track, or of one that's on standby and hasn't
// begun.
spec fn is_in_opening(plan: Plan, cue: Cue) -> Bool {
  cue.block.index < plan.openings.blocks
    and ((cue.is_on_standby and cue.track_start >= plan.now) or is_next(plan, cue.block.track))
}

// Whether this is the first ordinary track that begins later than now.
spec fn is_next(plan: Plan, id: Int) -> Bool {
  plan.order.ordinary_entries().first_where(entry => entry.start > plan.now)?.track.id == id
}

spec fn is_outlook_of(plan: Plan, outlook: Outlook) -> Bool {
  outlook.now == plan.now
    and outlook.openings == plan.openings
    and outlook.may_guess == can_guess(plan)
    and outlook.hold_end == plan.order.hold.end
    and plan.order.is_held_song(outlook.held_song, plan.now)
    and every entry in plan.order.entries() {
      (outlook.next_start == entry.start) == is_next(plan, entry.track.id)
    }
}

// The time at which a block is needed: when it's due, or sooner if it's protected.
spec fn time_needed(plan: Plan, cue: Cue) -> Int {
  if is_of_held_song(plan, cue) {
    min(place_of(cue), plan.now + plan.openings.lead + cue.due - plan.order.hold.end)
  } else if is_in_opening(plan, cue) {
    min(place_of(cue), plan.now + plan.openings.lead + cue.block.index)
  } else {
    place_of(cue)
  }
}

// The time at which a missing block counts as needed.
spec fn time_wanted(plan: Plan, cue: Cue) -> Int {
  if can_guess(plan) { time_needed(plan, cue) } else { place_of(cue) }
}

// Of two missing blocks, whether `a` is needed before `b`, or else with it and plays first.
spec fn goes_before(plan: Plan, a: Cue, b: Cue) -> Bool {
  time_wanted(plan, a) < time_wanted(plan, b)
    or (time_wanted(plan, a) == time_wanted(plan, b) and wins_tie(a, b))
}

// Blocks that will play go in that order. Then come the cut-off ones, by track and then by index.
spec fn wins_tie(a: Cue, b: Cue) -> Bool {
  if not is_cut_off(a) or not is_cut_off(b) { return place_of(a) < place_of(b) }
  (a.track_start, a.block.index) < (b.track_start, b.block.index)
}

spec fn improves_on(plan: Plan, cue: Cue, best: Cue?) -> Bool {
  if best is some(other) { goes_before(plan, cue, other) } else { true }
}

// Whether no missing block is needed sooner than this one, and any that's needed with it and plays
// first has no buffer to go into.
spec fn is_soonest_missing(plan: Plan, cue: Cue) -> Bool {
  is_missing(plan, cue) and every other: Cue {
    if is_missing(plan, other) and goes_before(plan, other, cue) {
      time_wanted(plan, other) == time_wanted(plan, cue) and not has_room(plan, other)
    }
  }
}

spec fn is_soonest_unbuffered(plan: Plan, cue: Cue) -> Bool {
  is_unbuffered(plan, cue) and every other: Cue {
    not (is_unbuffered(plan, other) and goes_before(plan, other, cue))
  }
}

spec fn is_soonest_retry(plan: Plan, buffers: [Buffer], retry: (Cue, Size)?) -> Bool {
  (if retry is some((cue, at)) {
    at < buffers.size and has_retry(plan, buffers[at], cue)
  } else {
    true
  })
    and every buffer in buffers {
      if buffer is :assigned(other, _) and has_retry(plan, buffer, other) {
        retry is some((cue, _)) and not goes_before(plan, other, cue)
      }
    }
}

// Whether there's a buffer that this missing block could be read into.
spec fn has_room(plan: Plan, cue: Cue) -> Bool {
  has_waited(plan, cue)
    or any buffer in plan.buffers { can_spare(plan, buffer, time_wanted(plan, cue)) }
}

// Whether this buffer is empty, or has finished loading a block that's needed after this time.
spec fn can_spare(plan: Plan, buffer: Buffer, time: Int) -> Bool {
  :assigned(other, progress) = buffer else return buffer is :empty
  progress is not :loading(_) and time_needed(plan, other) > time
}

// Whether none of these buffers is a better one to spare than the one that has this block.
spec fn is_needed_last(plan: Plan, buffers: [Buffer], cue: Cue) -> Bool {
  every buffer in buffers {
    not can_spare(plan, buffer, time_needed(plan, cue))
      and not (buffer is :assigned(other, _)
        and not is_lent(buffer)
        and time_needed(plan, other) == time_needed(plan, cue)
        and wins_tie(cue, other))
  }
}

// After an edit, a buffer has the same block, due at its track's new place. It has lost its block
// only if that track has left the order or finished.
spec fn follows_its_track(before: Buffer, after: Buffer, order: RunningOrder, now: Int) -> Bool {
  if before is :overdue(_, _) { return after is not :assigned(_, _) }
  :assigned(was, old_progress) = before else return after == before
  if after is :assigned(cue, progress) {
    cue.block == was.block and progress == old_progress and any entry in order.entries() {
      entry.track.id == cue.block.track and cue.due == order.time_of(entry, cue.block.index)
    }
  } else {
    not order.has_track(was.block.track, now)
  }
}
