// What it means for the buffers to agree with the order. These definitions are for claims, and are
// kept apart from the code that they check.

part of plan

// Whether this is a block of one of these tracks, with the time at which it plays.
spec fn is_in_order(cue: Cue, order: RunningOrder) -> Bool {
  any entry in order.entries() { is_of_entry(cue, entry, order) }
}

spec fn is_of_entry(cue: Cue, entry: Entry, order: RunningOrder) -> Bool {
  cue.block.track == entry.track.id
    and cue.block.index < entry.track.blocks
    and cue.due == order.time_of(entry, cue.block.index)
    and cue.track_start == entry.start
    and cue.track_end == entry.end
    and cue.is_on_standby == entry.track.is_on_standby
}

spec fn is_cut_off(cue: Cue) -> Bool { cue.due >= cue.track_end }

// The time of a block's place in the order. One that's cut off has none.
spec fn place_of(cue: Cue) -> Int {
  if is_cut_off(cue) { no_time } else { cue.due }
}

// Whether this block's time has passed, or its track has finished.
spec fn has_passed(cue: Cue, time: Int) -> Bool { cue.due < time or cue.track_end <= time }

spec fn has_block(buffer: Buffer, block: Block) -> Bool {
  buffer is :assigned(cue, _) and cue.block == block
}

spec fn has_ready(buffer: Buffer, block: Block) -> Bool {
  buffer is :assigned(cue, :ready) and cue.block == block
}

spec fn has_no_repeats(buffers: [Buffer]) -> Bool {
  every j in 0..buffers.size {
    every i in 0..j {
      not (buffers[i] is :assigned(cue, _) and has_block(buffers[j], cue.block))
    }
  }
}

// Whether a loader may be writing to this buffer.
spec fn is_lent(buffer: Buffer) -> Bool {
  buffer is :assigned(_, :loading(_)) | :overdue(_, _) | :canceled(_)
}

spec fn read_in(buffer: Buffer) -> Read? {
  match buffer {
    :assigned(_, :loading(read)) | :overdue(_, read) | :canceled(read) => read
    else => none
  }
}

// The track that's being read into this buffer, unless that read has been canceled.
spec fn track_being_read(buffer: Buffer) -> Int? {
  match buffer {
    :assigned(cue, :loading(_)) => cue.block.track
    :overdue(track, _) => track
    else => none
  }
}

// A loader keeps its buffer, and its read is canceled just if its track has left the order. Nothing
// undoes that, even if another track takes the id.
spec fn keeps_its_read(before: Buffer, after: Buffer, order: RunningOrder, now: Int) -> Bool {
  read_in(after) == read_in(before)
    and if track_being_read(before) is some(track) and order.has_track(track, now) {
      track_being_read(after) == track
    } else {
      track_being_read(after) is none
    }
}

spec fn guess_count(buffers: [Buffer]) -> Int {
  buffers.count(buffer => read_in(buffer) is some(read) and read.is_guess)
}

// Half of the loaders, rounded down but at least one.
spec fn guess_share(loaders: Int) -> Int {
  if loaders < 2 { 1 } else { loaders / 2 }
}

spec fn can_guess(plan: Plan) -> Bool { guess_count(plan.buffers) < guess_share(plan.loaders) }

spec fn total_of(counts: Counts) -> Int { counts.played + counts.silent + counts.dead_air }

spec fn is_ready_before(buffer: Buffer, time: Int) -> Bool {
  buffer is :assigned(cue, :ready) and place_of(cue) < time
}

// After an edit, a buffer has the same block, due at its track's new place. It has lost its block
// only if that track has left the order or finished.
spec fn follows_its_track(before: Buffer, after: Buffer, order: RunningOrder, now: Int) -> Bool {
  if before is :overdue(_, _) { return after is not :assigned(_, _) }
  :assigned(was, old_progress) = before else return after == before
  if after is :assigned(cue, progress) {
    cue.block == was.block and progress == old_progress and any entry in order.entries() {
      entry.track.id == cue.block.track and cue.due == order.time_of(entry, cue.block.index)
    }
  } else {
    not order.has_track(was.block.track, now)
  }
}
