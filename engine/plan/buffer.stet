// The states of one buffer, and of the block that it has.

part of plan

// A block, with the time at which the running order plays it, or would if its track weren't cut.
pub data Cue { block: Block, due: Size, track_start: Size, track_end: Size, is_on_standby: Bool }

// Later than any time of a show.
const no_time = Int.max_value()

// Its place in the order. A block that's cut off has none.
fn Cue.place(self) -> Int {
  if @due < @track_end { @due } else { no_time }
}

// The last time at which it's worth a buffer. Until its track has finished, a cut may be undone.
fn Cue.last_chance(self) -> Int { min(@due, @track_end - 1) }

fn cue_for(order: RunningOrder, entry: Entry, index: Size) -> Cue {
  Cue {
    block: Block { track: entry.track.id, index },
    due: order.due(entry, index),
    track_start: entry.start,
    track_end: entry.end,
    is_on_standby: entry.track.is_on_standby,
  }
}

// What's decided about a read as it begins.
pub data Read {
  // Whether it began ahead of its block's place in the order, because that block was protected. No
  // edit changes this, since even a canceled read keeps its loader until it returns.
  is_guess: Bool,
  wait_if_failed: Size,

  // Whether it began when its block was about to play. If not, that block gets a last try then.
  began_close: Bool,
}

// A read that failed, and the time at which it did.
pub data Failure { read: Read, ended: Size }

pub type Progress = loading(Read) | ready | unreadable(Failure)

pub type Buffer =
  | empty
  | assigned(Cue, Progress)

  // A loader is still filling it with a block whose time has passed. That's a block of the track
  // with this id, which is still on the air.
  | overdue(Int, Read)

  // A loader is still filling it with a block of a track that has left the order.
  | canceled(Read)

// The read that's filling this buffer, if a loader has it.
fn Buffer.current_read(self) -> Read? {
  match self {
    :assigned(_, :loading(read)) | :overdue(_, read) | :canceled(read) => read
    else => none
  }
}

// What a buffer becomes once its block of this track is no longer wanted.
fn released(track: Int, progress: Progress, on_air: Int?) -> Buffer {
  :loading(read) = progress else return :empty
  if on_air == track { :overdue(track, read) } else { :canceled(read) }
}

// What a buffer becomes once this edit has been made.
fn Buffer.revised(self, revision: Revision) -> Buffer {
  spec order = revision.after

  claim follows_its_track(self, result, order, revision.now)
  claim keeps_its_read(self, result, order, revision.now)
  claim match result {
    :assigned(cue, _) => not has_passed(cue, revision.now) and is_in_order(cue, order)
    :overdue(track, _) => order.is_on_air(track, revision.now)
    else => true
  }

  match self {
    :assigned(cue, progress) => match revision.new_entry_for(cue.block, cue.last_chance()) {
      some(entry) if entry.end > revision.now =>
        :assigned(cue_for(revision.after, entry, cue.block.index), progress)
      else => released(cue.block.track, progress, on_air: none)
    }
    :overdue(track, read) if not revision.leaves_on_air(track) => :canceled(read)
    else => self
  }
}
