// A loader's two steps, which are to take a job and to finish it.

part of plan

// How many blocks of the show pass before a failed read is tried again. Each further failure
// doubles the wait, so that one bad file can't tie up the loaders.
const first_wait = 8
const longest_wait = 1024

// Tells a loader to read this block into this buffer.
pub data Job { block: Block, buffer: Size }

// Gives a free loader the missing block that's needed soonest. Returns none if nothing is missing,
// or if no buffer can be spared for it.
pub fn Plan.take_job(edit self) -> Job? {
  claim if result is none { identical(self, old self) }
  claim keeps_the_show(old self, self)
  claim @buffers.size == old @buffers.size
  claim every position, before in old @buffers {
    after = @buffers[position]
    if result is some(job) and job.buffer == position {
      not is_lent(before) and after is :assigned(cue, :loading(_)) and cue.block == job.block
    } else {
      after == before
    }
  }

  // The block was missing, and no missing block is needed sooner.
  claim if result is some(job) and @buffers[job.buffer] is :assigned(gained, _) {
    is_soonest_missing(old self, gained)
  }

  // A failed block is read into the buffer that it kept, and never before its wait is over.
  claim every position, before in old @buffers {
    if result is some(job)
        and before is :assigned(cue, :unreadable(failure))
        and cue.block == job.block {
      position == job.buffer and wait_has_ended(old self, cue, failure)
    }
  }

  // The wait is 8 blocks, and doubles up to 1,024 for as long as the block keeps its buffer.
  claim if result is some(job) and @buffers[job.buffer] is :assigned(_, :loading(read)) {
    if (old @buffers)[job.buffer] is :assigned(cue, :unreadable(failure))
        and cue.block == job.block {
      read.wait_if_failed == min(2 * failure.read.wait_if_failed, 1024)
    } else {
      read.wait_if_failed == 8
    }
  }

  // It's close just if the block is due in fewer than `lead` blocks.
  claim if result is some(job) and @buffers[job.buffer] is :assigned(gained, :loading(read)) {
    read.began_close == (place_of(gained) - @now < @openings.lead)
  }

  // The read is a guess just if the block counted as needed before its place in the order.
  claim if result is some(job) and @buffers[job.buffer] is :assigned(gained, :loading(read)) {
    read.is_guess == (time_wanted(old self, gained) < place_of(gained))
  }

  // A cut-off block is read only if it's protected, and only as a guess.
  claim if result is some(job) and @buffers[job.buffer] is :assigned(gained, :loading(read)) {
    not is_cut_off(gained) or (is_protected(old self, gained) and read.is_guess)
  }

  // A loader is turned away only if no buffer can be spared for any missing block.
  claim if result is none {
    every cue: Cue {
      if is_missing(self, cue) {
        every buffer in @buffers { not can_spare(self, buffer, time_wanted(self, cue)) }
      }
    }
  }

  // A failed block that has waited needs no spare buffer, so it's left only if reading it ahead of
  // its place in the order would be a guess too many.
  claim if result is none {
    every cue: Cue {
      if has_waited(self, cue) {
        not can_guess(self) and any other: Cue {
          is_unbuffered(self, other) and time_needed(self, cue) <= place_of(other) < cue.due
        }
      }
    }
  }

  // Any other block gets an empty buffer if there is one, or else the one that's needed last.
  claim if result is some(job)
      and (old @buffers)[job.buffer] is :assigned(lost, _)
      and lost.block != job.block {
    is_needed_last(old self, old @buffers, lost)
  }

  // A block is given up only for one that's needed earlier. It keeps its protection even when the
  // missing blocks have none.
  claim if result is some(job)
      and (old @buffers)[job.buffer] is :assigned(lost, _)
      and lost.block != job.block
      and @buffers[job.buffer] is :assigned(gained, _) {
    time_needed(old self, gained) <= time_wanted(old self, gained) < time_needed(old self, lost)
  }

  // No guess about an early start costs the listeners a block that's about to play.
  claim if result is some(job)
      and (old @buffers)[job.buffer] is :assigned(lost, _)
      and lost.block != job.block
      and @buffers[job.buffer] is :assigned(gained, _) {
    place_of(lost) > old @now + old @openings.lead or place_of(gained) < lost.due
  }

  // Nor does a guess go ahead of such a block. Only one that's just past the lead can be passed, by
  // a retry, and only if there's no buffer for it.
  claim if result is some(job) and @buffers[job.buffer] is :assigned(gained, _) {
    every cue: Cue {
      if is_missing(old self, cue) and place_of(cue) <= @now + @openings.lead {
        place_of(gained) <= cue.due
          or (cue.due == @now + @openings.lead
            and has_waited(old self, gained)
            and not has_room(old self, cue))
      }
    }
  }

  // Nor do guesses keep the buffers from the very next block, or from any other within the lead.
  claim if result is none {
    every cue: Cue {
      if is_missing(self, cue)
          and (place_of(cue) == @now or place_of(cue) < @now + @openings.lead) {
        every buffer in @buffers {
          is_lent(buffer) or (buffer is :assigned(other, _) and place_of(other) < cue.due)
        }
      }
    }
  }

  outlook = @outlook()
  (wanted, buffer) = try @next_read(outlook)
  if @buffers[buffer] is :assigned(_, :ready) { @counts.given_up += 1 }
  read = Read {
    is_guess: outlook.want(wanted) < wanted.place(),
    wait_if_failed: match @buffers[buffer] {
      :assigned(cue, :unreadable(failure)) if cue == wanted =>
        min(2 * failure.read.wait_if_failed, longest_wait)
      else => first_wait
    },
    began_close: outlook.is_about_to_play(wanted),
  }

  @buffers[buffer] = :assigned(wanted, :loading(read))
  Job { block: wanted.block, buffer }
}

// Records the end of a job. A block that couldn't be read keeps its buffer while it waits for
// another try, and is silence if it comes due first. A read that was canceled hasn't failed.
pub fn Plan.finish_job(edit self, buffer: Size, was_read: Bool) {
  claim keeps_the_show(old self, self)
  claim @buffers.size == old @buffers.size
  claim every position, before in old @buffers {
    if position != buffer {
      @buffers[position] == before
    } else if before is :assigned(cue, :loading(read)) {
      @buffers[position] is :assigned(kept, progress) and kept == cue and match progress {
        :ready => was_read
        :unreadable(failure) => not was_read and failure.read == read and failure.ended == @now
        :loading(_) => false
      }
    } else {
      before is :overdue(_, _) | :canceled(_) and @buffers[position] == :empty
    }
  }

  claim @counts.failed_reads
    == old @counts.failed_reads + Int(not was_read and (old @buffers)[buffer] is not :canceled(_))

  if not was_read and not @is_canceled(buffer) { @counts.failed_reads += 1 }
  @buffers[buffer] = match @buffers[buffer] {
    :assigned(cue, :loading(_)) if was_read => :assigned(cue, :ready)
    :assigned(cue, :loading(read)) => :assigned(cue, :unreadable(Failure { read, ended: @now }))
    :overdue(_, _) | :canceled(_) => :empty
    else => panic("no loader has this buffer")
  }
}

// Whether the loader that has this buffer should stop reading.
pub fn Plan.is_canceled(self, buffer: Size) -> Bool { @buffers[buffer] is :canceled(_) }

// Whether the loaders have done all that they can for now.
pub fn Plan.is_settled(self) -> Bool {
  if @buffers.any(buffer => buffer.current_read() is not none) { return false }
  @next_read(@outlook()) is none
}
