// A loader's two steps, which are to take a job and to finish it.

part of plan

// How many blocks of the show pass before a failed read is tried again. Each further failure
// doubles the wait, so that one bad file can't tie up the loaders.
const first_wait = 8
const longest_wait = 1024

// Tells a loader to read this block into this buffer.
pub data Job { block: Block, buffer: Size }

// Gives a free loader the missing block that's needed soonest. Returns none if nothing is missing,
// or if no buffer can be spared for it.
pub fn Plan.take_job(edit self) -> Job? {
  claim keeps_the_show(old self, self)

  // job_rules.stet defines these promises, and proves what follows from them.
  claim match result {
    some(job) => starts_only(old @buffers, @buffers, job)
    none => identical(self, old self) and has_no_job(self)
  }

  claim if result is some(job) and @buffers[job.buffer] is :assigned(cue, :loading(read)) {
    is_right_block(old self, cue)
      and is_right_buffer(old self, cue, job.buffer)
      and is_right_read(old self, cue, (old @buffers)[job.buffer], read)
  }

  outlook = @outlook()
  (wanted, buffer) = try @next_read(outlook)
  if @buffers[buffer] is :assigned(_, :ready) { @counts.given_up += 1 }
  read = Read {
    is_guess: outlook.want(wanted) < wanted.place(),
    wait_if_failed: match @buffers[buffer] {
      :assigned(cue, :unreadable(failure)) if cue == wanted =>
        min(2 * failure.read.wait_if_failed, longest_wait)
      else => first_wait
    },
    began_close: outlook.is_about_to_play(wanted),
  }

  @buffers[buffer] = :assigned(wanted, :loading(read))
  Job { block: wanted.block, buffer }
}

// Records the end of a job. A block that couldn't be read keeps its buffer while it waits for
// another try, and is silence if it comes due first. A read that was canceled hasn't failed.
pub fn Plan.finish_job(edit self, buffer: Size, was_read: Bool) {
  claim keeps_the_show(old self, self)
  claim @buffers.size == old @buffers.size
  claim every position, before in old @buffers {
    if position != buffer {
      @buffers[position] == before
    } else if before is :assigned(cue, :loading(read)) {
      @buffers[position] is :assigned(kept, progress) and kept == cue and match progress {
        :ready => was_read
        :unreadable(failure) => not was_read and failure.read == read and failure.ended == @now
        :loading(_) => false
      }
    } else {
      before is :overdue(_, _) | :canceled(_) and @buffers[position] == :empty
    }
  }

  claim @counts.failed_reads
    == old @counts.failed_reads + Int(not was_read and (old @buffers)[buffer] is not :canceled(_))

  if not was_read and not @is_canceled(buffer) { @counts.failed_reads += 1 }
  @buffers[buffer] = match @buffers[buffer] {
    :assigned(cue, :loading(_)) if was_read => :assigned(cue, :ready)
    :assigned(cue, :loading(read)) => :assigned(cue, :unreadable(Failure { read, ended: @now }))
    :overdue(_, _) | :canceled(_) => :empty
    else => panic("no loader has this buffer")
  }
}

// Whether the loader that has this buffer should stop reading.
pub fn Plan.is_canceled(self, buffer: Size) -> Bool { @buffers[buffer] is :canceled(_) }

// Whether the loaders have done all that they can for now.
pub fn Plan.is_settled(self) -> Bool {
  if @buffers.any(buffer => buffer.current_read() is not none) { return false }
  @next_read(@outlook()) is none
}
