// The main promises of `take_job`, and then those that follow from them. These definitions are for
// claims, and are kept apart from the code that they check.

part of plan

// Whether the job's buffer is now being filled with its block, and no other has changed.
spec fn starts_only(before: [Buffer], after: [Buffer], job: Job) -> Bool {
  after.size == before.size and job.buffer < after.size and every position, buffer in after {
    if position == job.buffer {
      buffer is :assigned(cue, :loading(_)) and cue.block == job.block
    } else {
      buffer == before[position]
    }
  }
}

// The block is missing, and no missing block is needed sooner. Any that's needed with it and plays
// first has no buffer to go into.
spec fn is_right_block(plan: Plan, cue: Cue) -> Bool {
  is_missing(plan, cue) and every other: Cue {
    if is_missing(plan, other) and goes_before(plan, other, cue) {
      time_wanted(plan, other) == time_wanted(plan, cue) and not has_room(plan, other)
    }
  }
}

// No loader has the buffer. A failed block gets the one that it kept, and never before its wait is
// over. Any other gets an empty one if there is one. Otherwise it displaces the block that's needed
// last, and only if that's needed later, with any protection that it has.
spec fn is_right_buffer(plan: Plan, cue: Cue, position: Size) -> Bool {
  position < plan.buffers.size
    and not is_lent(plan.buffers[position])
    and every at, buffer in plan.buffers {
      if buffer is :assigned(failed, :unreadable(failure)) and failed.block == cue.block {
        at == position and wait_has_ended(plan, failed, failure)
      }
    }
    and if plan.buffers[position] is :assigned(lost, _) and lost.block != cue.block {
      is_needed_last(plan, plan.buffers, lost) and time_wanted(plan, cue) < time_needed(plan, lost)
    } else {
      true
    }
}

// The read is a guess just if its block counts as needed before its place in the order. It's close
// just if that's fewer than `lead` blocks away. The wait if it fails is 8 blocks, and doubles up to
// 1,024 for as long as the block keeps its buffer.
spec fn is_right_read(plan: Plan, cue: Cue, buffer: Buffer, read: Read) -> Bool {
  read.is_guess == (time_wanted(plan, cue) < place_of(cue))
    and read.began_close == (place_of(cue) - plan.now < plan.openings.lead)
    and if buffer is :assigned(failed, :unreadable(failure)) and failed.block == cue.block {
      read.wait_if_failed == min(2 * failure.read.wait_if_failed, 1024)
    } else {
      read.wait_if_failed == 8
    }
}

// No buffer can be spared for any missing block. A failed block that has waited needs no spare
// buffer, so it's left only if reading it ahead of its place in the order would be a guess too
// many.
spec fn has_no_job(plan: Plan) -> Bool {
  every cue: Cue {
    if is_missing(plan, cue) {
      every buffer in plan.buffers { not can_spare(plan, buffer, time_wanted(plan, cue)) }
    }
  }
    and every cue: Cue {
      if has_waited(plan, cue) {
        not can_guess(plan) and any other: Cue {
          is_unbuffered(plan, other) and time_needed(plan, cue) <= place_of(other) < cue.due
        }
      }
    }
}

// What follows whenever `take_job` gives out a job.
pub proof fn guesses_do_no_harm(plan: Plan, gained: Cue, position: Size, read: Read) {
  require is_right_block(plan, gained) and is_right_buffer(plan, gained, position)
  require is_right_read(plan, gained, plan.buffers[position], read)

  spec lead_end = plan.now + plan.openings.lead

  // A cut-off block is read only if it's protected, and only as a guess.
  claim not is_cut_off(gained) or (is_protected(plan, gained) and read.is_guess)

  // A block is given up only for one that's needed earlier. One that's about to play is given up
  // only for one that plays before it.
  claim if plan.buffers[position] is :assigned(lost, _) and lost.block != gained.block {
    time_needed(plan, gained) <= time_wanted(plan, gained) < time_needed(plan, lost)
      and (place_of(lost) > lead_end or place_of(gained) < lost.due)
  }

  // No guess goes ahead of a missing block that's about to play. Only one that's just past the lead
  // can be passed, by a retry, and only if there's no buffer for it.
  claim every cue: Cue {
    if is_missing(plan, cue) and place_of(cue) <= lead_end {
      place_of(gained) <= cue.due
        or (cue.due == lead_end and has_waited(plan, gained) and not has_room(plan, cue))
    }
  }
}

// What follows whenever `take_job` turns a loader away.
pub proof fn guesses_leave_room(plan: Plan) {
  require has_no_job(plan)

  // If the very next block is missing, or any other within the lead, then every buffer is being
  // filled or has a block that plays before it.
  claim every cue: Cue {
    if is_missing(plan, cue)
        and (place_of(cue) == plan.now or place_of(cue) < plan.now + plan.openings.lead) {
      every buffer in plan.buffers {
        is_lent(buffer) or (buffer is :assigned(other, _) and place_of(other) < cue.due)
      }
    }
  }
}
