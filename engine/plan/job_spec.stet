// Which blocks are needed and missing, and which should be read next. These definitions are for
// claims, and are kept apart from the code that they check.

part of plan

// A loader's step doesn't change what plays when, or the record of what has played.
spec fn keeps_the_show(before: Plan, after: Plan) -> Bool {
  after.order == before.order
    and after.now == before.now
    and after.loaders == before.loaders
    and after.openings == before.openings
    and after.counts.played == before.counts.played
    and after.counts.silent == before.counts.silent
    and after.counts.dead_air == before.counts.dead_air
}

spec fn is_protected(plan: Plan, cue: Cue) -> Bool {
  is_in_opening(plan, cue) or is_of_held_song(plan, cue)
}

spec fn is_of_held_song(plan: Plan, cue: Cue) -> Bool {
  cue.track_start == plan.order.start < plan.order.hold.start
    and plan.now < min(plan.order.hold.end, cue.track_end)
}

spec fn is_in_opening(plan: Plan, cue: Cue) -> Bool {
  cue.block.index < plan.openings.blocks
    and (is_standing_by(plan, cue) or is_next(plan, cue.block.track))
}

// Whether this block's track is on standby, and hasn't begun.
spec fn is_standing_by(plan: Plan, cue: Cue) -> Bool {
  cue.is_on_standby and cue.track_start >= plan.now
}

// Whether this is the first ordinary track that begins later than now.
spec fn is_next(plan: Plan, id: Int) -> Bool {
  plan.order.ordinary_entries().first_where(entry => entry.start > plan.now)?.track.id == id
}

spec fn is_outlook_of(plan: Plan, outlook: Outlook) -> Bool {
  outlook.now == plan.now
    and outlook.openings == plan.openings
    and outlook.may_guess == can_guess(plan)
    and outlook.hold_end == plan.order.hold.end
    and plan.order.is_held_song(outlook.held_song, plan.now)
    and every entry in plan.order.entries() {
      (outlook.next_start == entry.start) == is_next(plan, entry.track.id)
    }
}

// The time at which a block is needed: when it's due, or sooner if it's protected.
spec fn time_needed(plan: Plan, cue: Cue) -> Int {
  if is_of_held_song(plan, cue) {
    min(place_of(cue), plan.now + plan.openings.lead + cue.due - plan.order.hold.end)
  } else if is_in_opening(plan, cue) {
    min(place_of(cue), plan.now + plan.openings.lead + cue.block.index)
  } else {
    place_of(cue)
  }
}

// The time at which a missing block counts as needed.
spec fn time_wanted(plan: Plan, cue: Cue) -> Int {
  if can_guess(plan) { time_needed(plan, cue) } else { place_of(cue) }
}

// Whether some buffer has the block that plays at this time.
spec fn is_time_buffered(buffers: [Buffer], time: Int) -> Bool {
  any buffer in buffers {
    buffer is :assigned(cue, _) and cue.due == time and not is_cut_off(cue)
  }
}

// Whether some buffer has this block of this track, whether or not it's cut off.
spec fn is_index_buffered(buffers: [Buffer], track: Int, index: Int) -> Bool {
  any buffer in buffers {
    buffer is :assigned(cue, _) and cue.block.track == track and cue.block.index == index
  }
}

// Whether this block is wanted, and no buffer has it or is being filled with it.
spec fn is_unbuffered(plan: Plan, cue: Cue) -> Bool {
  not has_passed(cue, plan.now)
    and time_wanted(plan, cue) < no_time
    and is_in_order(cue, plan.order)
    and not is_index_buffered(plan.buffers, cue.block.track, cue.block.index)
}

spec fn wait_has_ended(plan: Plan, cue: Cue, failure: Failure) -> Bool {
  plan.now - failure.ended >= failure.read.wait_if_failed
    or (not failure.read.began_close and place_of(cue) - plan.now < plan.openings.lead)
}

// Whether this buffer has a block that's wanted, whose read failed, and whose wait is over.
spec fn has_retry(plan: Plan, buffer: Buffer, cue: Cue) -> Bool {
  buffer is :assigned(other, :unreadable(failure))
    and other == cue
    and wait_has_ended(plan, cue, failure)
    and time_wanted(plan, cue) < no_time
}

spec fn has_waited(plan: Plan, cue: Cue) -> Bool {
  any buffer in plan.buffers { has_retry(plan, buffer, cue) }
}

spec fn is_missing(plan: Plan, cue: Cue) -> Bool {
  is_unbuffered(plan, cue) or has_waited(plan, cue)
}

// Of two missing blocks, whether `a` is needed before `b`, or else with it and plays first.
spec fn goes_before(plan: Plan, a: Cue, b: Cue) -> Bool {
  time_wanted(plan, a) < time_wanted(plan, b)
    or (time_wanted(plan, a) == time_wanted(plan, b) and wins_tie(a, b))
}

// Blocks that will play go in that order. Then come the cut-off ones, by track and then by index.
spec fn wins_tie(a: Cue, b: Cue) -> Bool {
  if not is_cut_off(a) or not is_cut_off(b) { return place_of(a) < place_of(b) }
  (a.track_start, a.block.index) < (b.track_start, b.block.index)
}

spec fn improves_on(plan: Plan, cue: Cue, best: Cue?) -> Bool {
  if best is some(other) { goes_before(plan, cue, other) } else { true }
}

// Whether a search still has the block that it had, or a better one that has no buffer.
spec fn is_same_or_sooner(plan: Plan, found: Cue?, before: Cue?) -> Bool {
  found == before
    or (found is some(cue) and is_unbuffered(plan, cue) and improves_on(plan, cue, before))
}

// Whether this is the first block that will play and has no buffer, or is none and there isn't one.
spec fn is_first_unbuffered(plan: Plan, found: Cue?) -> Bool {
  (if found is some(first) { is_unbuffered(plan, first) and not is_cut_off(first) } else { true })
    and every cue: Cue {
      if is_unbuffered(plan, cue) and not is_cut_off(cue) {
        found is some(first) and first.due <= cue.due
      }
    }
}

spec fn is_soonest_unbuffered(plan: Plan, cue: Cue) -> Bool {
  is_unbuffered(plan, cue) and every other: Cue {
    not (is_unbuffered(plan, other) and goes_before(plan, other, cue))
  }
}

spec fn is_soonest_retry(plan: Plan, buffers: [Buffer], retry: (Cue, Size)?) -> Bool {
  (if retry is some((cue, at)) {
    at < buffers.size and has_retry(plan, buffers[at], cue)
  } else {
    true
  })
    and every buffer in buffers {
      if buffer is :assigned(other, _) and has_retry(plan, buffer, other) {
        retry is some((cue, _)) and not goes_before(plan, other, cue)
      }
    }
}

// Whether there's a buffer that this missing block could be read into.
spec fn has_room(plan: Plan, cue: Cue) -> Bool {
  has_waited(plan, cue)
    or any buffer in plan.buffers { can_spare(plan, buffer, time_wanted(plan, cue)) }
}

// Whether this buffer is empty, or has finished loading a block that's needed after this time.
spec fn can_spare(plan: Plan, buffer: Buffer, time: Int) -> Bool {
  :assigned(other, progress) = buffer else return buffer is :empty
  progress is not :loading(_) and time_needed(plan, other) > time
}

// Whether none of these buffers is a better one to spare than the one that has this block.
spec fn is_needed_last(plan: Plan, buffers: [Buffer], cue: Cue) -> Bool {
  every buffer in buffers {
    not can_spare(plan, buffer, time_needed(plan, cue))
      and not (buffer is :assigned(other, _)
        and not is_lent(buffer)
        and time_needed(plan, other) == time_needed(plan, cue)
        and wins_tie(cue, other))
  }
}
