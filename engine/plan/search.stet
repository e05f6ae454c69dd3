// Finds the block to read next and a buffer for it, at a cost that doesn't depend on the order's
// length.

part of plan

// Returns the missing block that's needed soonest and the buffer to read it into, if there is one.
fn Plan.next_read(self, outlook: Outlook) -> (Cue, Size)? {
  proved require is_outlook_of(self, outlook)

  retry = @soonest_retry(outlook)
  wanted = @soonest_unbuffered(outlook) else return retry
  if retry is some((failed, _)) and outlook.is_wanted_sooner(failed, wanted) { return retry }
  if @buffer_for(wanted, outlook) is some(buffer) { return (wanted, buffer) }

  // A block that has no buffer mustn't delay one that's needed just as soon, and has its own.
  if retry is some((failed, _)) and outlook.want(failed) == outlook.want(wanted) {
    retry
  } else {
    none
  }
}

// Of the failed blocks that may be read again, returns the one that's needed soonest, and its
// buffer.
fn Plan.soonest_retry(self, outlook: Outlook) -> (Cue, Size)? {
  proved require is_outlook_of(self, outlook)
  claim is_soonest_retry(self, @buffers, result)

  var soonest: (Cue, Size)? = none
  for position, buffer in @buffers {
    invariant is_soonest_retry(self, @buffers[..position], soonest)

    :assigned(cue, :unreadable(failure)) = buffer else continue
    if not outlook.is_wait_over(cue, failure) or outlook.want(cue) == no_time { continue }
    if soonest is some((other, _)) and not outlook.is_wanted_sooner(cue, other) { continue }
    soonest = (cue, position)
  }

  soonest
}

// Of the blocks that have no buffer, returns the one that's needed soonest. Within the running
// order, within each opening and within a held song, need only grows. So the answer is the first
// such block of one of those.
fn Plan.soonest_unbuffered(self, outlook: Outlook) -> Cue? {
  proved require is_outlook_of(self, outlook)
  claim match result {
    some(cue) => is_soonest_unbuffered(self, cue)
    none => every cue: Cue { not is_unbuffered(self, cue) }
  }

  var soonest = @first_unbuffered()
  if not outlook.may_guess { return soonest }
  if @openings.blocks > 0 {
    @consider_standby_tracks(outlook, edit soonest)
    prove every cue: Cue {
      if is_unbuffered(self, cue) and improves_on(self, cue, soonest) {
        is_next(self, cue.block.track) or is_of_held_song(self, cue)
      }
    }

    if @order.next_after(@now) is some(next) { @consider_track(next, outlook, edit soonest) }
  }

  prove every cue: Cue {
    if is_unbuffered(self, cue) and improves_on(self, cue, soonest) { is_of_held_song(self, cue) }
  }

  if outlook.held_song is some(song) { @consider_track(song, outlook, edit soonest) }
  soonest
}

// Of the blocks that have no buffer, returns the first that will play.
fn Plan.first_unbuffered(self) -> Cue? {
  claim is_first_unbuffered(self, result)

  proof times_name_blocks(self)
  var gap = @first_unbuffered_time(@now)
  while @order.first_unfinished(gap) is some(entry) {
    // Every block that plays before the gap has a buffer.
    invariant gap >= @now and not is_time_buffered(@buffers, gap)
    invariant every cue: Cue {
      if is_unbuffered(self, cue) and not is_cut_off(cue) { cue.due >= gap }
    }

    // A held song goes on when the hold ends, unless it's cut first.
    begins = if @order.held_for(entry) > 0 { min(@order.hold.end, entry.end) } else { entry.start }
    if begins <= gap { return cue_for(@order, entry, @order.played_by(entry, gap)) }

    // That's dead air. The loop only goes past the hold, or a track that has a buffer, which bounds
    // its passes.
    gap = @first_unbuffered_time(begins)
  }

  none
}

// Considers the tracks that are on standby and haven't begun. There may be very many, so this takes
// them in order, and stops once no later opening could be needed sooner. That's after at most one
// pass per buffer.
fn Plan.consider_standby_tracks(self, outlook: Outlook, edit soonest: Cue?) {
  proved require is_outlook_of(self, outlook) and outlook.may_guess and @openings.blocks > 0
  proved require is_first_unbuffered(self, soonest)
  claim is_same_or_sooner(self, soonest, old soonest)
  claim every cue: Cue {
    if is_unbuffered(self, cue) and is_standing_by(self, cue) {
      not improves_on(self, cue, soonest)
    }
  }

  spec first = soonest
  var after = @now - 1
  while @order.standby_after(after) is some(standby) {
    invariant after >= @now - 1 and is_same_or_sooner(self, soonest, first)
    invariant soonest == first or (soonest is some(best) and @now <= best.track_start <= after)
    invariant every cue: Cue {
      if is_unbuffered(self, cue) and is_standing_by(self, cue) and cue.track_start <= after {
        not improves_on(self, cue, soonest)
      }
    }

    if soonest is some(cue) and outlook.need(cue) <= @now + @openings.lead { break }
    @consider_track(standby, outlook, edit soonest)
    after = standby.start
  }
}

// Considers the first block with no buffer, of a track that hasn't begun or of the held song.
fn Plan.consider_track(self, entry: Entry, outlook: Outlook, edit soonest: Cue?) {
  proved require @order.entries().has(entry) and (entry.start >= @now or outlook.held_song == entry)
  proved require is_outlook_of(self, outlook) and outlook.may_guess
  proved require if soonest is some(cue) { is_unbuffered(self, cue) }
  claim is_same_or_sooner(self, soonest, old soonest)
  claim soonest == old soonest or (soonest is some(cue) and is_of_entry(cue, entry, @order))
  claim every cue: Cue {
    if is_unbuffered(self, cue) and is_of_entry(cue, entry, @order) {
      not improves_on(self, cue, soonest)
    }
  }

  index = @first_unbuffered_index(entry)
  missing = cue_for(@order, entry, index)
  if index >= entry.track.blocks or outlook.want(missing) == no_time { return }
  if soonest is some(other) and not outlook.is_wanted_sooner(missing, other) { return }
  soonest = missing
}

// Returns the first time, from `start` on, at which no buffer's block plays.
fn Plan.first_unbuffered_time(self, start: Size) -> Size {
  claim result >= start and not is_time_buffered(@buffers, result)
  claim every time in start..result { is_time_buffered(@buffers, time) }

  @first_gap(start, cue => cue.due < cue.track_end)
}

// Returns the index of this track's first block that's still to come and has no buffer. That block
// may be cut off, or beyond the track's end.
fn Plan.first_unbuffered_index(self, entry: Entry) -> Size {
  spec next = @order.blocks_before(entry, @now)

  proved require @order.entries().has(entry)
  claim result >= next and not is_index_buffered(@buffers, entry.track.id, result)
  claim every index in next..result { is_index_buffered(@buffers, entry.track.id, index) }

  // The rest of a track is due at one time after another, even if it's held.
  played = @order.played_by(entry, @now)
  next_due = @order.due(entry, played)
  played + @first_gap(next_due, cue => cue.block.track == entry.track.id) - next_due
}

// Returns the first time, from `start` on, at which none of the buffers' blocks that count is due.
// There are too few buffers to cover more than `max_buffers` times in a row, so the cost doesn't
// depend on the order.
fn Plan.first_gap(self, start: Size, counts: pure fn(Cue) -> Bool) -> Size {
  spec dues = @buffers.map(buffer => if buffer is :assigned(cue, _) and counts(cue) {
    Int(cue.due)
  } else {
    -1
  })

  claim result >= start and not dues.has(result)
  claim every time in start..result { dues.has(time) }

  var is_taken = [false; max_buffers]
  for at, buffer in @buffers {
    invariant every offset in 0..max_buffers { is_taken[offset] == dues[..at].has(start + offset) }

    :assigned(cue, _) = buffer else continue
    if counts(cue) and start <= cue.due < start + max_buffers { is_taken[cue.due - start] = true }
  }

  proof has_a_gap(dues, start)
  start + (is_taken.find(false) else max_buffers)
}

// Returns an empty buffer, or else the one whose block is needed last, if that's after `wanted`.
fn Plan.buffer_for(self, wanted: Cue, outlook: Outlook) -> Size? {
  proved require is_outlook_of(self, outlook) and is_in_order(wanted, @order)
  claim match result {
    some(position) =>
      position < @buffers.size and can_spare(self, @buffers[position], time_wanted(self, wanted))
    none => every buffer in @buffers { not can_spare(self, buffer, time_wanted(self, wanted)) }
  }

  claim if result is some(position) and @buffers[position] is :assigned(lost, _) {
    is_needed_last(self, @buffers, lost)
  }

  var chosen: Size? = none, latest = wanted
  for position, buffer in @buffers {
    invariant is_in_order(latest, @order)
    invariant is_needed_last(self, @buffers[..position], latest)

    invariant match chosen {
      some(at) => at < position
        and @buffers[at] is :assigned(cue, _)
        and cue == latest
        and not is_lent(@buffers[at])
      none => latest == wanted
    }

    match buffer {
      :empty => return position
      :assigned(_, :loading(_)) | :overdue(_, _) | :canceled(_) => {}
      :assigned(cue, _) => if outlook.is_sooner(latest, cue) { (chosen, latest) = (position, cue) }
    }
  }

  if outlook.need(latest) > outlook.want(wanted) { chosen } else { none }
}
