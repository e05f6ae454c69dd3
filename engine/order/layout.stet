// Gives the tracks their times, either afresh or by shifting those of an order that's laid out.

part of order

pub fn RunningOrder.new(tracks: [Track]) -> RunningOrder fails Refusal {
  claim succeeds == has_distinct_ids(tracks)
  claim if succeeds {
    tracks_of(result.entries()) == tracks
      and result.start == 0
      and result.fixed.entries.is_empty()
      and result.hold.end == 0
  }

  var ids = Set<Int>()
  for at, track in tracks {
    // The set has just the ids of the tracks so far.
    invariant every i in 0..at { ids.has(tracks[i].id) }
    invariant every id in ids {
      any i in 0..at { tracks[i].id == id }
    }

    if ids.has(track.id) { fail :duplicate_track(track.id) }
    ids.add(track.id)
  }

  lay_out(tracks, 0, Hold { start: 0, end: 0 }, [], edition: 0)
}

// Lays ordinary tracks out from `start`, around the hold and the fixed ones.
fn lay_out(
  tracks: [Track],
  start: Size,
  hold: Hold,
  take fixed: List<Entry>,
  edition: Size,
) -> RunningOrder {
  proved require are_distinct(tracks, fixed) and is_timetable(fixed)
  proved require every entry in fixed { entry.end > start }
  proved require leads_up_to(hold, start, tracks, fixed)
  claim tracks_of(result.ordinary_entries()) == tracks
    and result.fixed.entries == old fixed
    and result.start == start
    and result.hold == hold
    and result.edition == edition

  var entries = List<Entry>(), time = start, passed = 0
  entries.reserve(tracks.size)
  for at, track in tracks {
    invariant entries.size == at and every i in 0..at { entries[i].track == tracks[i] }
    invariant is_laid_out(entries, fixed, hold, start, time)
    invariant passed <= fixed.size and every i in 0..passed { fixed[i].end <= time }

    spec turn = time

    // A song that's on the air is held, and any other waits for the hold to end.
    var held_for = 0
    if time < hold.end {
      if time < hold.start { held_for = hold.end - hold.start } else { time = hold.end }
    }

    spec from = time
    while fixed.get(passed) is some(due) and due.start <= time {
      invariant passed <= fixed.size and every i in 0..passed { fixed[i].end <= time }
      invariant from <= time and is_taken(fixed, from, time)

      time = max(time, due.end)
      passed += 1
    }

    uncut = time + held_for + track.blocks
    end = if fixed.get(passed) is some(next) { min(uncut, next.start) } else { uncut }
    entry = Entry { track, start: time, end }
    proof lays_out_one_more(entries, fixed, hold, start, turn, entry)
    entries.push(entry)
    time = end
  }

  RunningOrder {
    ordinary: Frozen.of(Lane.new(entries)),
    fixed: Frozen.of(Lane.new(fixed)),
    delay: 0,
    start,
    end: time,
    hold,
    edition,
  }
}

// Whether the ordinary tracks could start this much later, with none pushed as far as a fixed time.
// Otherwise every track after that would move too.
fn RunningOrder.can_start_later(self, blocks: Size) -> Bool {
  claim result == @has_slack(blocks)

  (entries, limit) = (@ordinary.entries[..], @first_fixed_time())
  last = entries[..entries.partition_point(entry => entry.start < limit)].last() else return true
  last.start + @delay + blocks < limit
}

// Returns the order with its ordinary tracks laid out from this much later. That takes no longer in
// a long show.
fn RunningOrder.delayed(self, blocks: Size) -> RunningOrder {
  proved require @has_slack(blocks) and @is_still_waiting(blocks)
  claim tracks_of(result.ordinary_entries()) == tracks_of(@ordinary_entries())
    and result.ordinary == @ordinary
    and result.fixed == @fixed
    and result.start == @start + blocks
    and result.hold.start == @hold.start + blocks
    and result.hold.end == @hold.end + blocks
    and result.edition == @edition

  limit = @first_fixed_time()
  end: Size = match @ordinary.entries.last() {
    some(last) => if last.start < limit { min(@end + blocks, limit) } else { @end }
    none => @end + blocks
  }

  hold = @hold.later(blocks)
  proof delay_keeps_layout(self, blocks, hold, end)
  RunningOrder { ..self, delay: @delay + blocks, start: @start + blocks, end, hold }
}

// Returns the order with the song on the air stopped this many blocks later. Its hold is just as
// long, so no track's times change.
fn RunningOrder.held_later(self, blocks: Size) -> RunningOrder {
  proved require @start < @hold.start and @hold.end + blocks <= first_time(@fixed.entries)
  proved require @hold.start + blocks - @start < @ordinary_entries()[0].track.blocks
  claim identical(result, RunningOrder { ..self, hold: result.hold })
  claim result.hold.start == @hold.start + blocks and result.hold.end == @hold.end + blocks

  hold = @hold.later(blocks)
  proof later_hold_keeps_layout(self, hold)
  RunningOrder { ..self, hold }
}
