part of order

// An edit loses only the tracks that it removes or cuts short.
proof fn keeps_tracks(lineup: Lineup, change: Edit, now: Size) {
  require lineup.is_sound(now) and lineup.allows(change, now)

  spec after = lineup.tracks_after(change)

  // Any ordinary track that it isn't about moves by at most one place.
  claim every i, track in lineup.tracks {
    if i == 0 and lineup.is_on_air and change is :start(_) {
      every other in after { other.id != track.id }
        and every entry in lineup.fixed_after(change) { entry.track.id != track.id }
    } else {
      track.id == change.subject()
        or after.get(i - 1) == track
        or after.get(i) == track
        or after.get(i + 1) == track
    }
  }

  // One that plays on is still the first.
  claim if lineup.is_on_air and not lineup.is_cut_by(change) {
    after.size > 0
      and after[0].id == lineup.tracks[0].id
      and after[0].blocks == lineup.tracks[0].blocks
  }
}

// No edit moves a fixed track, unless it's about that track.
proof fn keeps_fixed(lineup: Lineup, change: Edit, now: Size) {
  require lineup.is_sound(now) and lineup.allows(change, now)

  spec after = lineup.fixed_after(change)

  claim every entry in lineup.fixed { entry.track.id == change.subject() or after.has(entry) }
  claim if change is :set_standby(_, _) {
    after.size == lineup.fixed.size
      and every i, entry in lineup.fixed { is_same_slot(after[i], entry) }
  }

  claim every entry in after {
    entry.start >= now or (lineup.is_fixed_on_air and is_same_slot(entry, lineup.fixed[0]))
  }
}

// The track that an edit is about keeps its length, and is lost only if it's removed.
proof fn keeps_subject(lineup: Lineup, change: Edit, now: Size, track: Track) {
  require lineup.is_sound(now) and lineup.allows(change, now) and track.id == change.subject()
  require lineup.tracks.has(track) or any entry in lineup.fixed { entry.track == track }

  spec after = lineup.tracks_after(change)
  spec fixed = lineup.fixed_after(change)

  claim every other in after { other.id != track.id or other.blocks == track.blocks }
  claim every entry in fixed {
    entry.track.id != track.id or entry.track.blocks == track.blocks
  }

  claim change is :remove(_)
    or any other in after { other.id == track.id }
    or any entry in fixed { entry.track.id == track.id }
}

proof fn lineup_is_sound(order: RunningOrder, now: Size) {
  claim order.lineup_at(now).is_sound(now)
}

proof fn lays_out_one_more(entries: [Entry], fixed: [Entry], start: Int, turn: Int, entry: Entry) {
  require is_laid_out(entries, fixed, start, turn) and fills_in(entry, turn, fixed)
  claim is_laid_out(entries + [entry], fixed, start, entry.end)
}

// Delaying the tracks before the first fixed one lays them out from a later start.
proof fn delay_keeps_layout(order: RunningOrder, blocks: Size, end: Int) {
  spec fixed = order.fixed.entries
  spec limit = first_time(fixed)
  spec now = order.ordinary_entries()
  spec later = order.ordinary.entries.map(entry => as_played(entry, order.delay + blocks, limit))

  require order.is_still_waiting(blocks)
  require can_delay(order.ordinary.entries, order.delay + blocks, limit)
  require end == if later.size > 0 { later[later.size - 1].end } else { order.start + blocks }

  claim is_laid_out(later, fixed, order.start + blocks, end)

  prove every i, entry in now {
    if entry.start < limit {
      later[i].track == entry.track
        and later[i].start == entry.start + blocks
        and later[i].start < limit
        and later[i].end == min(entry.end + blocks, limit)
        and entry.end <= limit
    } else {
      later[i] == entry
    }
  }

  prove every i, entry in later {
    fills_in(entry, if i == 0 { order.start + blocks } else { later[i - 1].end }, fixed)
  } by {
    still_fills_in(
      now[i],
      entry,
      if i == 0 { order.start } else { now[i - 1].end },
      if i == 0 { order.start + blocks } else { later[i - 1].end },
      fixed,
      blocks,
    )
  }
}

proof fn still_fills_in(
  was: Entry,
  entry: Entry,
  old_turn: Int,
  turn: Int,
  fixed: [Entry],
  blocks: Size,
) {
  spec limit = first_time(fixed)

  require is_timetable(fixed) and fills_in(was, old_turn, fixed)
  require if was.start < limit {
    entry.track == was.track
      and turn == old_turn + blocks
      and entry.start == was.start + blocks
      and entry.start < limit
      and entry.end == min(was.end + blocks, limit)
  } else {
    entry == was and old_turn <= turn <= was.start
  }

  claim fills_in(entry, turn, fixed)
}

// An edit that's still good is still allowed, and any fixed track that was playing still is.
proof fn stays_allowed(revision: Revision, time: Size) {
  require revision.is_good_at(time)
  claim revision.before.lineup_at(time).allows(revision.change, time)
  claim revision.after.start < revision.now or revision.after.is_still_waiting(time - revision.now)

  lineup = revision.before.lineup_at(revision.now)
  lineup_is_sound(revision.before, revision.now)
  lineup_is_sound(revision.before, time)
  keeps_fixed(lineup, revision.change, revision.now)
  after = revision.after
  prove every entry in after.fixed.entries { entry.end > time }
  if revision.change is :start(_) {
    prove after.ordinary_entries().size > 0 and after.start == revision.now
    prove every entry in after.fixed.entries { entry.start > revision.now }
    prove after.ordinary_entries()[0].start == revision.now
    prove every entry in after.fixed.entries { entry.start > time }
  }
}

// A block is due at every time until the ordinary tracks run out, and then only in a fixed track.
pub proof fn dead_air_is_between_fixed(order: RunningOrder) {
  claim is_taken(order.entries(), order.start, order.end)
  claim every entry in order.ordinary_entries() { entry.end <= order.end }

  entries = order.ordinary_entries()
  prove every time in order.start..order.end { is_due(order.entries(), time) } by {
    if entries.find_where(entry => entry.end > time) is some(i) {
      prove fills_in(
        entries[i],
        if i == 0 { order.start } else { entries[i - 1].end },
        order.fixed.entries,
      )
    }
  }
}

// Extends a count over a run of times that are all dead air, or of which none is.
proof fn counts_alike(order: RunningOrder, from: Int, start: Int, end: Int, is_dead: Bool) {
  require from <= start <= end
  require every time in start..end { is_dead_air(order.entries(), time) == is_dead }
  claim order.dead_air_count(from, end)
    == order.dead_air_count(from, start) + if is_dead { end - start } else { 0 }
}

proof fn keeps_the_song(before: RunningOrder, now: Size, change: Edit, after: RunningOrder) {
  require before.lineup_at(now).allows(change, now) and is_edited(before, now, change, after)
  claim every playing in before.entries() {
    not (playing.start < now < playing.end)
      or change is :start(_)
      or change == :remove(playing.track.id)
      or any entry in after.entries() {
        entry.track.id == playing.track.id and entry.start == playing.start
      }
  }

  lineup = before.lineup_at(now)
  lineup_is_sound(before, now)
  keeps_times(before, now, change, after)
  if lineup.is_on_air and not lineup.is_cut_by(change) {
    keeps_tracks(lineup, change, now)
    keeps_fixed(lineup, change, now)
    playing = before.unfinished(now)[0]
    prove not lineup.is_fixed_on_air
    prove after.ordinary_entries().size > 0
      and after.ordinary_entries()[0].track.id == playing.track.id
    prove not is_due(after.fixed.entries, playing.start)
    prove after.ordinary_entries()[0].start == playing.start
  }
}

proof fn keeps_requests(before: RunningOrder, now: Size, change: Edit, after: RunningOrder) {
  require before.lineup_at(now).allows(change, now) and is_edited(before, now, change, after)
  claim every waiting in before.entries() {
    waiting.start < now
      or change == :remove(waiting.track.id)
      or any entry in after.entries() { entry.track.id == waiting.track.id }
  } by {
    keeps_request(before, now, change, after, waiting)
  }
}

proof fn keeps_request(
  before: RunningOrder,
  now: Size,
  change: Edit,
  after: RunningOrder,
  waiting: Entry,
) {
  require before.lineup_at(now).allows(change, now) and is_edited(before, now, change, after)
  require before.entries().has(waiting)
  claim waiting.start < now
    or change == :remove(waiting.track.id)
    or any entry in after.entries() { entry.track.id == waiting.track.id }

  if waiting.start < now or change == :remove(waiting.track.id) { return }
  lineup = before.lineup_at(now)
  lineup_is_sound(before, now)
  prove lineup.fixed.has(waiting) or before.unfinished(now).has(waiting)
  if waiting.track.id == change.subject() {
    keeps_subject(lineup, change, now, waiting.track)
  } else if before.unfinished(now).find(waiting) is some(i) {
    keeps_tracks(lineup, change, now)
    prove lineup.tracks[i] == waiting.track
    prove lineup.tracks_after(change).has(waiting.track)
  } else {
    keeps_fixed(lineup, change, now)
  }
}

proof fn keeps_times(before: RunningOrder, now: Size, change: Edit, after: RunningOrder) {
  require before.lineup_at(now).allows(change, now) and is_edited(before, now, change, after)
  claim every fixed in before.fixed.entries {
    fixed.end <= now
      or (change is :move(id, _) | :start(id) | :remove(id) and id == fixed.track.id)
      or any entry in after.fixed.entries { is_same_slot(entry, fixed) }
  }

  lineup = before.lineup_at(now)
  lineup_is_sound(before, now)
  keeps_fixed(lineup, change, now)
  prove every fixed in before.fixed.entries { fixed.end <= now or lineup.fixed.has(fixed) }
  prove if change is :add(track, _) {
    every fixed in lineup.fixed { fixed.track.id != track.id }
  }
}

// A track that has begun after an edit had begun before it, at the same time.
proof fn starts_nothing_in_the_past(
  before: RunningOrder,
  now: Size,
  change: Edit,
  after: RunningOrder,
) {
  require before.lineup_at(now).allows(change, now) and is_edited(before, now, change, after)
  claim every entry in after.entries() {
    entry.start >= now
      or any was in before.entries() { was.track.id == entry.track.id and was.start == entry.start }
  }

  lineup = before.lineup_at(now)
  lineup_is_sound(before, now)
  keeps_tracks(lineup, change, now)
  keeps_fixed(lineup, change, now)
  keeps_the_song(before, now, change, after)
  entries = after.ordinary_entries()
  prove every entry in entries { entry.start >= after.start }
  if lineup.is_on_air and not lineup.is_cut_by(change) {
    playing = before.unfinished(now)[0]
    prove not lineup.is_fixed_on_air
    prove entries.size > 0
      and entries[0].track.id == playing.track.id
      and entries[0].start == playing.start
    prove entries[0].track.blocks == playing.track.blocks
    prove entries[0].end >= now
  }
}
