part of order

// An edit loses only the tracks that it removes or cuts short.
proof fn keeps_tracks(lineup: Lineup, change: Edit, now: Size) {
  require lineup.is_sound(now) and lineup.allows(change, now)

  spec after = lineup.tracks_after(change)

  // Any ordinary track that it isn't about moves by at most one place.
  claim every i, track in lineup.tracks {
    if i == 0 and lineup.is_on_air and change is :start(_) {
      every other in after { other.id != track.id }
        and every entry in lineup.fixed_after(change) { entry.track.id != track.id }
    } else {
      track.id == change.subject()
        or after.get(i - 1) == track
        or after.get(i) == track
        or after.get(i + 1) == track
    }
  }

  // One that plays on is still the first.
  claim if lineup.is_on_air and not lineup.drops_song(change) {
    after.size > 0
      and after[0].id == lineup.tracks[0].id
      and after[0].blocks == lineup.tracks[0].blocks
  }
}

// No edit moves a fixed track, unless it's about that track.
proof fn keeps_fixed(lineup: Lineup, change: Edit, now: Size) {
  require lineup.is_sound(now) and lineup.allows(change, now)

  spec after = lineup.fixed_after(change)

  claim every entry in lineup.fixed { entry.track.id == change.subject() or after.has(entry) }
  claim if change is :set_standby(_, _) {
    after.size == lineup.fixed.size
      and every i, entry in lineup.fixed { is_same_slot(after[i], entry) }
  }

  claim every entry in after {
    entry.start >= now or (lineup.is_fixed_on_air and is_same_slot(entry, lineup.fixed[0]))
  }
}

// The track that an edit is about keeps its length, and is lost only if it's removed.
proof fn keeps_subject(lineup: Lineup, change: Edit, now: Size, track: Track) {
  require lineup.is_sound(now) and lineup.allows(change, now) and track.id == change.subject()
  require lineup.tracks.has(track) or any entry in lineup.fixed { entry.track == track }

  spec after = lineup.tracks_after(change)
  spec fixed = lineup.fixed_after(change)

  claim every other in after { other.id != track.id or other.blocks == track.blocks }
  claim every entry in fixed {
    entry.track.id != track.id or entry.track.blocks == track.blocks
  }

  claim change is :remove(_)
    or any other in after { other.id == track.id }
    or any entry in fixed { entry.track.id == track.id }
}

proof fn lineup_is_sound(order: RunningOrder, now: Size) {
  claim order.lineup_at(now).is_sound(now)
}

proof fn lays_out_one_more(
  entries: [Entry],
  fixed: [Entry],
  hold: Hold,
  start: Int,
  turn: Int,
  entry: Entry,
) {
  require is_laid_out(entries, fixed, hold, start, turn) and fills_in(entry, turn, hold, fixed)
  claim is_laid_out(entries + [entry], fixed, hold, start, entry.end)
}

// Only the first ordinary track can begin before the hold, and the others begin after it.
pub proof fn only_the_song_is_held(order: RunningOrder) {
  spec entries = order.ordinary_entries()
  spec hold = order.hold

  claim every i, entry in entries {
    if i == 0 and order.start < hold.start {
      entry.start == order.start
        and hold.start < entry.start + entry.track.blocks
        and hold.start <= entry.end
        and entry.end == min(
          entry.start + entry.track.blocks + hold.end - hold.start,
          first_time(order.fixed.entries),
        )
    } else {
      hold.end <= entry.start and entry.end <= entry.start + entry.track.blocks
    }
  }

  claim every entry in order.fixed.entries {
    order.start == hold.start or hold.start <= entry.start
  }

  fixed = order.fixed.entries
  if entries.size > 0 { prove fills_in(entries[0], order.start, hold, fixed) }
}

// A song that stays on the air has a block left, and no fixed track begins before the edit.
proof fn plays_on_until_the_hold(order: RunningOrder, now: Size, change: Edit) {
  spec lineup = order.lineup_at(now)

  require lineup.allows(change, now)

  claim if lineup.plays_on(change) {
    lineup.tracks_after(change).size > 0
      and 0
        < order.blocks_before(order.unfinished(now)[0], now)
        < lineup.tracks_after(change)[0].blocks
      and every entry in lineup.fixed_after(change) { entry.start >= now }
  }

  lineup_is_sound(order, now)
  keeps_tracks(lineup, change, now)
  keeps_fixed(lineup, change, now)
  if lineup.plays_on(change) {
    playing = order.unfinished(now)[0]
    prove order.entries().has(playing) and playing.start < now < playing.end
    prove 0 < order.blocks_before(playing, now) < playing.track.blocks
    prove not lineup.is_fixed_on_air
  }
}

// A hold can be anywhere within the song that it stops.
proof fn later_hold_keeps_layout(order: RunningOrder, hold: Hold) {
  spec entries = order.ordinary_entries()
  spec fixed = order.fixed.entries

  require order.start < order.hold.start <= hold.start and hold.end <= first_time(fixed)
  require hold.end - hold.start == order.hold.end - order.hold.start
  require hold.start - order.start < entries[0].track.blocks

  claim is_laid_out(entries, fixed, hold, order.start, order.end)
}

// Delaying the tracks before the first fixed one lays them out from a later start.
proof fn delay_keeps_layout(order: RunningOrder, blocks: Size, hold: Hold, end: Int) {
  spec fixed = order.fixed.entries
  spec limit = first_time(fixed)
  spec now = order.ordinary_entries()
  spec later = order.ordinary.entries.map(entry => as_played(entry, order.delay + blocks, limit))

  require order.is_still_waiting(blocks)
  require hold.start == order.hold.start + blocks and hold.end == order.hold.end + blocks
  require can_delay(order.ordinary.entries, order.delay + blocks, limit)
  require end == if later.size > 0 { later[later.size - 1].end } else { order.start + blocks }

  claim is_laid_out(later, fixed, hold, order.start + blocks, end)

  prove every i, entry in now {
    if entry.start < limit {
      later[i].track == entry.track
        and later[i].start == entry.start + blocks
        and later[i].start < limit
        and later[i].end == min(entry.end + blocks, limit)
        and entry.end <= limit
    } else {
      later[i] == entry
    }
  }

  prove every i, entry in later {
    fills_in(entry, if i == 0 { order.start + blocks } else { later[i - 1].end }, hold, fixed)
  } by {
    still_fills_in(
      now[i],
      entry,
      if i == 0 { order.start } else { now[i - 1].end },
      if i == 0 { order.start + blocks } else { later[i - 1].end },
      order.hold,
      hold,
      fixed,
      blocks,
    )
  }
}

proof fn still_fills_in(
  was: Entry,
  entry: Entry,
  old_turn: Int,
  turn: Int,
  old_hold: Hold,
  hold: Hold,
  fixed: [Entry],
  blocks: Size,
) {
  spec limit = first_time(fixed)

  require is_timetable(fixed) and fills_in(was, old_turn, old_hold, fixed)
  require hold.start == old_hold.start + blocks and hold.end == old_hold.end + blocks
  require if was.start < limit {
    entry.track == was.track
      and turn == old_turn + blocks
      and entry.start == was.start + blocks
      and entry.start < limit
      and entry.end == min(was.end + blocks, limit)
  } else {
    entry == was and old_hold.end <= old_turn <= turn <= was.start and hold.end <= turn
  }

  claim fills_in(entry, turn, hold, fixed)
}

// An edit that's still good is still allowed, and any fixed track that was playing still is.
proof fn stays_allowed(revision: Revision, time: Size) {
  require revision.is_good_at(time)
  claim revision.before.lineup_at(time).allows(revision.change, time)
  claim time == revision.now
    or not revision.is_timed_from_now()
    or revision.after.is_still_waiting(time - revision.now)

  lineup = revision.before.lineup_at(revision.now)
  lineup_is_sound(revision.before, revision.now)
  lineup_is_sound(revision.before, time)
  keeps_fixed(lineup, revision.change, revision.now)
  after = revision.after
  prove every entry in after.fixed.entries { entry.end > time }
  if revision.change is :start(_) {
    prove after.ordinary_entries().size > 0 and after.start == revision.now
    prove every entry in after.fixed.entries { entry.start > revision.now }
    prove after.ordinary_entries()[0].start == revision.now
    prove every entry in after.fixed.entries { entry.start > time }
  }
}

// While nothing begins or ends, the song on the air plays a block at each time, or is held
// throughout.
proof fn song_moves_on_unless_held(order: RunningOrder, now: Size, time: Size) {
  require order.hold.start <= now <= time and order.lineup_at(time) == order.lineup_at(now)
  require (order.hold_at(time) > 0) == (order.hold_at(now) > 0)
  claim if order.lineup_at(now).is_on_air {
    order.blocks_before(order.unfinished(time)[0], time)
      == order.blocks_before(order.unfinished(now)[0], now)
        + if order.hold_at(now) > 0 { 0 } else { time - now }
  }

  only_the_song_is_held(order)
}

// A block is due at every time from the end of the hold until the ordinary tracks run out, and
// otherwise only in a fixed track.
pub proof fn dead_air_is_between_fixed(order: RunningOrder, time: Int) {
  require time >= order.hold.start
  claim (any entry in order.entries() { order.plays_at(entry, time) })
    == (order.hold.end <= time < order.end or is_due(order.fixed.entries, time))
  claim (any entry in order.entries() { entry.end > time })
    == (time < order.end or any entry in order.fixed.entries { entry.end > time })

  entries = order.ordinary_entries()
  only_the_song_is_held(order)

  if entries.find_where(entry => entry.end > time) is some(i) {
    prove time < order.hold.end
      or order.plays_at(entries[i], time)
      or is_due(order.fixed.entries, time)
  }
}

// Dead air is the time that the fixed tracks leave, in the hold or after the ordinary tracks.
proof fn dead_air_adds_up(order: RunningOrder, from: Int, to: Int, off_air: Int) {
  spec fixed = order.fixed.entries

  require order.hold.start <= from <= to
  require off_air == max(order.end, if fixed.size > 0 { fixed[fixed.size - 1].end } else { 0 })

  claim order.dead_air_count(from, to)
    == free_count(fixed, from, min(to, min(order.hold.end, order.end)))
      + free_count(fixed, max(from, order.end), min(to, off_air))

  if from < to {
    time = to - 1
    dead_air_adds_up(order, from, time, off_air)
    dead_air_is_between_fixed(order, time)
    is_free = not is_due(fixed, time)
    prove order.dead_air_count(from, to)
      == order.dead_air_count(from, time) + Int(order.is_dead_air(time))
    counts_alike(fixed, from, time, to, is_free)
    if time >= order.end { counts_alike(fixed, max(from, order.end), time, to, is_free) }
  }
}

// Extends a count over a run of times that are all free of fixed tracks, or of which none is.
proof fn counts_alike(fixed: [Entry], from: Int, start: Int, end: Int, is_free: Bool) {
  require from <= start
  require every time in start..end { is_due(fixed, time) != is_free }
  claim free_count(fixed, from, end)
    == free_count(fixed, from, min(start, end)) + if is_free { max(end - start, 0) } else { 0 }
}

// Extends a count over the next fixed track, and the free time before it.
proof fn counts_up_to_its_end(fixed: [Entry], from: Int, time: Int, to: Int, next: Entry) {
  require fixed.has(next) and from <= time < next.end and next.start < min(next.end, to)
  require every other in fixed { other.end <= time or other.start >= next.start }
  claim free_count(fixed, from, min(next.end, to))
    == free_count(fixed, from, min(time, to)) + max(next.start - time, 0)

  begins = max(next.start, time)
  counts_alike(fixed, from, time, begins, true)

  // The track itself adds nothing.
  counts_alike(fixed, from, begins, min(next.end, to), false)
}

proof fn keeps_the_song(before: RunningOrder, now: Size, change: Edit, after: RunningOrder) {
  require before.lineup_at(now).allows(change, now) and is_edited(before, now, change, after)
  claim every playing in before.entries() {
    not (playing.start < now < playing.end)
      or change is :start(_)
      or change == :remove(playing.track.id)
      or any entry in after.entries() {
        entry.track.id == playing.track.id
          and after.blocks_before(entry, now) == before.blocks_before(playing, now)
      }
  }

  lineup = before.lineup_at(now)
  lineup_is_sound(before, now)
  keeps_times(before, now, change, after)
  only_the_song_is_held(before)
  only_the_song_is_held(after)
  if lineup.plays_on(change) {
    keeps_tracks(lineup, change, now)
    keeps_fixed(lineup, change, now)
    playing = before.unfinished(now)[0]
    prove not lineup.is_fixed_on_air
    prove after.ordinary_entries().size > 0
      and after.ordinary_entries()[0].track.id == playing.track.id
    prove after.blocks_before(after.ordinary_entries()[0], now)
      == before.blocks_before(playing, now)
  }
}

// No edit puts the track on the air back among those that are waiting.
proof fn never_waits_again(
  before: RunningOrder,
  now: Size,
  change: Edit,
  after: RunningOrder,
  id: Int,
) {
  require before.lineup_at(now).allows(change, now) and is_edited(before, now, change, after)
  require before.is_on_air(id, now)
  claim every entry in after.entries() { entry.track.id != id or entry.start < now }

  lineup = before.lineup_at(now)
  lineup_is_sound(before, now)
  prove lineup.is_playing(id)
  if change is :start(_) {
    prove not lineup.is_fixed_on_air
    keeps_tracks(lineup, change, now)
  } else if change != :remove(id) {
    keeps_the_song(before, now, change, after)
  }
}

proof fn keeps_requests(before: RunningOrder, now: Size, change: Edit, after: RunningOrder) {
  require before.lineup_at(now).allows(change, now) and is_edited(before, now, change, after)
  claim every waiting in before.entries() {
    waiting.start < now
      or change == :remove(waiting.track.id)
      or any entry in after.entries() { entry.track.id == waiting.track.id }
  } by {
    keeps_request(before, now, change, after, waiting)
  }
}

proof fn keeps_request(
  before: RunningOrder,
  now: Size,
  change: Edit,
  after: RunningOrder,
  waiting: Entry,
) {
  require before.lineup_at(now).allows(change, now) and is_edited(before, now, change, after)
  require before.entries().has(waiting)
  claim waiting.start < now
    or change == :remove(waiting.track.id)
    or any entry in after.entries() { entry.track.id == waiting.track.id }

  if waiting.start < now or change == :remove(waiting.track.id) { return }
  lineup = before.lineup_at(now)
  lineup_is_sound(before, now)
  prove lineup.fixed.has(waiting) or before.unfinished(now).has(waiting)
  if waiting.track.id == change.subject() {
    keeps_subject(lineup, change, now, waiting.track)
  } else if before.unfinished(now).find(waiting) is some(i) {
    keeps_tracks(lineup, change, now)
    prove lineup.tracks[i] == waiting.track
    prove lineup.tracks_after(change).has(waiting.track)
  } else {
    keeps_fixed(lineup, change, now)
  }
}

proof fn keeps_times(before: RunningOrder, now: Size, change: Edit, after: RunningOrder) {
  require before.lineup_at(now).allows(change, now) and is_edited(before, now, change, after)
  claim every fixed in before.fixed.entries {
    fixed.end <= now
      or (change is :move(id, _) | :start(id) | :remove(id) and id == fixed.track.id)
      or any entry in after.fixed.entries { is_same_slot(entry, fixed) }
  }

  lineup = before.lineup_at(now)
  lineup_is_sound(before, now)
  keeps_fixed(lineup, change, now)
  prove every fixed in before.fixed.entries { fixed.end <= now or lineup.fixed.has(fixed) }
  prove if change is :add(track, _) {
    every fixed in lineup.fixed { fixed.track.id != track.id }
  }
}

// A track that has begun after an edit had begun before it, and has got just as far.
proof fn starts_nothing_in_the_past(
  before: RunningOrder,
  now: Size,
  change: Edit,
  after: RunningOrder,
) {
  require before.lineup_at(now).allows(change, now) and is_edited(before, now, change, after)
  claim every entry in after.entries() {
    entry.start >= now or any was in before.entries() {
      was.track.id == entry.track.id
        and after.blocks_before(entry, now) == before.blocks_before(was, now)
    }
  }

  lineup = before.lineup_at(now)
  lineup_is_sound(before, now)
  keeps_tracks(lineup, change, now)
  keeps_fixed(lineup, change, now)
  entries = after.ordinary_entries()
  only_the_song_is_held(before)
  only_the_song_is_held(after)
  if lineup.plays_on(change) {
    playing = before.unfinished(now)[0]
    prove not lineup.is_fixed_on_air
    prove entries.size > 0
      and entries[0].track.id == playing.track.id
      and after.blocks_before(entries[0], now) == before.blocks_before(playing, now)
  }
}

// No edit changes the length of an unfinished track.
proof fn keeps_length(
  before: RunningOrder,
  now: Size,
  change: Edit,
  after: RunningOrder,
  was: Entry,
) {
  require before.lineup_at(now).allows(change, now) and is_edited(before, now, change, after)
  require before.entries().has(was) and was.end > now
  claim every entry in after.entries() {
    entry.track.id != was.track.id or entry.track.blocks == was.track.blocks
  }

  lineup = before.lineup_at(now)
  lineup_is_sound(before, now)
  prove lineup.fixed.has(was) or before.unfinished(now).has(was)
  if was.track.id == change.subject() {
    keeps_subject(lineup, change, now, was.track)
  } else if before.unfinished(now).find(was) is some(i) {
    keeps_tracks(lineup, change, now)
    prove lineup.tracks[i] == was.track
  } else {
    keeps_fixed(lineup, change, now)
  }
}
