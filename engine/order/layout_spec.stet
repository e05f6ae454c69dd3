// What it means for an order to be laid out, and what plays when. These definitions are for claims,
// and are kept apart from the code that they check.

part of order

spec fn is_in_time_order(entries: [Entry]) -> Bool {
  every entry in entries { entry.start < entry.end } and every j in 0..entries.size {
    every i in 0..j { entries[i].end <= entries[j].start }
  }
}

spec fn has_distinct_ids(tracks: [Track]) -> Bool { tracks.all_distinct(track => track.id) }

spec fn are_distinct(tracks: [Track], fixed: [Entry]) -> Bool {
  has_distinct_ids(tracks)
    and fixed.all_distinct(entry => entry.track.id)
    and every track in tracks {
      every entry in fixed { track.id != entry.track.id }
    }
}

pub spec fn is_same_slot(a: Entry, b: Entry) -> Bool {
  a.track.id == b.track.id and a.start == b.start and a.end == b.end
}

spec fn tracks_of(entries: [Entry]) -> [Track] { entries.map(entry => entry.track) }

// Whether these tracks play in full, one after another.
spec fn is_timetable(fixed: [Entry]) -> Bool {
  is_in_time_order(fixed) and every entry in fixed { entry.end == entry.start + entry.track.blocks }
}

// Whether these ordinary tracks take their turns from `start`, and run out at `end`.
spec fn is_laid_out(entries: [Entry], fixed: [Entry], hold: Hold, start: Int, end: Int) -> Bool {
  opaque
  is_in_time_order(entries)
    and start <= end
    and end == (if entries.size > 0 { entries[entries.size - 1].end } else { start })
    and every i, entry in entries {
      fills_in(entry, if i == 0 { start } else { entries[i - 1].end }, hold, fixed)
    }
}

// Whether an ordinary track whose turn comes at `turn` begins as soon as no fixed track is playing,
// and plays until it ends or a fixed one begins. If its turn comes before the hold, it lasts that
// much longer. Otherwise it waits for the hold to end.
spec fn fills_in(entry: Entry, turn: Int, hold: Hold, fixed: [Entry]) -> Bool {
  from = if turn < hold.start { turn } else { max(turn, hold.end) }
  length = entry.track.blocks + if turn < hold.start { hold.end - hold.start } else { 0 }
  from <= entry.start < entry.end <= entry.start + length
    and is_taken(fixed, from, entry.start)
    and every other in fixed { other.end <= entry.start or entry.end <= other.start }
    and (entry.end == entry.start + length or any other in fixed { other.start == entry.end })
}

// Whether the first track can fill any time from `start` to the hold, with a block to spare.
spec fn leads_up_to(hold: Hold, start: Int, tracks: [Track], fixed: [Entry]) -> Bool {
  start == hold.start
    or (tracks.size > 0
      and start < hold.start < start + tracks[0].blocks
      and hold.start <= first_time(fixed))
}

// Whether this is the song that was on the air as the hold began.
pub spec fn RunningOrder.spans_hold(self, entry: Entry) -> Bool {
  entry.start == @start and @start < @hold.start
}

// Whether this is the song that's still held at this time, or is none and there isn't one.
pub spec fn RunningOrder.is_held_song(self, found: Entry?, time: Int) -> Bool {
  (if found is some(song) { @entries().has(song) } else { true }) and every entry in @entries() {
    (found == entry) == (@spans_hold(entry) and time < min(@hold.end, entry.end))
  }
}

// How many blocks of the hold have stopped this track by this time.
pub spec fn RunningOrder.blocks_held(self, entry: Entry, time: Int) -> Int {
  if @spans_hold(entry) and time > @hold.start { min(time, @hold.end) - @hold.start } else { 0 }
}

// How many of this track's blocks play before this time, which is the index of its next one.
pub spec fn RunningOrder.blocks_before(self, entry: Entry, time: Int) -> Int {
  if time <= entry.start { 0 } else { time - entry.start - @blocks_held(entry, time) }
}

pub spec fn RunningOrder.time_of(self, entry: Entry, index: Int) -> Int {
  stopped_at = @hold.start - entry.start
  if @spans_hold(entry) and index >= stopped_at {
    @hold.end + index - stopped_at
  } else {
    entry.start + index
  }
}

// Whether one of this track's blocks is due at this time.
pub spec fn RunningOrder.plays_at(self, entry: Entry, time: Int) -> Bool {
  entry.start <= time < entry.end and not (@spans_hold(entry) and @hold.start <= time < @hold.end)
}

spec fn is_taken(entries: [Entry], from: Int, to: Int) -> Bool {
  every time in from..to { is_due(entries, time) }
}

// Whether one of these entries is on the air at this time.
pub spec fn is_due(entries: [Entry], time: Int) -> Bool {
  any entry in entries { entry.start <= time < entry.end }
}

// Whether no block is due at this time, though a track is left.
pub spec fn RunningOrder.is_dead_air(self, time: Int) -> Bool {
  every entry in @entries() { not @plays_at(entry, time) }
    and any entry in @entries() { entry.end > time }
}

spec fn free_count(fixed: [Entry], from: Int, to: Int) -> Int {
  opaque
  range_list(from, max(from, to)).count(time => not is_due(fixed, time))
}

pub spec fn RunningOrder.dead_air_count(self, from: Int, to: Int) -> Int {
  opaque
  range_list(from, to).count(time => @is_dead_air(time))
}

// The ordinary tracks, with the times at which they play.
pub spec fn RunningOrder.ordinary_entries(self) -> [Entry] {
  @ordinary.entries.map(entry => as_played(entry, @delay, first_time(@fixed.entries)))
}

// What an entry that was laid out becomes, when the tracks before `limit` are delayed.
spec fn as_played(entry: Entry, delay: Int, limit: Int) -> Entry {
  if entry.start >= limit { return entry }
  Entry {
    ..entry,
    start: as_time(entry.start + delay),
    end: as_time(min(entry.end + delay, limit)),
  }
}

spec fn first_time(fixed: [Entry]) -> Int {
  if fixed.size > 0 { fixed[0].start } else { Int.max_value() }
}

spec fn can_delay(entries: [Entry], delay: Int, limit: Int) -> Bool {
  every entry in entries {
    if entry.start < limit {
      entry.start + delay < limit
        and entry.end <= limit
        and min(entry.end + delay, limit) <= 1 << 56
    }
  }
}

// All of the tracks, with the times at which they play.
pub spec fn RunningOrder.entries(self) -> [Entry] {
  // Each has a block that plays, and no two share an id or a time.
  claim every entry in result {
    entry.start < entry.end and @blocks_before(entry, entry.end) <= entry.track.blocks
  }

  claim every a in result {
    every b in result {
      a == b or (a.track.id != b.track.id and (a.end <= b.start or b.end <= a.start))
    }
  }

  // One that spans the hold began before all others, and has a block to go on with.
  claim every entry in result {
    if @spans_hold(entry) {
      @hold.start <= entry.end and @hold.start - entry.start < entry.track.blocks
    } else {
      @start == @hold.start or entry.start >= @hold.start
    }
  }

  proof only_the_song_is_held(self)

  @ordinary_entries() + @fixed.entries
}

// Whether this track is in the order, and hasn't finished by this time.
pub spec fn RunningOrder.has_track(self, id: Int, time: Int) -> Bool {
  any entry in @entries() { entry.track.id == id and entry.end > time }
}

pub spec fn RunningOrder.is_on_air(self, id: Int, time: Int) -> Bool {
  any entry in @entries() { entry.track.id == id and entry.start < time < entry.end }
}

// Whether an entry was found that starts no later than this one.
pub spec fn starts_by(found: Entry?, entry: Entry) -> Bool {
  found is some(first) and first.start <= entry.start
}

// Whether, this much later, any hold still ends by the first fixed time, and any fixed track that's
// playing at the start is still playing.
spec fn RunningOrder.is_still_waiting(self, blocks: Int) -> Bool {
  limit = first_time(@fixed.entries)
  @hold.end + blocks <= limit
    or (@start == @hold.end
      and (@start < limit or (@fixed.entries.size > 0 and @start + blocks < @fixed.entries[0].end)))
}

// Whether no ordinary track would be pushed as far as a fixed time by starting this much later.
spec fn RunningOrder.has_slack(self, blocks: Int) -> Bool {
  limit = first_time(@fixed.entries)
  every entry in @ordinary_entries() { entry.start >= limit or entry.start + blocks < limit }
}

// The code panics at a time that's out of range, so no claim depends on the clamp.
spec fn as_time(time: Int) -> Size { min(max(time, 0), 1 << 56) }
