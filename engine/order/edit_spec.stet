// Which edits are allowed, and what each does. These definitions are for claims, and are kept apart
// from the code that they check.

part of order

// Whether `after` is what this edit makes of `before`, just before the block at `now` plays. An
// ordinary track that stays on the air keeps its place in its blocks, and otherwise the first has
// its turn as soon as no hold is left.
pub spec fn is_edited(before: RunningOrder, now: Size, change: Edit, after: RunningOrder) -> Bool {
  lineup = before.lineup_at(now)
  left = hold_after(before.hold_at(now), change)
  after.edition == before.edition + 1
    and tracks_of(after.ordinary_entries()) == lineup.tracks_after(change)
    and after.fixed.entries == lineup.fixed_after(change)
    and after.hold.start <= now
    and after.hold_at(now) == left
    and if lineup.plays_on(change) {
      after.start < after.hold.start
        and after.first_played(now) == before.blocks_before(before.unfinished(now)[0], now)
    } else {
      after.start == after.hold.start and (left > 0 or after.start == now)
    }
}

// How many blocks of a hold an edit leaves.
spec fn hold_after(left: Int, change: Edit) -> Int {
  match change {
    :hold(blocks) => blocks
    :start(_) => 0
    else => left
  }
}

spec fn RunningOrder.hold_at(self, now: Int) -> Int {
  if now < @hold.end { @hold.end - now } else { 0 }
}

// How many blocks the first track has played, if it was on the air as the hold began.
spec fn RunningOrder.first_played(self, now: Int) -> Int {
  @hold.start - @start + max(now - @hold.end, 0)
}

// The unfinished tracks of each kind at some moment, and whether the first of each has begun.
pub spec data Lineup {
  tracks: List<Track>,
  is_on_air: Bool,
  fixed: List<Entry>,
  is_fixed_on_air: Bool,
}

spec fn RunningOrder.unfinished(self, now: Size) -> [Entry] {
  @ordinary_entries()[@finished_count(now)..]
}

spec fn Draft.lineup(self) -> Lineup {
  Lineup {
    tracks: @tracks,
    is_on_air: @played > 0,
    fixed: @fixed,
    is_fixed_on_air: @fixed.size > 0 and @fixed[0].start < @now,
  }
}

pub spec fn RunningOrder.lineup_at(self, now: Size) -> Lineup {
  unfinished = @unfinished(now)
  fixed = @fixed.remaining(now)
  Lineup {
    tracks: tracks_of(unfinished),
    is_on_air: unfinished.size > 0 and unfinished[0].start < now,
    fixed,
    is_fixed_on_air: fixed.size > 0 and fixed[0].start < now,
  }
}

spec fn Lineup.is_sound(self, now: Int) -> Bool {
  are_distinct(@tracks, @fixed)
    and is_timetable(@fixed)
    and every entry in @fixed { entry.end > now }
    and (@tracks.size > 0 or not @is_on_air)
    and @is_fixed_on_air == (@fixed.size > 0 and @fixed[0].start < now)
}

pub spec fn Lineup.allows(self, change: Edit, now: Int) -> Bool {
  match change {
    :add(track, place) => @track(track.id) is none and @has_place(track, place, now)
    :move(id, place) =>
      @track(id) is some(track) and not @is_playing(id) and @has_place(track, place, now)
    :start(id) => @track(id) is not none and not @is_playing(id) and @is_free(id, now, now + 1)
    :remove(id) | :set_standby(id, _) => @track(id) is not none
    :hold(_) => true
  }
}

spec fn Lineup.track(self, id: Int) -> Track? {
  if @fixed.find_where(entry => entry.track.id == id) is some(at) { return @fixed[at].track }
  if @tracks.find_where(track => track.id == id) is some(at) { @tracks[at] } else { none }
}

spec fn Lineup.is_playing(self, id: Int) -> Bool {
  (@is_on_air and @tracks.size > 0 and @tracks[0].id == id)
    or (@is_fixed_on_air and @fixed.size > 0 and @fixed[0].track.id == id)
}

// Whether no fixed track but this one plays between these times.
spec fn Lineup.is_free(self, id: Int, start: Int, end: Int) -> Bool {
  every other in @fixed {
    other.track.id == id or other.end <= start or end <= other.start
  }
}

spec fn Lineup.has_place(self, track: Track, place: Place, now: Int) -> Bool {
  match place {
    :next | :last => true
    :before(id) => not @is_playing(id) and any other in @tracks { other.id == id }
    :at(time) => now <= time < now + (1 << 32) and @is_free(track.id, time, time + track.blocks)
  }
}

// Whether this edit drops the rest of the ordinary track that's on the air.
spec fn Lineup.drops_song(self, change: Edit) -> Bool {
  change is :start(_) or (change is :remove(id) and @tracks.size > 0 and @tracks[0].id == id)
}

spec fn Lineup.plays_on(self, change: Edit) -> Bool { @is_on_air and not @drops_song(change) }

// The ordinary tracks that an allowed edit leaves, in order.
spec fn Lineup.tracks_after(self, change: Edit) -> [Track] {
  if change is :add(track, place) { return @with_track(track, place) }
  subject = change.subject() else return @tracks
  track = @track(subject) else return @tracks
  at = @tracks.find_where(other => other.id == track.id)
  others = if at is some(i) { Lineup { ..self, tracks: @tracks.without(i) } } else { self }
  match change {
    :move(id, place) => if place == :before(id) { @tracks } else { others.with_track(track, place) }
    :start(_) => [track] + others.tracks[others.first_waiting()..]
    :set_standby(_, is_on_standby) => if at is some(i) {
      @tracks.with_item_at(i, Track { ..track, is_on_standby })
    } else {
      @tracks
    }
    else => others.tracks
  }
}

spec fn Lineup.with_track(self, track: Track, place: Place) -> [Track] {
  at = match place {
    :next => @first_waiting()
    :before(id) => @tracks.find_where(other => other.id == id) else @tracks.size
    :last => @tracks.size
    :at(_) => return @tracks
  }

  @tracks[..at] + [track] + @tracks[at..]
}

spec fn Lineup.first_waiting(self) -> Int {
  if @is_on_air and @tracks.size > 0 { 1 } else { 0 }
}

// The fixed tracks that an allowed edit leaves, in order.
spec fn Lineup.fixed_after(self, change: Edit) -> [Entry] {
  at = @fixed.find_where(entry => entry.track.id == change.subject())
  others = if at is some(i) { @fixed.without(i) } else { @fixed }
  match change {
    :add(track, :at(time)) => with_fixed(others, track, time)
    :move(id, :at(time)) => if @track(id) is some(track) {
      with_fixed(others, track, time)
    } else {
      others
    }
    :set_standby(_, is_on_standby) => if at is some(i) {
      @fixed.with_item_at(i, Entry {
        ..@fixed[i],
        track: Track { ..@fixed[i].track, is_on_standby },
      })
    } else {
      others
    }
    else => others
  }
}

spec fn with_fixed(fixed: [Entry], track: Track, time: Int) -> [Entry] {
  start = as_time(time)
  end = as_time(time + track.blocks)
  at = fixed.find_where(other => other.end > time) else fixed.size
  fixed[..at] + [Entry { track, start, end }] + fixed[at..]
}

// Whether an edit can be made at `time` as it was worked out. No track or hold has begun or ended,
// no time that it fixes has passed, a late hold ends by the first fixed time, and starting late
// pushes no track as far as that.
pub spec fn Revision.is_good_at(self, time: Size) -> Bool {
  time >= @now
    and @before.lineup_at(time) == @before.lineup_at(@now)
    and not (@change is :add(_, :at(at)) | :move(_, :at(at)) and at < time)
    and (@before.hold_at(time) > 0) == (@before.hold_at(@now) > 0)
    and not (@change is :hold(blocks)
      and time > @now
      and time + blocks > first_time(@after.fixed.entries))
    and (not @is_timed_from_now() or @after.has_slack(time - @now))
}

// Whether the ordinary tracks would play later if the edit were made later.
spec fn Revision.is_timed_from_now(self) -> Bool {
  plays_on = @before.lineup_at(@now).plays_on(@change)
  was_held = @before.hold_at(@now) > 0
  match @change {
    :start(_) => true
    :hold(_) => was_held or not plays_on
    else => not was_held and not plays_on
  }
}
