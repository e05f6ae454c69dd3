// Makes an edit on a draft of the unfinished tracks, which is then laid out as a new order.

part of order

// Returns the order as it is after an edit that's made just before the block at `now` plays.
fn RunningOrder.edited(self, now: Size, change: Edit) -> RunningOrder fails Refusal {
  claim succeeds == @lineup_at(now).allows(change, now)
  claim if succeeds { is_edited(self, now, change, result) }

  finished = @finished_count(now)
  first = @ordinary.entries.get(finished).map(entry => @timed(entry))
  var draft = Draft {
    tracks: @ordinary.entries[finished..].map(entry => entry.track),
    played: if first is some(entry) { @played_by(entry, now) } else { 0 },
    hold_left: @hold.left(now),
    fixed: copy @fixed.remaining(now),
    now,
  }

  proof lineup_is_sound(self, now)
  prove draft.lineup() == @lineup_at(now)
  draft.apply(change)
  proof plays_on_until_the_hold(self, now, change)
  hold = Hold { start: now, end: now + draft.hold_left }
  lay_out(draft.tracks, now - draft.played, hold, take draft.fixed, @edition + 1)
}

// The unfinished tracks during an edit. `played` is how many blocks of the first ordinary one have
// played. A draft is thrown away if the edit is refused.
type Draft { tracks: List<Track>, played: Size, hold_left: Size, fixed: List<Entry>, now: Size }

fn Draft.apply(edit self, change: Edit) fails Refusal {
  proved require @lineup().is_sound(@now)
  spec before = (old self).lineup()

  claim succeeds == before.allows(change, old @now)
  claim if succeeds {
    @tracks == before.tracks_after(change) and @fixed == before.fixed_after(change)
  }

  claim if succeeds {
    @played == if before.drops_song(change) { 0 } else { old @played }
  }

  claim if succeeds { @hold_left == hold_after(old @hold_left, change) }
  claim if succeeds { @lineup().is_sound(@now) and @now == old @now }

  match change {
    :add(track, place) => {
      if @position_of(track.id) is not none or @fixed_position_of(track.id) is not none {
        fail :duplicate_track(track.id)
      }

      @put(track, place)
    }
    :move(id, :before(other)) if other == id => _ = @position_before(id)
    :move(id, place) => {
      @check_not_on_air(id)
      @put(@pull(id), place)
    }
    :remove(id) => _ = @pull(id)
    :start(id) => {
      @check_not_on_air(id)
      track = @pull(id)
      if @fixed.first() is some(due) and due.start <= @now { fail :in_the_way(due.track.id) }
      if @played > 0 { @tracks[0] = track } else { @tracks.insert(0, track) }
      @played = 0
      @hold_left = 0
    }
    :set_standby(id, is_on_standby) => if @fixed_position_of(id) is some(position) {
      @fixed[position].track.is_on_standby = is_on_standby
    } else {
      @tracks[@position_of(id) else fail :unknown_track(id)].is_on_standby = is_on_standby
    }
    :hold(blocks) => @hold_left = blocks
  }
}

// Takes a track out of the order.
fn Draft.pull(edit self, id: Int) -> Track fails Refusal {
  if @fixed_position_of(id) is some(position) { return @fixed.remove(position).track }
  position = @position_of(id) else fail :unknown_track(id)
  if position == 0 { @played = 0 }
  @tracks.remove(position)
}

fn Draft.put(edit self, track: Track, place: Place) fails Refusal {
  match place {
    :next => @tracks.insert(if @played > 0 { 1 } else { 0 }, track)
    :before(id) => @tracks.insert(@position_before(id), track)
    :last => @tracks.push(track)
    :at(time) => @fix(track, time)
  }
}

fn Draft.fix(edit self, track: Track, time: Int) fails Refusal {
  if time < @now or time - @now >= horizon { fail :bad_time(time) }
  entry = Entry { track, start: time, end: time + track.blocks }
  position = @fixed.find_where(other => other.end > time) else @fixed.size
  if @fixed.get(position) is some(other) and other.start < entry.end {
    fail :in_the_way(other.track.id)
  }

  @fixed.insert(position, entry)
}

fn Draft.position_before(self, id: Int) -> Size fails Refusal {
  @check_not_on_air(id)
  if @fixed_position_of(id) is not none { fail :in_the_way(id) }
  @position_of(id) else fail :unknown_track(id)
}

fn Draft.check_not_on_air(self, id: Int) fails Refusal {
  if (@played > 0 and @tracks[0].id == id)
      or (@fixed.first() is some(first) and first.start < @now and first.track.id == id) {
    fail :already_on_air(id)
  }
}

fn Draft.position_of(self, id: Int) -> Size? { @tracks.find_where(track => track.id == id) }

fn Draft.fixed_position_of(self, id: Int) -> Size? {
  @fixed.find_where(entry => entry.track.id == id)
}

// What no edit does, whenever it's made and however long it took to work out.
pub proof fn edits_do_no_harm(before: RunningOrder, now: Size, change: Edit, after: RunningOrder) {
  require before.lineup_at(now).allows(change, now) and is_edited(before, now, change, after)

  // Listeners never hear a song jump, even across a hold, and it's only dropped if it's removed or
  // another is started.
  claim every playing in before.entries() {
    not (playing.start < now < playing.end)
      or change is :start(_)
      or change == :remove(playing.track.id)
      or any entry in after.entries() {
        entry.track.id == playing.track.id
          and after.blocks_before(entry, now) == before.blocks_before(playing, now)
      }
  }

  // No request is lost, unless it's the one that's removed.
  claim every waiting in before.entries() {
    waiting.start < now
      or change == :remove(waiting.track.id)
      or any entry in after.entries() { entry.track.id == waiting.track.id }
  }

  // A fixed track keeps its times, unless that very track is moved, started or removed.
  claim every fixed in before.fixed.entries {
    fixed.end <= now
      or (change is :move(id, _) | :start(id) | :remove(id) and id == fixed.track.id)
      or any entry in after.fixed.entries { is_same_slot(entry, fixed) }
  }

  keeps_the_song(before, now, change, after)
  keeps_requests(before, now, change, after)
  keeps_times(before, now, change, after)
}
