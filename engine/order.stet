// The running order, laid out on a clock that counts blocks. An order doesn't change as time
// passes, only when it's edited.
//
// This file has the order itself, and answers what plays when. Its parts are:
// - types: the tracks, edits and refusals that callers use.
// - layout: gives the tracks their times.
// - draft: makes an edit, or refuses it.
// - revision: keeps an edit that has been worked out, and brings it up to a later time.
// - layout_spec and edit_spec: the definitions that the claims use.

part order/types, order/layout, order/draft, order/revision
part order/layout_spec, order/edit_spec, proofs/order

// A track, with the times at which it goes on the air and comes off. A held song stays on the air,
// so its entry spans the hold.
pub data Entry { track: Track, start: Size, end: Size }

// The times at which no ordinary track plays. If the show isn't held, these two are equal.
pub data Hold { start: Size, end: Size } where start <= end

// How many of its blocks are still to come at this time.
pub fn Hold.left(self, now: Size) -> Size { max(@end - now, 0) }

fn Hold.later(self, blocks: Size) -> Hold { Hold { start: @start + blocks, end: @end + blocks } }

// Tracks that play one after another.
pub type Lane {
  pub readonly entries: List<Entry>,

  // A copy of the entries that are on standby, so that planning needn't search a long show for
  // them.
  standby: List<Entry>,
}
  claim is_in_time_order(@entries)
  claim @standby == @entries.filter(entry => entry.track.is_on_standby)

pub fn Lane.new(take entries: List<Entry>) -> Lane {
  proved require is_in_time_order(entries)

  Lane { standby: entries.filter(entry => entry.track.is_on_standby), entries }
}

pub type RunningOrder {
  // The lanes are frozen, so that copying an order doesn't cost more in a long show.
  pub readonly fixed: Frozen<Lane>,

  // These times are those that were laid out, so read each entry through `timed`.
  ordinary: Frozen<Lane>,

  // How much later than that the tracks before the first fixed one play, because the edit that
  // started them was slow. The last of them loses that time at the cut, so no other track moves.
  delay: Size,

  // The time from which the ordinary tracks are laid out, and the time at which they run out.
  pub readonly start: Size,
  pub readonly end: Size,

  // Each edit lays out what's left of the hold afresh, as if the song on the air had played without
  // a break until then. So an order has just the one.
  pub readonly hold: Hold,

  // How many edits led to this order. That tells a show's orders apart without comparing them.
  pub readonly edition: Size,
}
  // Ordinary tracks play back to back, in the time that the hold and the fixed ones leave.
  claim is_laid_out(@ordinary_entries(), @fixed.entries, @hold, @start, @end)

  // If any of them plays before the hold, that's a single song, which hadn't finished.
  claim leads_up_to(@hold, @start, tracks_of(@ordinary_entries()), @fixed.entries)

  // Fixed tracks are never cut, and never overlap.
  claim is_timetable(@fixed.entries)

  // No track is in the order twice.
  claim are_distinct(tracks_of(@ordinary_entries()), @fixed.entries)

  // The delay pushes no track as far as a fixed time.
  claim can_delay(@ordinary.entries, @delay, first_time(@fixed.entries))

// Returns an entry that was laid out, with the times at which it really plays.
fn RunningOrder.timed(self, entry: Entry) -> Entry {
  claim result == as_played(entry, @delay, first_time(@fixed.entries))

  limit = @first_fixed_time()
  if entry.start >= limit { return entry }
  Entry { ..entry, start: entry.start + @delay, end: min(entry.end + @delay, limit) }
}

// Returns the time that was laid out for what really happens at this one.
fn RunningOrder.untimed(self, time: Int) -> Int {
  if time < @first_fixed_time() { time - @delay } else { time }
}

fn RunningOrder.first_fixed_time(self) -> Int { @fixed.entries.first()?.start else Int.max_value() }

// Returns how long the hold stops this track for. That's 0 unless it's the song that was on the
// air.
pub fn RunningOrder.held_for(self, entry: Entry) -> Size {
  claim result == @blocks_held(entry, @hold.end)

  if entry.start == @start and @start < @hold.start { @hold.end - @hold.start } else { 0 }
}

// Returns how many of this track's blocks play before a time that's no later than its end.
pub fn RunningOrder.played_by(self, entry: Entry, time: Size) -> Size {
  claim result == @blocks_before(entry, time)

  held = min(max(time - @hold.start, 0), @held_for(entry))
  max(time - entry.start - held, 0)
}

// Returns the time at which this block of a track plays, or would if the track weren't cut.
pub fn RunningOrder.due(self, entry: Entry, index: Size) -> Size {
  claim result == @time_of(entry, index)
  claim @blocks_before(entry, result) == index and @blocks_before(entry, result + 1) == index + 1

  without_hold = entry.start + index
  if without_hold < @hold.start { without_hold } else { without_hold + @held_for(entry) }
}

// Returns how many of this track's blocks are beyond a cut.
pub fn RunningOrder.cut_off(self, entry: Entry) -> Size {
  entry.track.blocks - @played_by(entry, entry.end)
}

// Returns the ordinary entries that haven't finished by this time.
pub fn RunningOrder.remaining(self, time: Size) -> List<Entry> {
  claim result == @unfinished(time)

  @ordinary.entries[@finished_count(time)..].map(entry => @timed(entry))
}

// Returns the entries that, as they were laid out, haven't finished by this time.
pub fn Lane.remaining(self, time: Size) -> [Entry] {
  claim result == @entries[@entries.size - result.size..]
  claim every i, entry in @entries { (i >= @entries.size - result.size) == (entry.end > time) }

  @entries[@entries.partition_point(entry => entry.end <= time)..]
}

// Returns how many ordinary tracks have finished by this time.
fn RunningOrder.finished_count(self, time: Size) -> Size {
  claim result <= @ordinary_entries().size
  claim every i, entry in @ordinary_entries() { (i < result) == (entry.end <= time) }

  laid_out = @untimed(time)
  @ordinary.entries.partition_point(entry => entry.end <= laid_out)
}

// Returns the first entry that hasn't finished by this time.
pub fn RunningOrder.first_unfinished(self, time: Size) -> Entry? {
  claim if result is some(first) { @entries().has(first) and first.end > time }
  claim every entry in @entries() { entry.end <= time or starts_by(result, entry) }

  ordinary = @ordinary.entries.get(@finished_count(time)).map(entry => @timed(entry))
  earlier(ordinary, @fixed.remaining(time).first())
}

// Returns the id of the track that has begun by this time, and hasn't finished.
pub fn RunningOrder.on_air(self, time: Size) -> Int? {
  claim if result is some(id) { @is_on_air(id, time) }
  claim every entry in @entries() {
    not (entry.start < time < entry.end) or result == entry.track.id
  }

  if @first_unfinished(time) is some(first) and first.start < time { first.track.id } else { none }
}

// Returns the song that a hold has stopped, unless it has gone on or been cut by this time.
pub fn RunningOrder.held_song(self, time: Size) -> Entry? {
  claim @is_held_song(result, time)

  proof only_the_song_is_held(self)
  song = @timed(try @ordinary.entries.first())
  if @start < @hold.start and time < min(@hold.end, song.end) { song } else { none }
}

// Returns the first ordinary entry that starts after this time.
pub fn RunningOrder.next_after(self, time: Size) -> Entry? {
  claim if result is some(next) { @ordinary_entries().has(next) and next.start > time }
  claim every entry in @ordinary_entries() { entry.start <= time or starts_by(result, entry) }

  @first_after(@ordinary.entries, time)
}

// Returns the first entry that's on standby, and that starts after this time.
pub fn RunningOrder.standby_after(self, time: Int) -> Entry? {
  claim if result is some(first) { @entries().has(first) and first.start > time }
  claim every entry in @entries() {
    if entry.track.is_on_standby and entry.start > time { starts_by(result, entry) }
  }

  earlier(@first_after(@ordinary.standby, time), @first_after(@fixed.standby, time))
}

// Returns the time at which no track is left.
pub fn RunningOrder.off_air_time(self) -> Size {
  claim every entry in @entries() { entry.end <= result }
  claim result == @start or any entry in @entries() { entry.end == result }

  max(@end, @fixed.entries.last()?.end else 0)
}

// Returns how many blocks are dead air, from one time up to another.
pub fn RunningOrder.dead_air(self, from: Size, to: Size) -> Size {
  proved require @hold.start <= from <= to
  claim result == @dead_air_count(from, to)

  proof dead_air_adds_up(self, from, to, @off_air_time())
  during_hold = @unfixed_count(from, min(to, min(@hold.end, @end)))
  during_hold + @unfixed_count(max(from, @end), min(to, @off_air_time()))
}

// Returns how many blocks no fixed track has, from one time up to another.
fn RunningOrder.unfixed_count(self, from: Size, to: Size) -> Size {
  claim result == free_count(@fixed.entries, from, to)

  var count = 0, time = from
  waiting = @fixed.remaining(from)
  for at, entry in waiting {
    invariant time >= from and every i, other in @fixed.entries {
      (i < @fixed.entries.size - waiting.size + at) == (other.end <= time)
    }

    invariant count == free_count(@fixed.entries, from, min(time, to))

    if entry.start >= to { break }
    proof counts_up_to_its_end(@fixed.entries, from, time, to, entry)
    count += max(entry.start - time, 0)
    time = entry.end
  }

  proof counts_alike(@fixed.entries, from, time, to, true)
  count + max(to - time, 0)
}

fn earlier(a: Entry?, b: Entry?) -> Entry? {
  if a is some(first) and b is some(second) and second.start < first.start { b } else { a else b }
}

fn RunningOrder.first_after(self, entries: [Entry], time: Int) -> Entry? {
  proved require is_in_time_order(entries)
    and can_delay(entries, @delay, first_time(@fixed.entries))
  claim if result is some(first) {
    first.start > time and any entry in entries {
      first == as_played(entry, @delay, first_time(@fixed.entries))
    }
  }

  claim every entry in entries {
    as_played(entry, @delay, first_time(@fixed.entries)).start <= time
      or starts_by(result, as_played(entry, @delay, first_time(@fixed.entries)))
  }

  laid_out = @untimed(time)
  @timed(try entries.get(entries.partition_point(entry => entry.start <= laid_out)))
}

// Between edits, each track goes through its blocks one by one from the first, and moves on only as
// they play. Nothing stops one but the hold, and that stops every ordinary track and no fixed one.
pub proof fn holds_skip_nothing(order: RunningOrder, time: Size) {
  claim every entry in order.entries() {
    order.blocks_before(entry, entry.start) == 0
      and (time >= entry.end
        or order.blocks_before(entry, time + 1)
          == order.blocks_before(entry, time) + Int(order.plays_at(entry, time)))
  }

  claim every entry in order.ordinary_entries() {
    order.plays_at(entry, time)
      == (entry.start <= time < entry.end and not (order.hold.start <= time < order.hold.end))
  }

  claim every entry in order.fixed.entries {
    order.plays_at(entry, time) == (entry.start <= time < entry.end)
  }

  only_the_song_is_held(order)
}
