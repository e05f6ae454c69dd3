// Lets an edit be worked out at one time, and made at a later one.

part of order

// An edit that has been worked out, but not yet made. Working it out takes longer in a longer
// order, so that's kept apart from making it, which doesn't.
pub type Revision {
  pub readonly before: RunningOrder,
  pub readonly now: Size,
  pub readonly change: Edit,
  pub readonly after: RunningOrder,

  // The new entry of the track that the edit is about, as it was laid out.
  subject: Entry?,
}
  claim @before.hold.start <= @now
  claim @before.lineup_at(@now).allows(@change, @now) and is_edited(@before, @now, @change, @after)
  claim match @subject {
    some(entry) => entry.track.id == @change.subject()
      and (@after.ordinary.entries + @after.fixed.entries).has(entry)
    none => every entry in @after.entries() { entry.track.id != @change.subject() }
  }

pub fn Revision.new(take before: RunningOrder, now: Size, change: Edit) -> Revision fails Refusal {
  proved require before.hold.start <= now
  claim succeeds == before.lineup_at(now).allows(change, now)
  claim if succeeds {
    result.before == before and result.now == now and result.change == change
  }

  after = before.edited(now, change)
  subject = match change.subject() {
    some(id) => find_in(after.fixed.entries, id) else find_in(after.ordinary.entries, id)
    none => none
  }

  Revision { before, now, change, after, subject }
}

fn find_in(entries: [Entry], id: Int) -> Entry? {
  entries.first_where(entry => entry.track.id == id)
}

// Returns the revision to apply once the clock has moved on to `time`, or none if it has to be
// worked out again. One that starts a track or a hold at once has that delayed, since laying the
// order out again would take as long as before.
pub fn Revision.brought_up_to(self, time: Size) -> Revision? {
  claim (result is not none) == @is_good_at(time)
  claim if result is some(current) {
    current.before == @before and current.change == @change and current.now == time
  }

  if time < @now or @before.progress_at(time) != @before.progress_at(@now) { return none }
  if @change.fixed_time() is some(fixed_for) and fixed_for < time { return none }
  if @is_crowded_out(time) { return none }
  if time == @now { return self }
  proof stays_allowed(self, time)
  proof song_moves_on_unless_held(@before, @now, time)
  after = if @starts_afresh() {
    @after.delayed(time - @now)
  } else if @change is :hold(_) {
    @after.held_later(time - @now)
  } else {
    @after
  }

  Revision { ..self, now: time, after }
}

// Whether the ordinary tracks take their times from the moment at which the edit is made.
fn Revision.starts_afresh(self) -> Bool {
  if @change is not :hold(_) { return @after.start == @after.hold.end }
  @after.start == @after.hold.start or @now < @before.hold.end
}

// Whether making it this late would push an ordinary track as far as a fixed time, or move a hold
// that lasts beyond one.
pub fn Revision.is_crowded_out(self, time: Size) -> Bool {
  if time <= @now { return false }
  late = time - @now
  (@change is :hold(_) and @after.hold.end + late > @after.first_fixed_time())
    or (@starts_afresh() and not @after.can_start_later(late))
}

// Returns how many tracks have finished by this time, whether the one after them has begun, and
// whether the show is held.
fn RunningOrder.progress_at(self, time: Size) -> (Size, Size, Bool, Bool) {
  (
    @finished_count(time),
    @fixed.entries.size - @fixed.remaining(time).size,
    @on_air(time) is not none,
    time < @hold.end,
  )
}

// Returns the new entry of this block's track, or none if that has left the order. `time` is one at
// which that track was to play.
pub fn Revision.new_entry_for(self, block: Block, time: Size) -> Entry? {
  require time >= @now
  claim match result {
    some(entry) => @after.entries().has(entry)
      and entry.track.id == block.track
      and block.index < entry.track.blocks
      and @after.time_of(entry, block.index) >= @now
    none => every entry in @after.entries() { entry.track.id != block.track }
  }

  id = block.track
  was = @before.first_unfinished(time) else panic("the revision is another show's")
  if was.track.id != id
      or block.index >= was.track.blocks
      or not (was.start <= time <= @before.due(was, block.index)) {
    panic("the revision is another show's")
  }

  spec lineup = @before.lineup_at(@now)
  proof lineup_is_sound(@before, @now)
  proof keeps_tracks(lineup, @change, @now)
  proof keeps_fixed(lineup, @change, @now)
  proof starts_nothing_in_the_past(@before, @now, @change, @after)
  proof keeps_length(@before, @now, @change, @after, was)

  // An edit moves no fixed track but its subject, and shifts any other by at most one place.
  if id == @change.subject() {
    proof keeps_subject(lineup, @change, @now, was.track)
    return @after.timed(try @subject)
  }

  if @after.fixed.remaining(time).first() is some(fixed) and fixed.track.id == id { return fixed }
  position = @before.finished_count(time) - @before.finished_count(@now)
  prove not @before.fixed.entries.has(was)
  prove was == @before.ordinary_entries()[@before.finished_count(time)]
  prove lineup.tracks[position] == was.track
  prove every i, entry in @after.ordinary.entries { entry.track == lineup.tracks_after(@change)[i] }
  entries = @after.ordinary.entries
  @after.timed(try find_in(entries[max(position - 1, 0)..min(position + 2, entries.size)], id))
}

// Whether this track, which was on the air, still is after the edit. If not, it has left the order.
pub fn Revision.leaves_on_air(self, id: Int) -> Bool {
  claim if result { @after.is_on_air(id, @now) } else { not @after.has_track(id, @now) }

  if @before.on_air(@now) != id { panic("the revision is another show's") }
  proof never_waits_again(@before, @now, @change, @after, id)
  @after.on_air(@now) == id
}
