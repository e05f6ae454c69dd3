// The running order, laid out on a clock that counts blocks. An order doesn't change as time
// passes, only when it's edited.

part proofs/order

// The limit keeps a show's length far from overflow. It's over a year of 10 ms blocks.
pub type Length = Int where 1 <= it < 1 << 32

// How many blocks the show can be held for.
pub type HoldLength = Int where 0 <= it < 1 << 32

// The id names both the track's place in the order and its audio in storage.
pub data Track { id: Int, blocks: Length, is_on_standby: Bool = false }

// One block of a track's audio. The first has index 0.
pub data Block { track: Int, index: Size }

// A track can be fixed for any time that's fewer than this many blocks ahead.
const horizon = 1 << 32

// Places are named by tracks and not by positions, which shift as tracks finish.
pub type Place =
  // First among the ordinary tracks that aren't on the air.
  | next
  | before(Int)
  | last

  // Fixes the track at this time of the show. A track in any other place is ordinary.
  | at(Int)

pub type Edit =
  | add(Track, Place)
  | move(Int, Place)

  // Removing the track that's on the air skips the rest of it.
  | remove(Int)

  // Plays this track now, as an ordinary one, and drops the rest of the one that's on the air.
  | start(Int)
  | set_standby(Int, Bool)

  // Stops the ordinary tracks for this many blocks, in place of what's left of any earlier hold.
  | hold(HoldLength)

// The id of the track that an edit is about, if there is one.
fn Edit.subject(self) -> Int? {
  match self {
    :add(track, _) => track.id
    :move(id, _) | :remove(id) | :start(id) | :set_standby(id, _) => id
    :hold(_) => none
  }
}

// The time for which an edit fixes its track, if it does.
fn Edit.fixed_time(self) -> Int? {
  if self is :add(_, :at(time)) | :move(_, :at(time)) { time } else { none }
}

// Why an edit was refused. Each case but `bad_time` has the id of the track that's at fault.
pub type Refusal =
  | unknown_track(Int)
  | duplicate_track(Int)
  | already_on_air(Int)

  // This time has passed, or is 2^32 or more blocks ahead.
  | bad_time(Int)

  // The earliest fixed track that the edit would overlap, go before or cut short.
  | in_the_way(Int)

pub Refusal is Shown {
  fn text(self) -> Text {
    match self {
      :unknown_track(id) => "track {id} isn't in the running order"
      :duplicate_track(id) => "track {id} is already in the running order"
      :already_on_air(id) => "track {id} is already on the air"
      :bad_time(time) => "time {time} has passed, or is too far ahead"
      :in_the_way(id) => "fixed track {id} is in the way"
    }
  }
}

// A track, with the times at which it goes on the air and comes off. A held song stays on the air,
// so its entry spans the hold.
pub data Entry { track: Track, start: Size, end: Size }

// The times at which no ordinary track plays. If the show isn't held, these two are equal.
pub data Hold { start: Size, end: Size } where start <= end

// How many of its blocks are still to come at this time.
pub fn Hold.left(self, now: Size) -> Size { max(@end - now, 0) }

fn Hold.later(self, blocks: Size) -> Hold { Hold { start: @start + blocks, end: @end + blocks } }

// Tracks that play one after another.
pub type Lane {
  pub readonly entries: List<Entry>,

  // A copy of the entries that are on standby, so that planning needn't search a long show for
  // them.
  standby: List<Entry>,
}
  claim is_in_time_order(@entries)
  claim @standby == @entries.filter(entry => entry.track.is_on_standby)

pub fn Lane.new(take entries: List<Entry>) -> Lane {
  proved require is_in_time_order(entries)

  Lane { standby: entries.filter(entry => entry.track.is_on_standby), entries }
}

pub type RunningOrder {
  // The lanes are frozen, so that copying an order doesn't cost more in a long show.
  pub readonly fixed: Frozen<Lane>,

  // These times are those that were laid out, so read each entry through `timed`.
  ordinary: Frozen<Lane>,

  // How much later than that the tracks before the first fixed one play, because the edit that
  // started them was slow. The last of them loses that time at the cut, so no other track moves.
  delay: Size,

  // The time from which the ordinary tracks are laid out, and the time at which they run out.
  pub readonly start: Size,
  pub readonly end: Size,

  // Each edit lays out what's left of the hold afresh, as if the song on the air had played without
  // a break until then. So an order has just the one.
  pub readonly hold: Hold,

  // How many edits led to this order. That tells a show's orders apart without comparing them.
  pub readonly edition: Size,
}
  // Ordinary tracks play back to back, in the time that the hold and the fixed ones leave.
  claim is_laid_out(@ordinary_entries(), @fixed.entries, @hold, @start, @end)

  // If any of them plays before the hold, that's a single song, which hadn't finished.
  claim leads_up_to(@hold, @start, tracks_of(@ordinary_entries()), @fixed.entries)

  // Fixed tracks are never cut, and never overlap.
  claim is_timetable(@fixed.entries)

  // No track is in the order twice.
  claim are_distinct(tracks_of(@ordinary_entries()), @fixed.entries)

  // The delay pushes no track as far as a fixed time.
  claim can_delay(@ordinary.entries, @delay, first_time(@fixed.entries))

// Returns an entry that was laid out, with the times at which it really plays.
fn RunningOrder.timed(self, entry: Entry) -> Entry {
  claim result == as_played(entry, @delay, first_time(@fixed.entries))

  limit = @first_fixed_time()
  if entry.start >= limit { return entry }
  Entry { ..entry, start: entry.start + @delay, end: min(entry.end + @delay, limit) }
}

// Returns the time that was laid out for what really happens at this one.
fn RunningOrder.untimed(self, time: Int) -> Int {
  if time < @first_fixed_time() { time - @delay } else { time }
}

fn RunningOrder.first_fixed_time(self) -> Int { @fixed.entries.first()?.start else Int.max_value() }

// Returns how long the hold stops this track for. That's 0 unless it's the song that was on the
// air.
pub fn RunningOrder.held_for(self, entry: Entry) -> Size {
  claim result == @blocks_held(entry, @hold.end)

  if entry.start == @start and @start < @hold.start { @hold.end - @hold.start } else { 0 }
}

// Returns how many of this track's blocks play before a time that's no later than its end.
pub fn RunningOrder.played_by(self, entry: Entry, time: Size) -> Size {
  claim result == @blocks_before(entry, time)

  held = min(max(time - @hold.start, 0), @held_for(entry))
  max(time - entry.start - held, 0)
}

// Returns the time at which this block of a track plays, or would if the track weren't cut.
pub fn RunningOrder.due(self, entry: Entry, index: Size) -> Size {
  claim result == @time_of(entry, index)
  claim @blocks_before(entry, result) == index and @blocks_before(entry, result + 1) == index + 1

  without_hold = entry.start + index
  if without_hold < @hold.start { without_hold } else { without_hold + @held_for(entry) }
}

// Returns how many of this track's blocks are beyond a cut.
pub fn RunningOrder.cut_off(self, entry: Entry) -> Size {
  entry.track.blocks - @played_by(entry, entry.end)
}

// Whether the ordinary tracks could start this much later, with none pushed as far as a fixed time.
// Otherwise every track after that would move too.
fn RunningOrder.can_start_later(self, blocks: Size) -> Bool {
  claim result == @has_slack(blocks)

  (entries, limit) = (@ordinary.entries[..], @first_fixed_time())
  last = entries[..entries.partition_point(entry => entry.start < limit)].last() else return true
  last.start + @delay + blocks < limit
}

// Returns the order with its ordinary tracks laid out from this much later. That takes no longer in
// a long show.
fn RunningOrder.delayed(self, blocks: Size) -> RunningOrder {
  proved require @has_slack(blocks) and @is_still_waiting(blocks)
  claim tracks_of(result.ordinary_entries()) == tracks_of(@ordinary_entries())
    and result.ordinary == @ordinary
    and result.fixed == @fixed
    and result.start == @start + blocks
    and result.hold.start == @hold.start + blocks
    and result.hold.end == @hold.end + blocks
    and result.edition == @edition

  limit = @first_fixed_time()
  end: Size = match @ordinary.entries.last() {
    some(last) => if last.start < limit { min(@end + blocks, limit) } else { @end }
    none => @end + blocks
  }

  hold = @hold.later(blocks)
  proof delay_keeps_layout(self, blocks, hold, end)
  RunningOrder { ..self, delay: @delay + blocks, start: @start + blocks, end, hold }
}

// Returns the order with the song on the air stopped this many blocks later. Its hold is just as
// long, so no track's times change.
fn RunningOrder.held_later(self, blocks: Size) -> RunningOrder {
  proved require @start < @hold.start and @hold.end + blocks <= first_time(@fixed.entries)
  proved require @hold.start + blocks - @start < @ordinary_entries()[0].track.blocks
  claim identical(result, RunningOrder { ..self, hold: result.hold })
  claim result.hold.start == @hold.start + blocks and result.hold.end == @hold.end + blocks

  hold = @hold.later(blocks)
  proof later_hold_keeps_layout(self, hold)
  RunningOrder { ..self, hold }
}

pub fn RunningOrder.new(tracks: [Track]) -> RunningOrder fails Refusal {
  claim succeeds == has_distinct_ids(tracks)
  claim if succeeds {
    tracks_of(result.entries()) == tracks
      and result.start == 0
      and result.fixed.entries.is_empty()
      and result.hold.end == 0
  }

  var ids = Set<Int>()
  for at, track in tracks {
    // The set has just the ids of the tracks so far.
    invariant every i in 0..at { ids.has(tracks[i].id) }
    invariant every id in ids {
      any i in 0..at { tracks[i].id == id }
    }

    if ids.has(track.id) { fail :duplicate_track(track.id) }
    ids.add(track.id)
  }

  lay_out(tracks, 0, Hold { start: 0, end: 0 }, [], edition: 0)
}

// Lays ordinary tracks out from `start`, around the hold and the fixed ones.
fn lay_out(
  tracks: [Track],
  start: Size,
  hold: Hold,
  take fixed: List<Entry>,
  edition: Size,
) -> RunningOrder {
  proved require are_distinct(tracks, fixed) and is_timetable(fixed)
  proved require every entry in fixed { entry.end > start }
  proved require leads_up_to(hold, start, tracks, fixed)
  claim tracks_of(result.ordinary_entries()) == tracks
    and result.fixed.entries == old fixed
    and result.start == start
    and result.hold == hold
    and result.edition == edition

  var entries = List<Entry>(), time = start, passed = 0
  entries.reserve(tracks.size)
  for at, track in tracks {
    invariant entries.size == at and every i in 0..at { entries[i].track == tracks[i] }
    invariant is_laid_out(entries, fixed, hold, start, time)
    invariant passed <= fixed.size and every i in 0..passed { fixed[i].end <= time }

    spec turn = time

    // A song that's on the air is held, and any other waits for the hold to end.
    var held_for = 0
    if time < hold.end {
      if time < hold.start { held_for = hold.end - hold.start } else { time = hold.end }
    }

    spec from = time
    while fixed.get(passed) is some(due) and due.start <= time {
      invariant passed <= fixed.size and every i in 0..passed { fixed[i].end <= time }
      invariant from <= time and is_taken(fixed, from, time)

      time = max(time, due.end)
      passed += 1
    }

    uncut = time + held_for + track.blocks
    end = if fixed.get(passed) is some(next) { min(uncut, next.start) } else { uncut }
    entry = Entry { track, start: time, end }
    proof lays_out_one_more(entries, fixed, hold, start, turn, entry)
    entries.push(entry)
    time = end
  }

  RunningOrder {
    ordinary: Frozen.of(Lane.new(entries)),
    fixed: Frozen.of(Lane.new(fixed)),
    delay: 0,
    start,
    end: time,
    hold,
    edition,
  }
}

// Returns the ordinary entries that haven't finished by this time.
pub fn RunningOrder.remaining(self, time: Size) -> List<Entry> {
  claim result == @unfinished(time)

  @ordinary.entries[@finished_count(time)..].map(entry => @timed(entry))
}

// Returns the entries that, as they were laid out, haven't finished by this time.
pub fn Lane.remaining(self, time: Size) -> [Entry] {
  claim result == @entries[@entries.size - result.size..]
  claim every i, entry in @entries { (i >= @entries.size - result.size) == (entry.end > time) }

  @entries[@entries.partition_point(entry => entry.end <= time)..]
}

// Returns how many ordinary tracks have finished by this time.
fn RunningOrder.finished_count(self, time: Size) -> Size {
  claim result <= @ordinary_entries().size
  claim every i, entry in @ordinary_entries() { (i < result) == (entry.end <= time) }

  laid_out = @untimed(time)
  @ordinary.entries.partition_point(entry => entry.end <= laid_out)
}

// Returns the first entry that hasn't finished by this time.
pub fn RunningOrder.first_unfinished(self, time: Size) -> Entry? {
  claim if result is some(first) { @entries().has(first) and first.end > time }
  claim every entry in @entries() { entry.end <= time or starts_by(result, entry) }

  ordinary = @ordinary.entries.get(@finished_count(time)).map(entry => @timed(entry))
  earlier(ordinary, @fixed.remaining(time).first())
}

// Returns the id of the track that has begun by this time, and hasn't finished.
pub fn RunningOrder.on_air(self, time: Size) -> Int? {
  claim if result is some(id) { @is_on_air(id, time) }
  claim every entry in @entries() {
    not (entry.start < time < entry.end) or result == entry.track.id
  }

  if @first_unfinished(time) is some(first) and first.start < time { first.track.id } else { none }
}

// Returns the song that a hold has stopped, unless it has gone on or been cut by this time.
pub fn RunningOrder.held_song(self, time: Size) -> Entry? {
  claim @is_held_song(result, time)

  proof only_the_song_is_held(self)
  song = @timed(try @ordinary.entries.first())
  if @start < @hold.start and time < min(@hold.end, song.end) { song } else { none }
}

// Returns the first ordinary entry that starts after this time.
pub fn RunningOrder.next_after(self, time: Size) -> Entry? {
  claim if result is some(next) { @ordinary_entries().has(next) and next.start > time }
  claim every entry in @ordinary_entries() { entry.start <= time or starts_by(result, entry) }

  @first_after(@ordinary.entries, time)
}

// Returns the first entry that's on standby, and that starts after this time.
pub fn RunningOrder.standby_after(self, time: Int) -> Entry? {
  claim if result is some(first) { @entries().has(first) and first.start > time }
  claim every entry in @entries() {
    if entry.track.is_on_standby and entry.start > time { starts_by(result, entry) }
  }

  earlier(@first_after(@ordinary.standby, time), @first_after(@fixed.standby, time))
}

// Returns the time at which no track is left.
pub fn RunningOrder.off_air_time(self) -> Size {
  claim every entry in @entries() { entry.end <= result }
  claim result == @start or any entry in @entries() { entry.end == result }

  max(@end, @fixed.entries.last()?.end else 0)
}

// Returns how many blocks are dead air, from one time up to another.
pub fn RunningOrder.dead_air(self, from: Size, to: Size) -> Size {
  proved require @hold.start <= from <= to
  claim result == @dead_air_count(from, to)

  proof dead_air_adds_up(self, from, to, @off_air_time())
  during_hold = @unfixed_count(from, min(to, min(@hold.end, @end)))
  during_hold + @unfixed_count(max(from, @end), min(to, @off_air_time()))
}

// Returns how many blocks no fixed track has, from one time up to another.
fn RunningOrder.unfixed_count(self, from: Size, to: Size) -> Size {
  claim result == free_count(@fixed.entries, from, to)

  var count = 0, time = from
  waiting = @fixed.remaining(from)
  for at, entry in waiting {
    invariant time >= from and every i, other in @fixed.entries {
      (i < @fixed.entries.size - waiting.size + at) == (other.end <= time)
    }

    invariant count == free_count(@fixed.entries, from, min(time, to))

    if entry.start >= to { break }
    proof counts_up_to_its_end(@fixed.entries, from, time, to, entry)
    count += max(entry.start - time, 0)
    time = entry.end
  }

  proof counts_alike(@fixed.entries, from, time, to, true)
  count + max(to - time, 0)
}

fn earlier(a: Entry?, b: Entry?) -> Entry? {
  if a is some(first) and b is some(second) and second.start < first.start { b } else { a else b }
}

fn RunningOrder.first_after(self, entries: [Entry], time: Int) -> Entry? {
  proved require is_in_time_order(entries)
    and can_delay(entries, @delay, first_time(@fixed.entries))
  claim if result is some(first) {
    first.start > time and any entry in entries {
      first == as_played(entry, @delay, first_time(@fixed.entries))
    }
  }

  claim every entry in entries {
    as_played(entry, @delay, first_time(@fixed.entries)).start <= time
      or starts_by(result, as_played(entry, @delay, first_time(@fixed.entries)))
  }

  laid_out = @untimed(time)
  @timed(try entries.get(entries.partition_point(entry => entry.start <= laid_out)))
}

// An edit that has been worked out, but not yet made. Working it out takes longer in a longer
// order, so that's kept apart from making it, which doesn't.
pub type Revision {
  pub readonly before: RunningOrder,
  pub readonly now: Size,
  pub readonly change: Edit,
  pub readonly after: RunningOrder,

  // The new entry of the track that the edit is about, as it was laid out.
  subject: Entry?,
}
  claim @before.hold.start <= @now
  claim @before.lineup_at(@now).allows(@change, @now) and is_edited(@before, @now, @change, @after)
  claim match @subject {
    some(entry) => entry.track.id == @change.subject()
      and (@after.ordinary.entries + @after.fixed.entries).has(entry)
    none => every entry in @after.entries() { entry.track.id != @change.subject() }
  }

pub fn Revision.new(take before: RunningOrder, now: Size, change: Edit) -> Revision fails Refusal {
  proved require before.hold.start <= now
  claim succeeds == before.lineup_at(now).allows(change, now)
  claim if succeeds {
    result.before == before and result.now == now and result.change == change
  }

  after = before.edited(now, change)
  subject = match change.subject() {
    some(id) => find_in(after.fixed.entries, id) else find_in(after.ordinary.entries, id)
    none => none
  }

  Revision { before, now, change, after, subject }
}

fn find_in(entries: [Entry], id: Int) -> Entry? {
  entries.first_where(entry => entry.track.id == id)
}

// Returns the revision to apply once the clock has moved on to `time`, or none if it has to be
// worked out again. One that starts a track or a hold at once has that delayed, since laying the
// order out again would take as long as before.
pub fn Revision.brought_up_to(self, time: Size) -> Revision? {
  claim (result is not none) == @is_good_at(time)
  claim if result is some(current) {
    current.before == @before and current.change == @change and current.now == time
  }

  if time < @now or @before.progress_at(time) != @before.progress_at(@now) { return none }
  if @change.fixed_time() is some(fixed_for) and fixed_for < time { return none }
  if @is_crowded_out(time) { return none }
  if time == @now { return self }
  proof stays_allowed(self, time)
  proof song_moves_on_unless_held(@before, @now, time)
  after = if @starts_afresh() {
    @after.delayed(time - @now)
  } else if @change is :hold(_) {
    @after.held_later(time - @now)
  } else {
    @after
  }

  Revision { ..self, now: time, after }
}

// Whether the ordinary tracks take their times from the moment at which the edit is made.
fn Revision.starts_afresh(self) -> Bool {
  if @change is not :hold(_) { return @after.start == @after.hold.end }
  @after.start == @after.hold.start or @now < @before.hold.end
}

// Whether making it this late would push an ordinary track as far as a fixed time, or move a hold
// that lasts beyond one.
pub fn Revision.is_crowded_out(self, time: Size) -> Bool {
  if time <= @now { return false }
  late = time - @now
  (@change is :hold(_) and @after.hold.end + late > @after.first_fixed_time())
    or (@starts_afresh() and not @after.can_start_later(late))
}

// Returns how many tracks have finished by this time, whether the one after them has begun, and
// whether the show is held.
fn RunningOrder.progress_at(self, time: Size) -> (Size, Size, Bool, Bool) {
  (
    @finished_count(time),
    @fixed.entries.size - @fixed.remaining(time).size,
    @on_air(time) is not none,
    time < @hold.end,
  )
}

// Returns the new entry of this block's track, or none if that has left the order. `time` is one at
// which that track was to play.
pub fn Revision.new_entry_for(self, block: Block, time: Size) -> Entry? {
  require time >= @now
  claim match result {
    some(entry) => @after.entries().has(entry)
      and entry.track.id == block.track
      and block.index < entry.track.blocks
      and @after.time_of(entry, block.index) >= @now
    none => every entry in @after.entries() { entry.track.id != block.track }
  }

  id = block.track
  was = @before.first_unfinished(time) else panic("the revision is another show's")
  if was.track.id != id
      or block.index >= was.track.blocks
      or not (was.start <= time <= @before.due(was, block.index)) {
    panic("the revision is another show's")
  }

  spec lineup = @before.lineup_at(@now)
  proof lineup_is_sound(@before, @now)
  proof keeps_tracks(lineup, @change, @now)
  proof keeps_fixed(lineup, @change, @now)
  proof starts_nothing_in_the_past(@before, @now, @change, @after)
  proof keeps_length(@before, @now, @change, @after, was)

  // An edit moves no fixed track but its subject, and shifts any other by at most one place.
  if id == @change.subject() {
    proof keeps_subject(lineup, @change, @now, was.track)
    return @after.timed(try @subject)
  }

  if @after.fixed.remaining(time).first() is some(fixed) and fixed.track.id == id { return fixed }
  position = @before.finished_count(time) - @before.finished_count(@now)
  prove not @before.fixed.entries.has(was)
  prove was == @before.ordinary_entries()[@before.finished_count(time)]
  prove lineup.tracks[position] == was.track
  prove every i, entry in @after.ordinary.entries { entry.track == lineup.tracks_after(@change)[i] }
  entries = @after.ordinary.entries
  @after.timed(try find_in(entries[max(position - 1, 0)..min(position + 2, entries.size)], id))
}

// Whether this track, which was on the air, still is after the edit. If not, it has left the order.
pub fn Revision.leaves_on_air(self, id: Int) -> Bool {
  claim if result { @after.is_on_air(id, @now) } else { not @after.has_track(id, @now) }

  if @before.on_air(@now) != id { panic("the revision is another show's") }
  proof never_waits_again(@before, @now, @change, @after, id)
  @after.on_air(@now) == id
}

// Returns the order as it is after an edit that's made just before the block at `now` plays.
fn RunningOrder.edited(self, now: Size, change: Edit) -> RunningOrder fails Refusal {
  claim succeeds == @lineup_at(now).allows(change, now)
  claim if succeeds { is_edited(self, now, change, result) }

  finished = @finished_count(now)
  first = @ordinary.entries.get(finished).map(entry => @timed(entry))
  var draft = Draft {
    tracks: @ordinary.entries[finished..].map(entry => entry.track),
    played: if first is some(entry) { @played_by(entry, now) } else { 0 },
    hold_left: @hold.left(now),
    fixed: copy @fixed.remaining(now),
    now,
  }

  proof lineup_is_sound(self, now)
  prove draft.lineup() == @lineup_at(now)
  draft.apply(change)
  proof plays_on_until_the_hold(self, now, change)
  hold = Hold { start: now, end: now + draft.hold_left }
  lay_out(draft.tracks, now - draft.played, hold, take draft.fixed, @edition + 1)
}

// What no edit does, whenever it's made and however long it took to work out.
pub proof fn edits_do_no_harm(before: RunningOrder, now: Size, change: Edit, after: RunningOrder) {
  require before.lineup_at(now).allows(change, now) and is_edited(before, now, change, after)

  // Listeners never hear a song jump, even across a hold, and it's only dropped if it's removed or
  // another is started.
  claim every playing in before.entries() {
    not (playing.start < now < playing.end)
      or change is :start(_)
      or change == :remove(playing.track.id)
      or any entry in after.entries() {
        entry.track.id == playing.track.id
          and after.blocks_before(entry, now) == before.blocks_before(playing, now)
      }
  }

  // No request is lost, unless it's the one that's removed.
  claim every waiting in before.entries() {
    waiting.start < now
      or change == :remove(waiting.track.id)
      or any entry in after.entries() { entry.track.id == waiting.track.id }
  }

  // A fixed track keeps its times, unless that very track is moved, started or removed.
  claim every fixed in before.fixed.entries {
    fixed.end <= now
      or (change is :move(id, _) | :start(id) | :remove(id) and id == fixed.track.id)
      or any entry in after.fixed.entries { is_same_slot(entry, fixed) }
  }

  keeps_the_song(before, now, change, after)
  keeps_requests(before, now, change, after)
  keeps_times(before, now, change, after)
}

// Between edits, each track goes through its blocks one by one from the first, and moves on only as
// they play. Nothing stops one but the hold, and that stops every ordinary track and no fixed one.
pub proof fn holds_skip_nothing(order: RunningOrder, time: Size) {
  claim every entry in order.entries() {
    order.blocks_before(entry, entry.start) == 0
      and (time >= entry.end
        or order.blocks_before(entry, time + 1)
          == order.blocks_before(entry, time) + Int(order.plays_at(entry, time)))
  }

  claim every entry in order.ordinary_entries() {
    order.plays_at(entry, time)
      == (entry.start <= time < entry.end and not (order.hold.start <= time < order.hold.end))
  }

  claim every entry in order.fixed.entries {
    order.plays_at(entry, time) == (entry.start <= time < entry.end)
  }

  only_the_song_is_held(order)
}

// The unfinished tracks during an edit. `played` is how many blocks of the first ordinary one have
// played. A draft is thrown away if the edit is refused.
type Draft { tracks: List<Track>, played: Size, hold_left: Size, fixed: List<Entry>, now: Size }

fn Draft.apply(edit self, change: Edit) fails Refusal {
  proved require @lineup().is_sound(@now)
  spec before = (old self).lineup()

  claim succeeds == before.allows(change, old @now)
  claim if succeeds {
    @tracks == before.tracks_after(change) and @fixed == before.fixed_after(change)
  }

  claim if succeeds {
    @played == if before.drops_song(change) { 0 } else { old @played }
  }

  claim if succeeds { @hold_left == hold_after(old @hold_left, change) }
  claim if succeeds { @lineup().is_sound(@now) and @now == old @now }

  match change {
    :add(track, place) => {
      if @position_of(track.id) is not none or @fixed_position_of(track.id) is not none {
        fail :duplicate_track(track.id)
      }

      @put(track, place)
    }
    :move(id, :before(other)) if other == id => _ = @position_before(id)
    :move(id, place) => {
      @check_not_on_air(id)
      @put(@pull(id), place)
    }
    :remove(id) => _ = @pull(id)
    :start(id) => {
      @check_not_on_air(id)
      track = @pull(id)
      if @fixed.first() is some(due) and due.start <= @now { fail :in_the_way(due.track.id) }
      if @played > 0 { @tracks[0] = track } else { @tracks.insert(0, track) }
      @played = 0
      @hold_left = 0
    }
    :set_standby(id, is_on_standby) => if @fixed_position_of(id) is some(position) {
      @fixed[position].track.is_on_standby = is_on_standby
    } else {
      @tracks[@position_of(id) else fail :unknown_track(id)].is_on_standby = is_on_standby
    }
    :hold(blocks) => @hold_left = blocks
  }
}

// Takes a track out of the order.
fn Draft.pull(edit self, id: Int) -> Track fails Refusal {
  if @fixed_position_of(id) is some(position) { return @fixed.remove(position).track }
  position = @position_of(id) else fail :unknown_track(id)
  if position == 0 { @played = 0 }
  @tracks.remove(position)
}

fn Draft.put(edit self, track: Track, place: Place) fails Refusal {
  match place {
    :next => @tracks.insert(if @played > 0 { 1 } else { 0 }, track)
    :before(id) => @tracks.insert(@position_before(id), track)
    :last => @tracks.push(track)
    :at(time) => @fix(track, time)
  }
}

fn Draft.fix(edit self, track: Track, time: Int) fails Refusal {
  if time < @now or time - @now >= horizon { fail :bad_time(time) }
  entry = Entry { track, start: time, end: time + track.blocks }
  position = @fixed.find_where(other => other.end > time) else @fixed.size
  if @fixed.get(position) is some(other) and other.start < entry.end {
    fail :in_the_way(other.track.id)
  }

  @fixed.insert(position, entry)
}

fn Draft.position_before(self, id: Int) -> Size fails Refusal {
  @check_not_on_air(id)
  if @fixed_position_of(id) is not none { fail :in_the_way(id) }
  @position_of(id) else fail :unknown_track(id)
}

fn Draft.check_not_on_air(self, id: Int) fails Refusal {
  if (@played > 0 and @tracks[0].id == id)
      or (@fixed.first() is some(first) and first.start < @now and first.track.id == id) {
    fail :already_on_air(id)
  }
}

fn Draft.position_of(self, id: Int) -> Size? { @tracks.find_where(track => track.id == id) }

fn Draft.fixed_position_of(self, id: Int) -> Size? {
  @fixed.find_where(entry => entry.track.id == id)
}

// The claims above use these definitions, which are kept apart from the code that they check.

spec fn is_in_time_order(entries: [Entry]) -> Bool {
  every entry in entries { entry.start < entry.end } and every j in 0..entries.size {
    every i in 0..j { entries[i].end <= entries[j].start }
  }
}

spec fn has_distinct_ids(tracks: [Track]) -> Bool { tracks.all_distinct(track => track.id) }

spec fn are_distinct(tracks: [Track], fixed: [Entry]) -> Bool {
  has_distinct_ids(tracks)
    and fixed.all_distinct(entry => entry.track.id)
    and every track in tracks {
      every entry in fixed { track.id != entry.track.id }
    }
}

pub spec fn is_same_slot(a: Entry, b: Entry) -> Bool {
  a.track.id == b.track.id and a.start == b.start and a.end == b.end
}

spec fn tracks_of(entries: [Entry]) -> [Track] { entries.map(entry => entry.track) }

// Whether these tracks play in full, one after another.
spec fn is_timetable(fixed: [Entry]) -> Bool {
  is_in_time_order(fixed) and every entry in fixed { entry.end == entry.start + entry.track.blocks }
}

// Whether these ordinary tracks take their turns from `start`, and run out at `end`.
spec fn is_laid_out(entries: [Entry], fixed: [Entry], hold: Hold, start: Int, end: Int) -> Bool {
  opaque
  is_in_time_order(entries)
    and start <= end
    and end == (if entries.size > 0 { entries[entries.size - 1].end } else { start })
    and every i, entry in entries {
      fills_in(entry, if i == 0 { start } else { entries[i - 1].end }, hold, fixed)
    }
}

// Whether an ordinary track whose turn comes at `turn` begins as soon as no fixed track is playing,
// and plays until it ends or a fixed one begins. If its turn comes before the hold, it lasts that
// much longer. Otherwise it waits for the hold to end.
spec fn fills_in(entry: Entry, turn: Int, hold: Hold, fixed: [Entry]) -> Bool {
  from = if turn < hold.start { turn } else { max(turn, hold.end) }
  length = entry.track.blocks + if turn < hold.start { hold.end - hold.start } else { 0 }
  from <= entry.start < entry.end <= entry.start + length
    and is_taken(fixed, from, entry.start)
    and every other in fixed { other.end <= entry.start or entry.end <= other.start }
    and (entry.end == entry.start + length or any other in fixed { other.start == entry.end })
}

// Whether the first track can fill any time from `start` to the hold, with a block to spare.
spec fn leads_up_to(hold: Hold, start: Int, tracks: [Track], fixed: [Entry]) -> Bool {
  start == hold.start
    or (tracks.size > 0
      and start < hold.start < start + tracks[0].blocks
      and hold.start <= first_time(fixed))
}

// Whether this is the song that was on the air as the hold began.
pub spec fn RunningOrder.spans_hold(self, entry: Entry) -> Bool {
  entry.start == @start and @start < @hold.start
}

// Whether this is the song that's still held at this time, or is none and there isn't one.
pub spec fn RunningOrder.is_held_song(self, found: Entry?, time: Int) -> Bool {
  (if found is some(song) { @entries().has(song) } else { true }) and every entry in @entries() {
    (found == entry) == (@spans_hold(entry) and time < min(@hold.end, entry.end))
  }
}

// How many blocks of the hold have stopped this track by this time.
pub spec fn RunningOrder.blocks_held(self, entry: Entry, time: Int) -> Int {
  if @spans_hold(entry) and time > @hold.start { min(time, @hold.end) - @hold.start } else { 0 }
}

// How many of this track's blocks play before this time, which is the index of its next one.
pub spec fn RunningOrder.blocks_before(self, entry: Entry, time: Int) -> Int {
  if time <= entry.start { 0 } else { time - entry.start - @blocks_held(entry, time) }
}

pub spec fn RunningOrder.time_of(self, entry: Entry, index: Int) -> Int {
  stopped_at = @hold.start - entry.start
  if @spans_hold(entry) and index >= stopped_at {
    @hold.end + index - stopped_at
  } else {
    entry.start + index
  }
}

// Whether one of this track's blocks is due at this time.
pub spec fn RunningOrder.plays_at(self, entry: Entry, time: Int) -> Bool {
  entry.start <= time < entry.end and not (@spans_hold(entry) and @hold.start <= time < @hold.end)
}

spec fn is_taken(entries: [Entry], from: Int, to: Int) -> Bool {
  every time in from..to { is_due(entries, time) }
}

// Whether one of these entries is on the air at this time.
pub spec fn is_due(entries: [Entry], time: Int) -> Bool {
  any entry in entries { entry.start <= time < entry.end }
}

// Whether no block is due at this time, though a track is left.
pub spec fn RunningOrder.is_dead_air(self, time: Int) -> Bool {
  every entry in @entries() { not @plays_at(entry, time) }
    and any entry in @entries() { entry.end > time }
}

spec fn free_count(fixed: [Entry], from: Int, to: Int) -> Int {
  opaque
  range_list(from, max(from, to)).count(time => not is_due(fixed, time))
}

pub spec fn RunningOrder.dead_air_count(self, from: Int, to: Int) -> Int {
  opaque
  range_list(from, to).count(time => @is_dead_air(time))
}

// The ordinary tracks, with the times at which they play.
pub spec fn RunningOrder.ordinary_entries(self) -> [Entry] {
  @ordinary.entries.map(entry => as_played(entry, @delay, first_time(@fixed.entries)))
}

// What an entry that was laid out becomes, when the tracks before `limit` are delayed.
spec fn as_played(entry: Entry, delay: Int, limit: Int) -> Entry {
  if entry.start >= limit { return entry }
  Entry {
    ..entry,
    start: as_time(entry.start + delay),
    end: as_time(min(entry.end + delay, limit)),
  }
}

spec fn first_time(fixed: [Entry]) -> Int {
  if fixed.size > 0 { fixed[0].start } else { Int.max_value() }
}

spec fn can_delay(entries: [Entry], delay: Int, limit: Int) -> Bool {
  every entry in entries {
    if entry.start < limit {
      entry.start + delay < limit
        and entry.end <= limit
        and min(entry.end + delay, limit) <= 1 << 56
    }
  }
}

// The same, for all of the tracks.
pub spec fn RunningOrder.entries(self) -> [Entry] {
  // Each has a block that plays, and no two share an id or a time.
  claim every entry in result {
    entry.start < entry.end and @blocks_before(entry, entry.end) <= entry.track.blocks
  }

  claim every a in result {
    every b in result {
      a == b or (a.track.id != b.track.id and (a.end <= b.start or b.end <= a.start))
    }
  }

  // One that spans the hold began before all others, and has a block to go on with.
  claim every entry in result {
    if @spans_hold(entry) {
      @hold.start <= entry.end and @hold.start - entry.start < entry.track.blocks
    } else {
      @start == @hold.start or entry.start >= @hold.start
    }
  }

  proof only_the_song_is_held(self)

  @ordinary_entries() + @fixed.entries
}

// Whether this track is in the order, and hasn't finished by this time.
pub spec fn RunningOrder.has_track(self, id: Int, time: Int) -> Bool {
  any entry in @entries() { entry.track.id == id and entry.end > time }
}

pub spec fn RunningOrder.is_on_air(self, id: Int, time: Int) -> Bool {
  any entry in @entries() { entry.track.id == id and entry.start < time < entry.end }
}

// Whether an entry was found that starts no later than this one.
pub spec fn starts_by(found: Entry?, entry: Entry) -> Bool {
  found is some(first) and first.start <= entry.start
}

// Whether, this much later, any hold still ends by the first fixed time, and any fixed track that's
// playing at the start is still playing.
spec fn RunningOrder.is_still_waiting(self, blocks: Int) -> Bool {
  limit = first_time(@fixed.entries)
  @hold.end + blocks <= limit
    or (@start == @hold.end
      and (@start < limit or (@fixed.entries.size > 0 and @start + blocks < @fixed.entries[0].end)))
}

// Whether no ordinary track would be pushed as far as a fixed time by starting this much later.
spec fn RunningOrder.has_slack(self, blocks: Int) -> Bool {
  limit = first_time(@fixed.entries)
  every entry in @ordinary_entries() { entry.start >= limit or entry.start + blocks < limit }
}

// Whether `after` is what this edit makes of `before`, just before the block at `now` plays. An
// ordinary track that stays on the air keeps its place in its blocks, and otherwise the first has
// its turn as soon as no hold is left.
pub spec fn is_edited(before: RunningOrder, now: Size, change: Edit, after: RunningOrder) -> Bool {
  lineup = before.lineup_at(now)
  left = hold_after(before.hold_at(now), change)
  after.edition == before.edition + 1
    and tracks_of(after.ordinary_entries()) == lineup.tracks_after(change)
    and after.fixed.entries == lineup.fixed_after(change)
    and after.hold.start <= now
    and after.hold_at(now) == left
    and if lineup.plays_on(change) {
      after.start < after.hold.start
        and after.first_played(now) == before.blocks_before(before.unfinished(now)[0], now)
    } else {
      after.start == after.hold.start and (left > 0 or after.start == now)
    }
}

// How many blocks of a hold an edit leaves.
spec fn hold_after(left: Int, change: Edit) -> Int {
  match change {
    :hold(blocks) => blocks
    :start(_) => 0
    else => left
  }
}

spec fn RunningOrder.hold_at(self, now: Int) -> Int {
  if now < @hold.end { @hold.end - now } else { 0 }
}

// How many blocks the first track has played, if it was on the air as the hold began.
spec fn RunningOrder.first_played(self, now: Int) -> Int {
  @hold.start - @start + max(now - @hold.end, 0)
}

// Whether an edit can be made at `time` as it was worked out. No track or hold has begun or ended,
// no time that it fixes has passed, a late hold ends by the first fixed time, and starting late
// pushes no track as far as that.
pub spec fn Revision.is_good_at(self, time: Size) -> Bool {
  time >= @now
    and @before.lineup_at(time) == @before.lineup_at(@now)
    and not (@change is :add(_, :at(at)) | :move(_, :at(at)) and at < time)
    and (@before.hold_at(time) > 0) == (@before.hold_at(@now) > 0)
    and not (@change is :hold(blocks)
      and time > @now
      and time + blocks > first_time(@after.fixed.entries))
    and (not @is_timed_from_now() or @after.has_slack(time - @now))
}

// Whether the ordinary tracks would play later if the edit were made later.
spec fn Revision.is_timed_from_now(self) -> Bool {
  plays_on = @before.lineup_at(@now).plays_on(@change)
  was_held = @before.hold_at(@now) > 0
  match @change {
    :start(_) => true
    :hold(_) => was_held or not plays_on
    else => not was_held and not plays_on
  }
}

// The unfinished tracks of each kind at some moment, and whether the first of each has begun.
pub spec data Lineup {
  tracks: List<Track>,
  is_on_air: Bool,
  fixed: List<Entry>,
  is_fixed_on_air: Bool,
}

spec fn RunningOrder.unfinished(self, now: Size) -> [Entry] {
  @ordinary_entries()[@finished_count(now)..]
}

spec fn Draft.lineup(self) -> Lineup {
  Lineup {
    tracks: @tracks,
    is_on_air: @played > 0,
    fixed: @fixed,
    is_fixed_on_air: @fixed.size > 0 and @fixed[0].start < @now,
  }
}

pub spec fn RunningOrder.lineup_at(self, now: Size) -> Lineup {
  unfinished = @unfinished(now)
  fixed = @fixed.remaining(now)
  Lineup {
    tracks: tracks_of(unfinished),
    is_on_air: unfinished.size > 0 and unfinished[0].start < now,
    fixed,
    is_fixed_on_air: fixed.size > 0 and fixed[0].start < now,
  }
}

spec fn Lineup.is_sound(self, now: Int) -> Bool {
  are_distinct(@tracks, @fixed)
    and is_timetable(@fixed)
    and every entry in @fixed { entry.end > now }
    and (@tracks.size > 0 or not @is_on_air)
    and @is_fixed_on_air == (@fixed.size > 0 and @fixed[0].start < now)
}

pub spec fn Lineup.allows(self, change: Edit, now: Int) -> Bool {
  match change {
    :add(track, place) => @track(track.id) is none and @has_place(track, place, now)
    :move(id, place) =>
      @track(id) is some(track) and not @is_playing(id) and @has_place(track, place, now)
    :start(id) => @track(id) is not none and not @is_playing(id) and @is_free(id, now, now + 1)
    :remove(id) | :set_standby(id, _) => @track(id) is not none
    :hold(_) => true
  }
}

spec fn Lineup.track(self, id: Int) -> Track? {
  if @fixed.find_where(entry => entry.track.id == id) is some(at) { return @fixed[at].track }
  if @tracks.find_where(track => track.id == id) is some(at) { @tracks[at] } else { none }
}

spec fn Lineup.is_playing(self, id: Int) -> Bool {
  (@is_on_air and @tracks.size > 0 and @tracks[0].id == id)
    or (@is_fixed_on_air and @fixed.size > 0 and @fixed[0].track.id == id)
}

// Whether no fixed track but this one plays between these times.
spec fn Lineup.is_free(self, id: Int, start: Int, end: Int) -> Bool {
  every other in @fixed {
    other.track.id == id or other.end <= start or end <= other.start
  }
}

spec fn Lineup.has_place(self, track: Track, place: Place, now: Int) -> Bool {
  match place {
    :next | :last => true
    :before(id) => not @is_playing(id) and any other in @tracks { other.id == id }
    :at(time) => now <= time < now + (1 << 32) and @is_free(track.id, time, time + track.blocks)
  }
}

// Whether this edit drops the rest of the ordinary track that's on the air.
spec fn Lineup.drops_song(self, change: Edit) -> Bool {
  change is :start(_) or (change is :remove(id) and @tracks.size > 0 and @tracks[0].id == id)
}

spec fn Lineup.plays_on(self, change: Edit) -> Bool { @is_on_air and not @drops_song(change) }

// The ordinary tracks that an allowed edit leaves, in order.
spec fn Lineup.tracks_after(self, change: Edit) -> [Track] {
  if change is :add(track, place) { return @with_track(track, place) }
  subject = change.subject() else return @tracks
  track = @track(subject) else return @tracks
  at = @tracks.find_where(other => other.id == track.id)
  others = if at is some(i) { Lineup { ..self, tracks: @tracks.without(i) } } else { self }
  match change {
    :move(id, place) => if place == :before(id) { @tracks } else { others.with_track(track, place) }
    :start(_) => [track] + others.tracks[others.first_waiting()..]
    :set_standby(_, is_on_standby) => if at is some(i) {
      @tracks.with_item_at(i, Track { ..track, is_on_standby })
    } else {
      @tracks
    }
    else => others.tracks
  }
}

spec fn Lineup.with_track(self, track: Track, place: Place) -> [Track] {
  at = match place {
    :next => @first_waiting()
    :before(id) => @tracks.find_where(other => other.id == id) else @tracks.size
    :last => @tracks.size
    :at(_) => return @tracks
  }

  @tracks[..at] + [track] + @tracks[at..]
}

spec fn Lineup.first_waiting(self) -> Int {
  if @is_on_air and @tracks.size > 0 { 1 } else { 0 }
}

// The fixed tracks that an allowed edit leaves, in order.
spec fn Lineup.fixed_after(self, change: Edit) -> [Entry] {
  at = @fixed.find_where(entry => entry.track.id == change.subject())
  others = if at is some(i) { @fixed.without(i) } else { @fixed }
  match change {
    :add(track, :at(time)) => with_fixed(others, track, time)
    :move(id, :at(time)) => if @track(id) is some(track) {
      with_fixed(others, track, time)
    } else {
      others
    }
    :set_standby(_, is_on_standby) => if at is some(i) {
      @fixed.with_item_at(i, Entry {
        ..@fixed[i],
        track: Track { ..@fixed[i].track, is_on_standby },
      })
    } else {
      others
    }
    else => others
  }
}

// The code panics at a time that's out of range, so no claim depends on the clamp.
spec fn as_time(time: Int) -> Size { min(max(time, 0), 1 << 56) }

spec fn with_fixed(fixed: [Entry], track: Track, time: Int) -> [Entry] {
  start = as_time(time)
  end = as_time(time + track.blocks)
  at = fixed.find_where(other => other.end > time) else fixed.size
  fixed[..at] + [Entry { track, start, end }] + fixed[at..]
}
