// The running order, laid out on a clock that counts blocks. An order doesn't change as time
// passes, only when it's edited.

part proofs/order

// The limit keeps a show's length far from overflow. It's over a year of 10 ms blocks.
pub type Length = Int where 1 <= it < 1 << 32

// The id names both the track's place in the order and its audio in storage.
pub data Track { id: Int, blocks: Length, is_on_standby: Bool = false }

// One block of a track's audio. The first has index 0.
pub data Block { track: Int, index: Size }

// Places are named by tracks and not by positions, which shift as tracks finish.
pub type Place =
  // Straight after the track that's on the air, or first if none is.
  | next
  | before(Int)
  | last

pub type Edit =
  | add(Track, Place)
  | move(Int, Place)

  // Removing the track that's on the air skips the rest of it.
  | remove(Int)

  // Plays this track now, and drops the rest of the one that's on the air.
  | start(Int)
  | set_standby(Int, Bool)

// The id of the track that an edit is about.
fn Edit.subject(self) -> Int {
  match self {
    :add(track, _) => track.id
    :move(id, _) | :remove(id) | :start(id) | :set_standby(id, _) => id
  }
}

// Why an edit was refused. Each case holds the id of the track that's at fault.
pub type Refusal = unknown_track(Int) | duplicate_track(Int) | already_on_air(Int)

pub Refusal is Shown {
  fn text(self) -> Text {
    match self {
      :unknown_track(id) => "track {id} isn't in the running order"
      :duplicate_track(id) => "track {id} is already in the running order"
      :already_on_air(id) => "track {id} is already on the air"
    }
  }
}

// A track, with the time of its first block and the time just after its last.
pub data Entry { track: Track, start: Size, end: Size }

// Tracks that play one after another.
type Lane {
  entries: List<Entry>,

  // A copy of the entries that are on standby, so that planning needn't search a long show for
  // them.
  standby: List<Entry>,
}
  claim @standby == @entries.filter(entry => entry.track.is_on_standby)

fn Lane.new(take entries: List<Entry>) -> Lane {
  Lane { standby: entries.filter(entry => entry.track.is_on_standby), entries }
}

pub type RunningOrder {
  // Frozen, so that copying an order doesn't cost more in a long show. The times are those that
  // were laid out, so read each entry through `timed`.
  lane: Frozen<Lane>,

  // How much later than that the tracks play, because the edit that started them was slow.
  delay: Size,

  // The time of the first block, and the time just after the last.
  pub readonly start: Size,
  pub readonly end: Size,

  // How many edits led to this order. That tells a show's orders apart without comparing them.
  pub readonly edition: Size,
}
  // Tracks play back to back, with no gap or overlap.
  claim every i, entry in @entries() {
    entry.start == (if i == 0 { @start } else { @entries()[i - 1].end })
      and entry.end == entry.start + entry.track.blocks
  }
  claim @end == (@entries().last()?.end else @start)
  claim is_in_time_order(@entries())

  // No track is in the order twice.
  claim @entries().all_distinct(entry => entry.track.id)

fn RunningOrder.timed(self, entry: Entry) -> Entry {
  Entry { ..entry, start: entry.start + @delay, end: entry.end + @delay }
}

// Returns the order with its tracks starting this much later. That doesn't lay them out again.
fn RunningOrder.delayed(self, delay: Size) -> RunningOrder {
  RunningOrder { ..self, delay: @delay + delay, start: @start + delay, end: @end + delay }
}

pub fn RunningOrder.new(tracks: [Track]) -> RunningOrder fails Refusal {
  claim succeeds == has_distinct_ids(tracks)
  claim if succeeds { tracks_of(result.entries()) == tracks and result.start == 0 }

  var ids = Set<Int>()
  for at, track in tracks {
    // The set has just the ids of the tracks so far.
    invariant every i in 0..at { ids.has(tracks[i].id) }
    invariant every id in ids {
      any i in 0..at { tracks[i].id == id }
    }

    if ids.has(track.id) { fail :duplicate_track(track.id) }
    ids.add(track.id)
  }

  lay_out(tracks, 0, edition: 0)
}

fn lay_out(tracks: [Track], start: Size, edition: Size) -> RunningOrder {
  proved require has_distinct_ids(tracks)
  claim tracks_of(result.entries()) == tracks
    and result.start == start
    and result.edition == edition

  var entries = List<Entry>(), end = start
  entries.reserve(tracks.size)
  for at, track in tracks {
    invariant entries.size == at and every i in 0..at { entries[i].track == tracks[i] }

    entries.push(Entry { track, start: end, end: end + track.blocks })
    end += track.blocks
  }

  RunningOrder { lane: Frozen.of(Lane.new(entries)), delay: 0, start, end, edition }
}

// Returns the entries that haven't finished by this time.
pub fn RunningOrder.remaining(self, time: Size) -> List<Entry> {
  @lane.entries[@finished_count(time)..].map(entry => @timed(entry))
}

fn RunningOrder.finished_count(self, time: Size) -> Size {
  claim result <= @entries().size
  claim every i, entry in @entries() { (i < result) == (entry.end <= time) }

  @lane.entries.partition_point(entry => @timed(entry).end <= time)
}

// Returns the first entry that hasn't finished by this time.
pub fn RunningOrder.first_unfinished(self, time: Size) -> Entry? {
  claim is_earliest(result, @entries().filter(entry => entry.end > time))

  @timed(try @lane.entries.get(@finished_count(time)))
}

// Returns the first entry that starts after this time.
pub fn RunningOrder.next_after(self, time: Size) -> Entry? {
  claim is_earliest(result, @entries().filter(entry => entry.start > time))

  @first_after(@lane.entries, time)
}

// Returns the first entry that's on standby, and that starts after this time.
pub fn RunningOrder.standby_after(self, time: Size) -> Entry? {
  claim is_earliest(
    result,
    @entries().filter(entry => entry.track.is_on_standby and entry.start > time),
  )

  @first_after(@lane.standby, time)
}

fn RunningOrder.first_after(self, entries: [Entry], time: Int) -> Entry? {
  @timed(try entries.get(entries.partition_point(entry => @timed(entry).start <= time)))
}

// An edit that has been worked out, but not yet made. Working it out takes longer in a longer
// order, so that's kept apart from making it, which doesn't.
pub type Revision {
  pub readonly before: RunningOrder,
  pub readonly now: Size,
  pub readonly change: Edit,
  pub readonly after: RunningOrder,

  // The new entry of the track that the edit is about, as it was laid out.
  subject: Entry?,
}
  claim @before.lineup_at(@now).allows(@change) and is_edited(@before, @now, @change, @after)
  claim match @subject {
    some(entry) => entry.track.id == @change.subject() and @after.lane.entries.has(entry)
    none => every entry in @after.entries() { entry.track.id != @change.subject() }
  }

pub fn Revision.new(take before: RunningOrder, now: Size, change: Edit) -> Revision fails Refusal {
  claim succeeds == before.lineup_at(now).allows(change)
  claim if succeeds {
    result.before == before and result.now == now and result.change == change
  }

  after = before.edited(now, change)
  id = change.subject()
  subject = copy after.lane.entries.first_where(entry => entry.track.id == id)
  Revision { before, now, change, after, subject }
}

// Returns the revision to apply once the clock has moved on to `time`, or none if a track has begun
// or ended meanwhile. One that starts a track at once has its order delayed, since laying that out
// again would take as long as before.
pub fn Revision.brought_up_to(self, time: Size) -> Revision? {
  claim (result is not none)
    == (time >= @now and @before.lineup_at(time) == @before.lineup_at(@now))
  claim if result is some(current) {
    current.before == @before and current.change == @change and current.now == time
  }

  if time < @now or @before.progress_at(time) != @before.progress_at(@now) { return none }
  if @after.start < @now { return Revision { ..self, now: time } }
  after = @after.delayed(time - @now)
  Revision { ..self, now: time, after }
}

// Returns how many tracks have finished by this time, and whether the one after them has begun.
fn RunningOrder.progress_at(self, time: Size) -> (Size, Bool) {
  (@finished_count(time), @first_unfinished(time) is some(first) and first.start < time)
}

// Returns the new entry of this block's track, or none if that has left the order. `due` is when
// the block was to play.
pub fn Revision.new_entry_for(self, block: Block, due: Size) -> Entry? {
  require due >= @now
  claim match result {
    some(entry) => @after.entries().has(entry)
      and entry.track.id == block.track
      and block.index < entry.track.blocks
      and entry.start + block.index >= @now
    none => every entry in @after.entries() { entry.track.id != block.track }
  }

  old_position = @before.finished_count(due)
  was = @before.timed(@before.lane.entries[old_position])
  id = was.track.id
  if id != block.track or was.start + block.index != due { panic("the revision is another show's") }
  position = old_position - @before.finished_count(@now)

  spec lineup = @before.lineup_at(@now)
  proof keeps_tracks(lineup, @change)
  prove lineup.tracks[position] == was.track
  prove every i, entry in @after.entries() { entry.track == lineup.tracks_after(@change)[i] }

  // An edit shifts any track but its subject by at most one place.
  if id == @change.subject() { return @after.timed(try @subject) }
  entries = @after.lane.entries
  nearby = entries[max(position - 1, 0)..min(position + 2, entries.size)]
  @after.timed(try nearby.first_where(entry => entry.track.id == id))
}

// Returns the order as it is after an edit that's made just before the block at `now` plays.
fn RunningOrder.edited(self, now: Size, change: Edit) -> RunningOrder fails Refusal {
  claim succeeds == @lineup_at(now).allows(change)
  claim if succeeds { is_edited(self, now, change, result) }

  // Listeners never hear a song jump or stop, unless it's removed or another is started.
  claim if succeeds and @remaining(now).first() is some(playing) and playing.start < now {
    change is :start(_)
      or change == :remove(playing.track.id)
      or (result.entries().first() is some(first)
        and (first.track.id, first.start) == (playing.track.id, playing.start))
  }

  // No request is lost, unless it's the one that's removed.
  claim if succeeds {
    every waiting in @remaining(now) {
      waiting.start < now
        or change == :remove(waiting.track.id)
        or any entry in result.entries() { entry.track.id == waiting.track.id }
    }
  }

  var draft = Draft {
    tracks: @lane.entries[@finished_count(now)..].map(entry => entry.track),
    played: if @first_unfinished(now) is some(first) { now - first.start } else { 0 },
  }

  draft.apply(change)
  proof keeps_tracks(@lineup_at(now), change)
  lay_out(draft.tracks, now - draft.played, @edition + 1)
}

// The unfinished tracks during an edit, and how many blocks of the first have played.
type Draft { tracks: List<Track>, played: Size }

fn Draft.apply(edit self, change: Edit) fails Refusal {
  proved require has_distinct_ids(@tracks) and (@played == 0 or @tracks.size > 0)
  spec before = Lineup { tracks: old @tracks, is_on_air: old @played > 0 }

  claim succeeds == before.allows(change)
  claim if succeeds { @tracks == before.tracks_after(change) }
  claim if succeeds {
    @played == if before.is_cut_by(change) { 0 } else { old @played }
  }

  claim if succeeds { has_distinct_ids(@tracks) }

  match change {
    :add(track, place) => {
      if @tracks.any(other => other.id == track.id) { fail :duplicate_track(track.id) }
      @tracks.insert(@position_for(place), track)
    }
    :move(id, place) => @move(@find_waiting(id), @position_for(place))
    :remove(id) => @remove(@find(id))
    :start(id) => {
      @move(@find_waiting(id), @position_for(:next))
      if @played > 0 { @remove(0) }
    }
    :set_standby(id, is_on_standby) => @tracks[@find(id)].is_on_standby = is_on_standby
  }
}

// Moves a track to just before the one that's now at `to`.
fn Draft.move(edit self, from: Size, to: Size) {
  track = @tracks.remove(from)
  @tracks.insert(if to > from { to - 1 } else { to }, track)
}

fn Draft.remove(edit self, position: Size) {
  _ = @tracks.remove(position)
  if position == 0 { @played = 0 }
}

fn Draft.find(self, id: Int) -> Size fails Refusal {
  @tracks.find_where(track => track.id == id) else fail :unknown_track(id)
}

// Finds a track that hasn't begun.
fn Draft.find_waiting(self, id: Int) -> Size fails Refusal {
  position = @find(id)
  if position == 0 and @played > 0 { fail :already_on_air(id) }
  position
}

fn Draft.position_for(self, place: Place) -> Size fails Refusal {
  match place {
    :next => if @played > 0 { 1 } else { 0 }
    :before(id) => @find_waiting(id)
    :last => @tracks.size
  }
}

// The claims above use these definitions, which are kept apart from the code that they check.

spec fn is_in_time_order(entries: [Entry]) -> Bool {
  every j in 0..entries.size {
    every i in 0..j { entries[i].end <= entries[j].start }
  }
}

spec fn has_distinct_ids(tracks: [Track]) -> Bool { tracks.all_distinct(track => track.id) }

spec fn tracks_of(entries: [Entry]) -> [Track] { entries.map(entry => entry.track) }

// Every track, with the times at which it plays.
pub spec fn RunningOrder.entries(self) -> [Entry] { @lane.entries.map(entry => @timed(entry)) }

// Whether `found` is the one of these entries that starts first, or none if there aren't any.
spec fn is_earliest(found: Entry?, entries: [Entry]) -> Bool {
  first = found else return entries.is_empty()
  entries.has(first) and every entry in entries { first.start <= entry.start }
}

// Whether `after` is what this edit makes of `before`, just before the block at `now` plays. A
// track that stays on the air keeps its time, and otherwise the first track starts at once.
pub spec fn is_edited(before: RunningOrder, now: Size, change: Edit, after: RunningOrder) -> Bool {
  lineup = before.lineup_at(now)
  plays_on = lineup.is_on_air and not lineup.is_cut_by(change)
  after.edition == before.edition + 1
    and tracks_of(after.entries()) == lineup.tracks_after(change)
    and after.start == if plays_on { before.remaining(now)[0].start } else { now }
}

// The unfinished tracks at some moment, and whether the first has begun.
pub spec data Lineup { tracks: List<Track>, is_on_air: Bool }

pub spec fn RunningOrder.lineup_at(self, now: Size) -> Lineup {
  unfinished = @remaining(now)
  Lineup {
    tracks: tracks_of(unfinished),
    is_on_air: unfinished.size > 0 and unfinished[0].start < now,
  }
}

pub spec fn Lineup.allows(self, change: Edit) -> Bool {
  match change {
    :add(track, place) => not @has(track.id) and @has_place(place)
    :move(id, place) => @is_waiting(id) and @has_place(place)
    :start(id) => @is_waiting(id)
    :remove(id) | :set_standby(id, _) => @has(id)
  }
}

spec fn Lineup.has(self, id: Int) -> Bool {
  any track in @tracks { track.id == id }
}

spec fn Lineup.is_playing(self, id: Int) -> Bool {
  @is_on_air and @tracks.size > 0 and @tracks[0].id == id
}

spec fn Lineup.is_waiting(self, id: Int) -> Bool { @has(id) and not @is_playing(id) }

spec fn Lineup.has_place(self, place: Place) -> Bool {
  if place is :before(id) { @is_waiting(id) } else { true }
}

// Whether this edit drops the rest of the track that's on the air.
spec fn Lineup.is_cut_by(self, change: Edit) -> Bool {
  change is :start(_) or (change is :remove(id) and @is_playing(id))
}

// The tracks that an allowed edit leaves, in order.
spec fn Lineup.tracks_after(self, change: Edit) -> [Track] {
  if change is :add(track, place) { return @with_track(track, place) }
  at = @tracks.find_where(track => track.id == change.subject()) else return @tracks
  track = @tracks[at]
  others = Lineup { ..self, tracks: @tracks.without(at) }
  match change {
    :move(id, place) => if place == :before(id) { @tracks } else { others.with_track(track, place) }
    :start(_) => [track] + others.tracks[others.first_waiting()..]
    :set_standby(_, is_on_standby) => @tracks.with_item_at(at, Track { ..track, is_on_standby })
    else => others.tracks
  }
}

spec fn Lineup.with_track(self, track: Track, place: Place) -> [Track] {
  at = match place {
    :next => @first_waiting()
    :before(id) => @tracks.find_where(other => other.id == id) else @tracks.size
    :last => @tracks.size
  }

  @tracks[..at] + [track] + @tracks[at..]
}

spec fn Lineup.first_waiting(self) -> Int {
  if @is_on_air and @tracks.size > 0 { 1 } else { 0 }
}
