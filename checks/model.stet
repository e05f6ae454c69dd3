// A slow, plain version of the rules, written from the spec. It spells out every block that's still
// to play, and shares nothing with the real code but its data types.

import ../engine/order { Block, Edit, Place, Refusal, Track }

pub data FixedTrack { track: Track, time: Int }

pub data Model {
  // The ordinary tracks.
  tracks: List<Track>,

  // How many blocks of the first have played.
  played: Int = 0,

  // The fixed tracks, earliest first.
  fixed: List<FixedTrack> = [],
  now: Int = 0,
  hold_left: Int = 0,
}

// What plays at each time from now until the show is off the air. Dead air is none.
pub fn Model.schedule(self) -> List<Block?> {
  var future = copy self, blocks = List<Block?>()
  while not future.is_off_air() { blocks.push(future.play()) }
  blocks
}

// Every block that's still to play, in order.
pub fn Model.upcoming(self) -> List<Block> { @schedule().filter_map(block => block) }

// Every block that's beyond a cut, by its track's order and then by index.
pub fn Model.cut_off(self) -> List<Block> {
  upcoming = Set.of(@upcoming())
  all = @tracks.flat_map(track => List.filled_by(track.blocks, index => Block {
    track: track.id,
    index,
  }))

  all[@played..].filter(block => not upcoming.has(block))
}

// The ids of the tracks that are in the order.
pub fn Model.ids(self) -> Set<Int> { Set.of(@all_tracks().map(track => track.id)) }

pub fn Model.is_off_air(self) -> Bool { @tracks.is_empty() and @fixed.is_empty() }

// Plays one block, and returns it unless none is due.
pub fn Model.play(edit self) -> Block? {
  var block: Block? = none
  if copy @fixed_now() is some(fixed) {
    block = Block { track: fixed.track.id, index: @now - fixed.time }
    if @now + 1 == fixed.time + fixed.track.blocks { @drop(fixed.track.id) }
  } else if @hold_left == 0 and copy @tracks.first() is some(track) {
    block = Block { track: track.id, index: @played }
    @played += 1
    if @played == track.blocks { @drop(track.id) }
  }

  @now += 1
  if @hold_left > 0 { @hold_left -= 1 }
  @cut_if_due()
  block
}

fn Model.cut_if_due(edit self) {
  if @played > 0 and @fixed_now() is not none { @drop(@tracks[0].id) }
}

// Returns false, and changes nothing, if the edit should be refused.
pub fn Model.apply(edit self, change: Edit) -> Bool {
  if @refusal(change) is not none { return false }
  match change {
    :add(track, place) => @put(track, place)
    :move(id, place) => if place != :before(id) { @put(@pull(id), place) }
    :remove(id) => @drop(id)
    :start(id) => {
      if @on_air() is some(playing) { @drop(playing) }
      @tracks.insert(0, @pull(id))
      @hold_left = 0
    }
    :set_standby(id, is_on_standby) => {
      for edit track in @tracks {
        if track.id == id { track.is_on_standby = is_on_standby }
      }

      for edit it in @fixed {
        if it.track.id == id { it.track.is_on_standby = is_on_standby }
      }
    }
    :hold(blocks) => @hold_left = blocks
  }

  @cut_if_due()
  true
}

pub fn Model.refusal(self, change: Edit) -> Refusal? {
  match change {
    :add(track, _) if @find(track.id) is not none => :duplicate_track(track.id)
    :add(track, place) => @place_refusal(track, place)
    :move(id, place) => @waiting_refusal(id) else @place_refusal(try @find(id), place)
    :start(id) => @waiting_refusal(id) else @clash(id, @now, 1)
    :remove(id) | :set_standby(id, _) => if @find(id) is none { :unknown_track(id) } else { none }
    :hold(_) => none
  }
}

fn Model.waiting_refusal(self, id: Int) -> Refusal? {
  if @find(id) is none { return :unknown_track(id) }
  if @on_air() == id { :already_on_air(id) } else { none }
}

fn Model.place_refusal(self, track: Track, place: Place) -> Refusal? {
  match place {
    :next | :last => none
    :before(id) if @waiting_refusal(id) is none and @is_fixed(id) => :in_the_way(id)
    :before(id) => @waiting_refusal(id)
    :at(time) if time < @now or time >= @now + 4_294_967_296 => :bad_time(time)
    :at(time) => @clash(track.id, time, track.blocks)
  }
}

// Names the first fixed track, other than this one, that has any of these blocks.
fn Model.clash(self, id: Int, start: Int, blocks: Int) -> Refusal? {
  for time in start..start + blocks {
    if @fixed_at(time) is some(other) and other.track.id != id {
      return :in_the_way(other.track.id)
    }
  }

  none
}

// The tracks whose openings are protected: the next one, and those on standby that haven't begun.
pub fn Model.protected_tracks(self) -> List<Int> {
  var later = copy self
  _ = later.play()
  next =
    later.upcoming().first_where(block => block.index == 0 and not @is_fixed(block.track))?.track
  @all_tracks()
    .filter(track => next == track.id or (track.is_on_standby and @on_air() != track.id))
    .map(track => track.id)
}

pub fn Model.on_air(self) -> Int? {
  if @played > 0 { return @tracks[0].id }
  if @fixed_now() is some(fixed) and fixed.time < @now { fixed.track.id } else { none }
}

pub fn Model.held_song(self) -> Int? {
  if @played > 0 and @hold_left > 0 { @tracks[0].id } else { none }
}

fn Model.fixed_at(self, time: Int) -> FixedTrack? {
  @fixed.first_where(fixed => fixed.time <= time < fixed.time + fixed.track.blocks)
}

fn Model.fixed_now(self) -> FixedTrack? { @fixed_at(@now) }

fn Model.is_fixed(self, id: Int) -> Bool { @fixed.any(fixed => fixed.track.id == id) }

fn Model.all_tracks(self) -> List<Track> { @tracks + @fixed.map(fixed => fixed.track) }

fn Model.find(self, id: Int) -> Track? { copy @all_tracks().first_where(track => track.id == id) }

fn Model.drop(edit self, id: Int) {
  if @on_air() == id { @played = 0 }
  _ = @pull(id)
}

fn Model.pull(edit self, id: Int) -> Track {
  pulled = @find(id) else panic("the track was checked for")
  @tracks.retain(track => track.id != id)
  @fixed.retain(fixed => fixed.track.id != id)
  pulled
}

fn Model.put(edit self, track: Track, place: Place) {
  match place {
    :next => @tracks.insert(Int(@played > 0), track)
    :before(id) => @tracks.insert(@position(id), track)
    :last => @tracks.push(track)
    :at(time) => @fixed = (@fixed + [FixedTrack { track, time }]).sorted_by(fixed => fixed.time)
  }
}

fn Model.position(self, id: Int) -> Int {
  @tracks.find_where(track => track.id == id) else panic("the track was checked for")
}
