// A slow, plain version of the rules, written from the spec. It spells out every block that's still
// to play, and shares nothing with the real code but its data types.

import ../engine/order { Block, Edit, Place, Track }

pub data Model {
  tracks: List<Track>,

  // How many blocks of the first track have played.
  played: Int = 0,
}

// Every block that's still to play, in order.
pub fn Model.upcoming(self) -> List<Block> {
  all = @tracks.flat_map(track => List.filled_by(track.blocks, index => Block {
    track: track.id,
    index,
  }))

  copy all[@played..]
}

// Plays one block, and returns it unless the order has run out.
pub fn Model.play(edit self) -> Block? {
  track = copy try @tracks.first()
  block = Block { track: track.id, index: @played }
  @played += 1
  if @played == track.blocks { @drop(track.id) }
  block
}

// Returns false, and changes nothing, if the edit should be refused.
pub fn Model.apply(edit self, change: Edit) -> Bool {
  match change {
    :add(track, place) => {
      if @has(track.id) or not @allows(place) { return false }
      @put(track, place)
    }
    :move(id, place) => {
      if not @is_waiting(id) or not @allows(place) { return false }
      if place != :before(id) { @put(@pull(id), place) }
    }
    :remove(id) => {
      if not @has(id) { return false }
      @drop(id)
    }
    :start(id) => {
      if not @is_waiting(id) { return false }
      if @on_air() is some(playing) { @drop(playing) }
      @tracks.insert(0, @pull(id))
    }
    :set_standby(id, is_on_standby) => {
      edit track = @tracks.first_where(other => other.id == id) else return false
      track.is_on_standby = is_on_standby
    }
  }

  true
}

// Whether this block is in the opening of the next track, or of one that's on standby.
pub fn Model.is_protected(self, block: Block, opening: Int) -> Bool {
  is_next = @tracks.get(1)?.id == block.track
  is_on_standby = @tracks.any(track => track.id == block.track and track.is_on_standby)
  (is_next or is_on_standby) and block.index < opening
}

fn Model.on_air(self) -> Int? {
  if @played > 0 { @tracks[0].id } else { none }
}

fn Model.has(self, id: Int) -> Bool { @tracks.any(track => track.id == id) }

fn Model.is_waiting(self, id: Int) -> Bool { @has(id) and @on_air() != id }

fn Model.allows(self, place: Place) -> Bool {
  if place is :before(id) { @is_waiting(id) } else { true }
}

fn Model.drop(edit self, id: Int) {
  if @on_air() == id { @played = 0 }
  _ = @pull(id)
}

fn Model.pull(edit self, id: Int) -> Track { @tracks.remove(@position(id)) }

fn Model.put(edit self, track: Track, place: Place) {
  match place {
    :next => @tracks.insert(Int(@on_air() is not none), track)
    :before(id) => @tracks.insert(@position(id), track)
    :last => @tracks.push(track)
    :at(_) => panic("no edit that's drawn fixes a track")
  }
}

fn Model.position(self, id: Int) -> Int {
  @tracks.find_where(track => track.id == id) else panic("the track was checked for")
}

// Draws an edit among so few ids that most of them name a track in the order.
pub fn draw_edit(below: fn(Int) -> Int, longest: Int) -> Edit {
  id = below(6)
  place = [Place.next, Place.last, Place.before(below(6))][below(3)]
  match below(8) {
    0..=2 => :add(Track { id, blocks: 1 + below(longest), is_on_standby: below(3) == 0 }, place)
    3 | 4 => :move(id, place)
    5 => :remove(id)
    6 => :start(id)
    else => :set_standby(id, below(2) == 0)
  }
}
