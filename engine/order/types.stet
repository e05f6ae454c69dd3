// The tracks, edits and refusals that the package's callers use.

part of order

// The limit keeps a show's length far from overflow. It's over a year of 10 ms blocks.
pub type Length = Int where 1 <= it < 1 << 32

// How many blocks the show can be held for.
pub type HoldLength = Int where 0 <= it < 1 << 32

// The id names both the track's place in the order and its audio in storage.
pub data Track { id: Int, blocks: Length, is_on_standby: Bool = false }

// One block of a track's audio. The first has index 0.
pub data Block { track: Int, index: Size }

// A track can be fixed for any time that's fewer than this many blocks ahead.
const horizon = 1 << 32

// Places are named by tracks and not by positions, which shift as tracks finish.
pub type Place =
  // First among the ordinary tracks that aren't on the air.
  | next
  | before(Int)
  | last

  // Fixes the track at this time of the show. A track in any other place is ordinary.
  | at(Int)

pub type Edit =
  | add(Track, Place)
  | move(Int, Place)

  // Removing the track that's on the air skips the rest of it.
  | remove(Int)

  // Plays this track now, as an ordinary one, and drops the rest of the one that's on the air.
  | start(Int)
  | set_standby(Int, Bool)

  // Stops the ordinary tracks for this many blocks, in place of what's left of any earlier hold.
  | hold(HoldLength)

// The id of the track that an edit is about, if there is one.
fn Edit.subject(self) -> Int? {
  match self {
    :add(track, _) => track.id
    :move(id, _) | :remove(id) | :start(id) | :set_standby(id, _) => id
    :hold(_) => none
  }
}

// The time for which an edit fixes its track, if it does.
fn Edit.fixed_time(self) -> Int? {
  if self is :add(_, :at(time)) | :move(_, :at(time)) { time } else { none }
}

// Why an edit was refused. Each case but `bad_time` has the id of the track that's at fault.
pub type Refusal =
  | unknown_track(Int)
  | duplicate_track(Int)
  | already_on_air(Int)

  // This time has passed, or is 2^32 or more blocks ahead.
  | bad_time(Int)

  // The earliest fixed track that the edit would overlap, go before or cut short.
  | in_the_way(Int)

pub Refusal is Shown {
  fn text(self) -> Text {
    match self {
      :unknown_track(id) => "track {id} isn't in the running order"
      :duplicate_track(id) => "track {id} is already in the running order"
      :already_on_air(id) => "track {id} is already on the air"
      :bad_time(time) => "time {time} has passed, or is too far ahead"
      :in_the_way(id) => "fixed track {id} is in the way"
    }
  }
}
