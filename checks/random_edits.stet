// Draws the edits for tests of random shows.

import random { Rng }
import ../engine/order { Edit, Place, Track }

// The kinds of edit that a show gets, besides those that reshuffle its ordinary tracks.
pub data EditMix { longest_track: Int, fixes_times: Bool = false, has_holds: Bool = false }

pub fn EditMix.draw(self, edit rng: Rng, now: Int) -> Edit {
  if @has_holds and rng.below(4) == 0 {
    draw_hold(edit rng, @longest_track)
  } else if @fixes_times {
    draw_timed_edit(edit rng, @longest_track, now)
  } else {
    draw_reshuffle(edit rng, @longest_track)
  }
}

// Draws an edit among so few ids that most of them name a track in the order.
fn draw_reshuffle(edit rng: Rng, longest: Int) -> Edit {
  id = rng.below(6)
  place = [Place.next, Place.last, Place.before(rng.below(6))][rng.below(3)]
  match rng.below(8) {
    0..=2 =>
      :add(Track { id, blocks: 1 + rng.below(longest), is_on_standby: rng.below(3) == 0 }, place)
    3 | 4 => :move(id, place)
    5 => :remove(id)
    6 => :start(id)
    else => :set_standby(id, rng.below(2) == 0)
  }
}

// Draws a reshuffle, and half of the time makes its place a time from just before `now`.
pub fn draw_timed_edit(edit rng: Rng, longest: Int, now: Int) -> Edit {
  change = draw_reshuffle(edit rng, longest)
  if rng.below(2) == 0 { return change }
  span = 1 + rng.below(3 * longest)
  time = now - 1 + rng.below(span)
  match change {
    :add(track, _) => :add(track, :at(time))
    :move(id, _) => :move(id, :at(time))
    else => change
  }
}

// Draws a hold, which is often of no blocks, and may outlast a track.
pub fn draw_hold(edit rng: Rng, longest: Int) -> Edit {
  if rng.below(4) == 0 { return :hold(0) }
  span = 1 + rng.below(2 * longest)
  :hold(rng.below(span))
}
