part of order

// An edit loses only the tracks that it removes or cuts short.
proof fn keeps_tracks(lineup: Lineup, change: Edit, now: Int) {
  require has_distinct_ids(lineup.tracks) and lineup.allows(change, now)

  spec after = lineup.tracks_after(change)

  // Any track that it isn't about moves by at most one place.
  claim every i, track in lineup.tracks {
    if lineup.is_playing(track.id) and lineup.is_cut_by(change) {
      every other in after { other.id != track.id }
    } else {
      track.id == change.subject()
        or after.get(i - 1) == track
        or after.get(i) == track
        or after.get(i + 1) == track
    }
  }

  // The one that it's about keeps its length.
  claim every track in lineup.tracks {
    if track.id == change.subject() {
      every other in after { other.id != track.id or other.blocks == track.blocks }
        and (change is :remove(_) or any other in after { other.id == track.id })
    }
  }
}
