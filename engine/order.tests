fn track(id: Int, blocks: Length = 10) -> Track { Track { id, blocks } }

// Tracks 1, 2 and 3, which start at times 0, 10 and 20.
fn three_tracks() -> RunningOrder { RunningOrder.new([track(1), track(2), track(3)]) }

// Each track's id and start, after an edit at `now`.
fn starts_after(now: Size, change: Edit) -> List<(Int, Int)> {
  three_tracks().edited(now, change).remaining(now).map(entry => (entry.track.id, Int(entry.start)))
}

test "tracks are laid end to end" {
  order = RunningOrder.new([track(7, 3), track(5, 1), track(9, 4)])
  expect order.remaining(0).map(entry => entry.start) == [0, 3, 4] and order.end == 8
  expect order.remaining(3).map(entry => entry.track.id) == [5, 9]
  expect order.remaining(8).is_empty()
}

test starts_after {
  4, :add(track(4, 5), :next)      => [(1, 0), (4, 10), (2, 15), (3, 25)]
  4, :add(track(4, 5), :before(3)) => [(1, 0), (2, 10), (4, 20), (3, 25)]
  14, :add(track(1, 5), :last)     => [(2, 10), (3, 20), (1, 30)]
  4, :move(3, :next)               => [(1, 0), (3, 10), (2, 20)]
  4, :move(2, :last)               => [(1, 0), (3, 10), (2, 20)]
  4, :move(2, :before(3))          => [(1, 0), (2, 10), (3, 20)]
  4, :move(2, :before(2))          => [(1, 0), (2, 10), (3, 20)]
  4, :remove(2)                    => [(1, 0), (3, 10)]
  4, :remove(1)                    => [(2, 4), (3, 14)]
  4, :start(3)                     => [(3, 4), (2, 14)]
}

test "a track isn't on the air until its first block has played" {
  expect starts_after(10, :move(2, :last)) == [(3, 10), (2, 20)]
  expect starts_after(10, :move(3, :next)) == [(3, 10), (2, 20)]
  expect starts_after(10, :start(3)) == [(3, 10), (2, 20)]
  expect starts_after(11, :move(2, :last)) fails :already_on_air(2)
}

test "a track that's added after the order has run out starts at once" {
  expect starts_after(45, :add(track(4), each(Place.next, Place.last))) == [(4, 45)]
}

test "standby is set without moving anything" {
  order = three_tracks().edited(4, :set_standby(3, true))
  expect order.remaining(4)[2]
    == Entry { track: Track { ..track(3), is_on_standby: true }, start: 20, end: 30 }
}

test "edits that make no sense are refused" {
  expect RunningOrder.new([track(1), track(2), track(1)]) fails :duplicate_track(1)
  expect starts_after(4, :add(track(1), :last)) fails :duplicate_track(1)
  expect starts_after(4, :add(track(4), :before(1))) fails :already_on_air(1)
  expect starts_after(4, :start(1)) fails :already_on_air(1)
  expect starts_after(4, :move(2, :before(9))) fails :unknown_track(9)
  expect starts_after(10, :remove(1)) fails :unknown_track(1)
}

test "a refusal names its track" {
  expect "{Refusal.unknown_track(9)}" == "track 9 isn't in the running order"
  expect "{Refusal.duplicate_track(2)}" == "track 2 is already in the running order"
  expect "{Refusal.already_on_air(1)}" == "track 1 is already on the air"
}
