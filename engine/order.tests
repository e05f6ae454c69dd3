fn track(id: Int, blocks: Length = 10) -> Track { Track { id, blocks } }

// Tracks 1, 2 and 3, which start at times 0, 10 and 20.
fn three_tracks() -> RunningOrder { RunningOrder.new([track(1), track(2), track(3)]) }

// Each track's id and start, after an edit at `now`.
fn starts_after(now: Size, change: Edit) -> List<(Int, Int)> {
  three_tracks().edited(now, change).remaining(now).map(entry => (entry.track.id, Int(entry.start)))
}

test "tracks are laid end to end" {
  order = RunningOrder.new([track(7, 3), track(5, 1), track(9, 4)])
  expect order.remaining(0).map(entry => entry.start) == [0, 3, 4] and order.end == 8
  expect order.remaining(3).map(entry => entry.track.id) == [5, 9]
  expect order.remaining(8).is_empty()
}

test starts_after {
  4, :add(track(4, 5), :next)      => [(1, 0), (4, 10), (2, 15), (3, 25)]
  4, :add(track(4, 5), :before(3)) => [(1, 0), (2, 10), (4, 20), (3, 25)]
  14, :add(track(1, 5), :last)     => [(2, 10), (3, 20), (1, 30)]
  4, :move(3, :next)               => [(1, 0), (3, 10), (2, 20)]
  4, :move(2, :last)               => [(1, 0), (3, 10), (2, 20)]
  4, :move(2, :before(3))          => [(1, 0), (2, 10), (3, 20)]
  4, :move(2, :before(2))          => [(1, 0), (2, 10), (3, 20)]
  4, :remove(2)                    => [(1, 0), (3, 10)]
  4, :remove(1)                    => [(2, 4), (3, 14)]
  4, :start(3)                     => [(3, 4), (2, 14)]
}

test "a track isn't on the air until its first block has played" {
  expect starts_after(10, :move(2, :last)) == [(3, 10), (2, 20)]
  expect starts_after(10, :move(3, :next)) == [(3, 10), (2, 20)]
  expect starts_after(10, :start(3)) == [(3, 10), (2, 20)]
  expect starts_after(11, :move(2, :last)) fails :already_on_air(2)
}

test "a track that's added after the order has run out starts at once" {
  expect starts_after(45, :add(track(4), each(Place.next, Place.last))) == [(4, 45)]
}

test "standby is set without moving anything" {
  order = three_tracks().edited(4, :set_standby(3, true))
  expect order.remaining(4)[2]
    == Entry { track: Track { ..track(3), is_on_standby: true }, start: 20, end: 30 }
}

test "an edit can't repeat an id, name a missing track or go ahead of the one on the air" {
  expect RunningOrder.new([track(1), track(2), track(1)]) fails :duplicate_track(1)
  expect starts_after(4, :add(track(1), :last)) fails :duplicate_track(1)
  expect starts_after(4, :add(track(4), :before(1))) fails :already_on_air(1)
  expect starts_after(4, :start(1)) fails :already_on_air(1)
  expect starts_after(4, :move(2, :before(9))) fails :unknown_track(9)
  expect starts_after(10, :remove(1)) fails :unknown_track(1)
}

test "a refusal names its track" {
  expect "{Refusal.unknown_track(9)}" == "track 9 isn't in the running order"
  expect "{Refusal.duplicate_track(2)}" == "track 2 is already in the running order"
  expect "{Refusal.already_on_air(1)}" == "track 1 is already on the air"
  expect "{Refusal.bad_time(7)}" == "time 7 has passed, or is too far ahead"
  expect "{Refusal.in_the_way(9)}" == "fixed track 9 is in the way"
}

// Makes each edit at its time, and returns the unfinished tracks after the last. A track is written
// as its id and times, with a star if it's fixed.
fn timetable(edits: [(Size, Edit)]) -> Text {
  var order = three_tracks(), time = 0
  for (now, change) in edits { (order, time) = (order.edited(now, change), now) }
  rows = order.remaining(time).map(entry => (entry, ""))
    + order.fixed.remaining(time).map(entry => (entry, "*"))
  rows
    .sorted_by(row => row.0.start)
    .map(((entry, mark)) => "{entry.track.id}{mark}:{entry.start}-{entry.end}")
    .join(" ")
}

// The timetable after one edit, once track 9 has been fixed for times 15 to 17.
fn around_news(now: Size, change: Edit) -> Text {
  timetable([(1, :add(track(9, 3), :at(15))), (now, change)])
}

test around_news {
  4, :set_standby(9, true)       => "1:0-10 2:10-15 9*:15-18 3:18-28"
  4, :add(track(4, 5), :next)    => "1:0-10 4:10-15 9*:15-18 2:18-28 3:28-38"
  4, :add(track(4, 2), :at(13))  => "1:0-10 2:10-13 4*:13-15 9*:15-18 3:18-28"
  4, :add(track(4, 2), :at(18))  => "1:0-10 2:10-15 9*:15-18 4*:18-20 3:20-30"
  4, :add(track(4, 2), :at(50))  => "1:0-10 2:10-15 9*:15-18 3:18-28 4*:50-52"
  4, :add(track(4, 2), :at(4))   => "4*:4-6 2:6-15 9*:15-18 3:18-28"
  10, :add(track(4, 2), :at(10)) => "4*:10-12 2:12-15 9*:15-18 3:18-28"
  4, :move(2, :at(20))           => "1:0-10 3:10-15 9*:15-18 2*:20-30"
  4, :move(9, :at(16))           => "1:0-10 2:10-16 9*:16-19 3:19-29"
  4, :move(9, :next)             => "1:0-10 9:10-13 2:13-23 3:23-33"
  4, :move(9, :before(3))        => "1:0-10 2:10-20 9:20-23 3:23-33"
  4, :start(9)                   => "9:4-7 2:7-17 3:17-27"
  14, :start(3)                  => "3:14-15 9*:15-18"
  15, :start(9)                  => "9:15-18 3:18-28"
  16, :add(track(4, 5), :next)   => "9*:15-18 4:18-23 3:23-33"
  16, :remove(9)                 => "3:16-26"
}

test "a cut can be undone until it's reached" {
  expect around_news(14, :remove(9)) == "2:10-20 3:20-30"
  expect around_news(15, :remove(9)) == "3:15-25"
  expect timetable([(4, :add(track(9), :at(4))), (4, :remove(9))]) == "2:4-14 3:14-24"
}

test "a time is bad if it has passed, or is 2^32 blocks ahead" {
  time = each(3, -1, Int.min_value(), 4 + (1 << 32), Int.max_value())
  expect around_news(4, :add(track(4), :at(time))) fails :bad_time(named) and named == time
  expect around_news(4, :move(3, :at(3 + (1 << 32)))).ends_with("3*:4294967299-4294967309")
}

test "nothing overlaps a fixed track, goes before it or is started over it" {
  expect around_news(4, :add(track(4, 2), :at(each(14..=17)))) fails :in_the_way(9)
  expect around_news(16, :add(track(4), :at(17))) fails :in_the_way(9)
  expect around_news(4, :add(track(4), :before(9))) fails :in_the_way(9)
  expect around_news(4, :move(each(3, 9), :before(9))) fails :in_the_way(9)
  expect around_news(each(15..=17), :start(3)) fails :in_the_way(9)
  expect timetable([
    (0, :move(2, :at(30))),
    (0, :move(3, :at(20))),
    (0, :move(1, :at(25))),
  ]) fails :in_the_way(3)
}

test "a refusal names an unknown, repeated or on-air track first, and then a bad time" {
  expect around_news(4, :add(track(9), :at(0))) fails :duplicate_track(9)
  expect around_news(4, :move(7, each(Place.at(0), :before(9)))) fails :unknown_track(7)
  expect around_news(4, :move(1, each(Place.at(0), :before(9)))) fails :already_on_air(1)
  expect around_news(
    16,
    each(Edit.move(9, :at(0)), :move(3, :before(9)), :start(9)),
  ) fails :already_on_air(9)
  expect around_news(16, :move(3, :at(15))) fails :bad_time(15)
}

// The timetable after one edit, once the show has been held from time 4 until 24.
fn during_hold(now: Size, change: Edit) -> Text { timetable([(4, :hold(20)), (now, change)]) }

test during_hold {
  4, :hold(0)                  => "1:0-10 2:10-20 3:20-30"
  9, :hold(0)                  => "1:5-15 2:15-25 3:25-35"
  9, :hold(20)                 => "1:5-35 2:35-45 3:45-55"
  9, :move(3, :next)           => "1:5-30 3:30-40 2:40-50"
  9, :remove(1)                => "2:24-34 3:34-44"
  9, :start(3)                 => "3:9-19 2:19-29"
  9, :add(track(9, 3), :at(9)) => "9*:9-12 2:24-34 3:34-44"
  9, :move(3, :at(20))         => "1:5-20 3*:20-30 2:30-40"
  26, :hold(0)                 => "1:20-30 2:30-40 3:40-50"
  26, :hold(1)                 => "1:20-31 2:31-41 3:41-51"
  30, :hold(5)                 => "2:35-45 3:45-55"
}

test "a held song can't be started or moved, and nothing can be put before it" {
  change = each(Edit.start(1), :move(1, :last), :move(2, :before(1)))
  expect during_hold(each(4, 23, 24), change) fails :already_on_air(1)
}

test "a hold moves no fixed track, and runs down while one plays" {
  expect around_news(12, :hold(2)) == "2:10-15 9*:15-18 3:18-28"
  expect around_news(12, :hold(9)) == "2:10-15 9*:15-18 3:21-31"
  expect around_news(10, :hold(5)) == "9*:15-18 2:18-28 3:28-38"
  expect around_news(16, :hold(9)) == "9*:15-18 3:25-35"
}
