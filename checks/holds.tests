// Plays whole shows that are held for a spoken link, as a user of the package would.

import ../playout { Edit, HoldLength, Openings, Presenter, Settings, Storage, Track }
import ./studio {
  Logbook, Outcome, ScriptedStorage, Show, Studio, edit_at, heard, news, one_track, ready,
  refusal_at, rows, songs, wait_for,
}

const longest_hold = Edit.hold((1 << 32) - 1)

with Studio = Logbook {}, Storage = ScriptedStorage {}

fn starts(presenter: Presenter) -> List<Int> { rows(presenter).map(row => row.1) }

test "a held song goes on where it stopped, and the show carries on that much later" {
  counts = Show {}.play_with(presenter => {
    edit_at(presenter, 50, :hold(30))
    wait_for(60)
    expect presenter.status().hold_left == 20 and starts(presenter) == [30, 130, 230]
    expect ready(presenter, 1) == 40 and ready(presenter, 2) == 8
    wait_for(90)
    expect presenter.status().hold_left == 0 and starts(presenter) == [30, 130, 230]
  })

  expect heard() == "1:0-49 dead:50-79 1+50:80-129 2:130-229 3:230-329"
  expect (counts.played, counts.silent, counts.dead_air) == (300, 0, 30)
}

test "a hold of 0 ends a hold, and otherwise changes nothing" {
  counts = Show { edits: [(50, :hold(1000)), (70, :hold(0)), (90, :hold(0))] }.play()
  expect heard() == "1:0-49 dead:50-69 1+50:70-119 2:120-219 3:220-319"
  expect counts.dead_air == 20
}

test "a new hold replaces what's left of the one before" {
  counts = Show { edits: [(50, :hold(30)), (70, :hold(30))] }.play()
  expect heard() == "1:0-49 dead:50-99 1+50:100-149 2:150-249 3:250-349"
  expect counts.dead_air == 50
}

test "between two songs, the hold comes before whichever is first" {
  _ = Show { edits: [(100, :hold(30)), (110, :move(3, :next))] }.play()
  expect heard() == "1:0-99 dead:100-129 3:130-229 2:230-329"
}

test "a held song is still on the air, and the next track is the one after it" {
  _ = Show {}.play_with(presenter => {
    edit_at(presenter, 50, :hold(100))
    for change in [Edit.move(1, :last), :start(1)] {
      expect refusal_at(presenter, 60, change) == :already_on_air(1)
    }

    edit_at(presenter, 60, :add(Track { id: 4, blocks: 20 }, :next))
    wait_for(100)
    expect ready(presenter, 1) == 40 and ready(presenter, 4) == 8
  })

  expect heard() == "1:0-49 dead:50-149 1+50:150-199 4:200-219 2:220-319 3:320-419"
}

test "removing the held song leaves the hold running" {
  _ = Show { edits: [(50, :hold(100)), (60, :remove(1))] }.play()
  expect heard() == "1:0-49 dead:50-149 2:150-249 3:250-349"
}

test "starting a track ends the hold, and drops the held song" {
  counts = Show { edits: [(50, :hold(100)), (70, :start(2))] }.play()
  expect heard() == "1:0-49 dead:50-69 2:70-169 3:170-269"
  expect counts.dead_air == 20
}

test "a hold runs down while the show is off the air" {
  edits: List<(Size, Edit)> = [(110, :hold(30)), (120, :add(Track { id: 2, blocks: 100 }, :last))]
  counts = Show { tracks: songs([100]), edits, blocks: 241 }.play()
  expect heard() == "1:0-99 off:100-119 dead:120-139 2:140-239 off:240-240"
  expect (counts.played, counts.silent, counts.dead_air) == (200, 0, 20)
}

test "a hold before the news takes its time from the song that's cut" {
  _ = Show { edits: [(10, :add(news, :at(150))), (50, :hold(30))] }.play()
  expect heard() == "1:0-49 dead:50-79 1+50:80-129 2:130-149 9:150-179 3:180-279"
}

test "the news is on time during a hold, and cuts the held song" {
  counts = Show {}.play_with(presenter => {
    edit_at(presenter, 10, :add(news, :at(150)))
    edit_at(presenter, 50, :hold(250))
    expect rows(presenter)
      == [(1, 250, false, 50), (9, 150, true, 0), (2, 300, false, 0), (3, 400, false, 0)]
    wait_for(200)
    expect presenter.status().hold_left == 100 and starts(presenter) == [300, 400]
  })

  expect heard() == "1:0-49 dead:50-149 9:150-179 dead:180-299 2:300-399 3:400-499"
  expect (counts.played, counts.silent, counts.dead_air) == (280, 0, 220)
}

test "ending the longest hold before the news undoes the held song's cut" {
  _ = Show { edits: [(10, :add(news, :at(150))), (50, longest_hold), (51, :hold(0))] }.play()
  expect heard() == "1:0-49 dead:50-50 1+50:51-100 2:101-149 9:150-179 3:180-279"
}

test "a hold doesn't stop the news once it's on the air" {
  _ = Show { edits: [(10, :add(news, :at(150))), (160, :hold(30))] }.play()
  expect heard() == "1:0-99 2:100-149 9:150-179 dead:180-189 3:190-289"
}

test "a song that was held until the news has lost neither its buffers nor its place" {
  _ = Show { edits: [(10, :add(news, :at(150))), (50, :hold(1000)), (90, :hold(0))] }.play()
  expect heard() == "1:0-49 dead:50-89 1+50:90-139 2:140-149 9:150-179 3:180-279"
}

test "moving the news later saves the held song that it would have cut" {
  edits: List<(Size, Edit)> = [
    (10, :add(news, :at(100))),
    (50, :hold(80)),
    (90, :move(9, :at(300))),
  ]
  _ = Show { edits }.play()
  expect heard() == "1:0-49 dead:50-129 1+50:130-179 2:180-279 3:280-299 9:300-329"
}

test "news on standby that's started during a hold plays at once, and ends the hold" {
  on_standby = Edit.add(Track { ..news, is_on_standby: true }, :at(300))
  _ = Show { edits: [(10, on_standby), (50, :hold(100)), (70, :start(9))], blocks: 301 }.play()
  expect heard() == "1:0-49 dead:50-69 9:70-99 2:100-199 3:200-299 off:300-300"
}

test "a held song gets every buffer if openings are of no blocks" {
  show = Show {
    settings: Settings { openings: Openings { blocks: 0 } },
    edits: [(10, :add(news, :at(360_000))), (50, longest_hold)],
    blocks: 400,
  }

  _ = show.play_with(presenter => {
    wait_for(149)
    expect [1, 2, 3, 9].map(id => ready(presenter, id)) == [48, 0, 0, 0]
    edit_at(presenter, 150, :hold(0))
  })

  expect heard() == "1:0-49 dead:50-149 1+50:150-199 2:200-299 3:300-399"
}

test "the status is right for the longest tracks, the latest news and the longest hold" {
  (longest, news_time) = (4_294_967_295, 4_294_967_305)
  news_row = (9, news_time, true, 0)
  _ = Show { tracks: songs([longest, longest]), blocks: 30 }.play_with(presenter => {
    edit_at(presenter, 10, :add(Track { ..news, blocks: longest }, :at(news_time)))
    expect rows(presenter) == [(1, 0, false, 0), (2, longest, false, 4_294_967_285), news_row]
    edit_at(presenter, 20, longest_hold)
    expect rows(presenter)
      == [(1, longest, false, 4_294_967_275), news_row, (2, 8_589_934_600, false, 0)]
  })
}

// Tracks 1, 2, 3 and so on, of 1,000 blocks each. The last few may be on standby.
fn long_songs(count: Size, on_standby: Size = 0) -> List<Track> {
  List.filled_by(count, i => Track {
    id: i + 1,
    blocks: 1000,
    is_on_standby: i >= count - on_standby,
  })
}

const news_in_an_hour = Edit.add(Track { id: 9, blocks: 3000 }, :at(360_000))

test "a song that's held until the news keeps its buffers, and goes on cleanly" {
  _ = Show { tracks: long_songs(3), blocks: 300 }.play_with(presenter => {
    edit_at(presenter, 10, news_in_an_hour)
    edit_at(presenter, 50, longest_hold)
    wait_for(149)
    expect [1, 2, 9].map(id => ready(presenter, id)) == [40, 8, 0]
    edit_at(presenter, 150, :hold(0))
  })

  expect heard() == "1:0-49 dead:50-149 1+50:150-299"
}

test "a song that's held until the news goes on cleanly, even if the news is slow to read"
    with Storage = ScriptedStorage { script: one_track(_, _, 9, Outcome { delay: 1s }) } {
  edits: List<(Size, Edit)> = [(10, news_in_an_hour), (50, longest_hold), (560, :hold(0))]
  _ = Show { tracks: long_songs(3), edits, blocks: 800 }.play()
  expect heard() == "1:0-49 dead:50-559 1+50:560-799"
}

test "a held song shares the buffers evenly with the tracks that might start early" {
  (change, ending) = each((Edit.hold(0), "1+50"), (:start(7), "7"))
  _ = Show { tracks: long_songs(7, on_standby: 5), blocks: 300 }.play_with(presenter => {
    edit_at(presenter, 50, :hold(1000))
    wait_for(149)
    expect presenter.status().tracks.count(it => it.ready >= 6) == 7
    edit_at(presenter, 150, change)
  })

  expect heard() == "1:0-49 dead:50-149 {ending}:150-299"
}

test "a held song leaves room for the news, and for the song after that" {
  edits: List<(Size, Edit)> = [
    (10, :add(Track { ..news, blocks: 100 }, :at(200))),
    (50, longest_hold),
    (320, :hold(0)),
  ]
  _ = Show { tracks: long_songs(3), edits, blocks: 400 }.play()
  expect heard() == "1:0-49 dead:50-199 9:200-299 dead:300-319 2:320-399"
}

type Soon = Int where 1 <= it <= 60
type UpToSix = Int where 0 <= it <= 6

test "however a hold is ended, and whatever is waiting, nothing is silent" (
  length: HoldLength,
  ended_after: Soon,
  news_after: Soon?,
  on_standby: UpToSix,
) {
  news_time = if news_after is some(wait) { 20 + wait } else { 360_000 }
  edits: List<(Size, Edit)> = [
    (1, :add(news, :at(news_time))),
    (20, :hold(length)),
    (20 + ended_after, :hold(0)),
  ]
  counts = Show { tracks: long_songs(2 + on_standby, on_standby), edits, blocks: 120 }.play()
  expect counts.silent == 0
}
