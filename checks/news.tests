// Plays whole shows that have the news at a fixed time, as a user of the package would.

import sim
import ../playout { Block, Edit, Settings, Storage, Track }
import ./studio {
  Logbook, LoggedRead, Outcome, ScriptedStorage, Show, Studio, edit_at, edit_now, heard, jams_after,
  news, ready, refusal_at, rows, songs, wait_for,
}

with Studio = Logbook {}, Storage = ScriptedStorage {}

const add_news: (Size, Edit) = (10, :add(news, :at(150)))

test "the news cuts the song before it, and what's cut off is never read" {
  counts = Show { edits: [add_news] }.play_with(presenter => {
    expect rows(presenter)
      == [(1, 0, false, 0), (2, 100, false, 50), (9, 150, true, 0), (3, 180, false, 0)]
  })

  expect heard() == "1:0-99 2:100-149 9:150-179 3:180-279"
  expect (counts.played, counts.silent, counts.dead_air) == (280, 0, 0)
  expect not Studio.reads().any(it => it.block.track == 2 and it.block.index > 49)
}

fn news_opens_slowly(started: LoggedRead, _earlier: [LoggedRead]) -> Outcome {
  if started.block == (Block { track: 9, index: 0 }) {
    Outcome { delay: 600ms }
  } else {
    Outcome {}
  }
}

test "slow storage doesn't shift the news"
    with Storage = ScriptedStorage { script: news_opens_slowly } {
  _ = Show { edits: [add_news] }.play()
  expect heard() == "1:0-99 2:100-149 silent:150-150 9+1:151-179 3:180-279"
}

test "a song that fits before the news leaves the next one whole" {
  _ = Show { edits: [add_news] }.play_with(presenter => {
    edit_at(presenter, 20, :add(Track { id: 4, blocks: 50 }, :next))
    expect rows(presenter).all(row => row.3 == 0)
  })

  expect heard() == "1:0-99 4:100-149 9:150-179 2:180-279 3:280-379"
}

test "a song that's started takes over the cut" {
  _ = Show { edits: [add_news, (20, :set_standby(3, true)), (60, :start(3))] }.play()
  expect heard() == "1:0-59 3:60-149 9:150-179 2:180-279"
}

test "the wait for the news is dead air" {
  counts = Show { tracks: songs([100]), edits: [add_news] }.play()
  expect heard() == "1:0-99 dead:100-149 9:150-179"
  expect (counts.played, counts.silent, counts.dead_air) == (130, 0, 50)
}

test "a song that's added during dead air starts at once" {
  counts = Show { tracks: songs([100]), edits: [add_news] }.play_with(presenter => {
    wait_for(120, notice: 9ms)
    expect edit_now(presenter, :add(Track { id: 2, blocks: 100 }, :last)) == 120
    expect rows(presenter) == [(2, 120, false, 70), (9, 150, true, 0)]
  })

  // The edit is made just after block 119, so a 15 ms read is too late for one block.
  expect heard() == "1:0-99 dead:100-119 silent:120-120 2+1:121-149 9:150-179"
  expect counts.dead_air == 20
}

test "edits that would disturb the news are refused, and change nothing" {
  _ = Show { edits: [add_news] }.play_with(presenter => {
    before = rows(presenter)
    weather = Track { id: 8, blocks: 30 }
    for time in [9, 4_294_967_306] {
      expect refusal_at(presenter, 10, :add(weather, :at(time))) == :bad_time(time)
    }

    for change in [Edit.add(weather, :at(121)), :add(weather, :at(179)), :move(3, :before(9))] {
      expect refusal_at(presenter, 10, change) == :in_the_way(9)
    }

    expect rows(presenter) == before
    edit_at(presenter, 10, :add(weather, :at(180)))
    for time in [150, 160] {
      expect refusal_at(presenter, time, :start(3)) == :in_the_way(9)
    }

    expect refusal_at(presenter, 160, :move(9, :at(500))) == :already_on_air(9)
  })

  expect heard() == "1:0-99 2:100-149 9:150-179 8:180-209 3:210-309"
}

test "removing the news doesn't bring back the song that it cut" {
  _ = Show { edits: [add_news, (160, :remove(9))] }.play()
  expect heard() == "1:0-99 2:100-149 9:150-159 3:160-259"
}

test "starting the news early undoes its cut" {
  _ = Show { edits: [add_news, (20, :set_standby(9, true)), (60, :start(9))] }.play()
  expect heard() == "1:0-59 9:60-89 2:90-189 3:190-289"
}

test "an opening that's mostly cut off is still ready for an early start" {
  _ = Show {}.play_with(presenter => {
    edit_at(presenter, 1, :add(news, :at(103)))
    edit_at(presenter, 5, :move(3, :next))
    expect rows(presenter)[1] == (3, 100, false, 97)
    wait_for(59)
    expect ready(presenter, 3) == 8
    edit_at(presenter, 60, :start(3))
  })

  expect heard() == "1:0-59 3:60-102 9:103-132 2:133-232"
}

test "cut-off blocks are given up first, and the rest are there if the cut is undone"
    with Storage = ScriptedStorage { script: jams_after(_, _, Settings {}.buffers) } {
  sim.set_max_delay(0ms)
  counts = playout.run(
    Settings {},
    Show {}.tracks,
    (edit _) => { _ = Timer.sleep(1s) },
    presenter => {
      expect ready(presenter, 1) == 40
      expect edit_now(presenter, :add(Track { id: 9, blocks: 2 }, :at(10))) == 0
      _ = Timer.sleep(100ms)
      expect Studio.reads()[48..].map(it => (it.block.track, Int(it.block.index)))
        == [(9, 0), (9, 1), (2, 8), (2, 9)]
      expect edit_now(presenter, :remove(9)) == 0
      expect rows(presenter)[0] == (1, 0, false, 0) and ready(presenter, 1) == 36
    },
  )

  expect counts.given_up == 4
}

test "a show that starts with no tracks is off the air until one is fixed, and then dead air" {
  edits: List<(Size, Edit)> = [(10, :add(Track { id: 9, blocks: 20 }, :at(30)))]
  counts = Show { tracks: [], edits, blocks: 60 }.play()
  expect heard() == "off:0-9 dead:10-29 9:30-49 off:50-59"
  expect (counts.played, counts.silent, counts.dead_air) == (20, 0, 20)
}
