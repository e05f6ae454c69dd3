const tracks: List<Track> = [Track { id: 1, blocks: 2 }]

fn audio(index: Size) -> Output { :audio(playout.Block { track: 1, index }) }

test "a recording may have silence for a block that was due, and nowhere else" {
  edits: List<(Size, Edit)> = [(1, :hold(1))]
  right = Recording { edits, heard: [:silence, :dead_air, audio(1), :off_air] }
  expect right.problems(tracks, Counts { played: 1, silent: 1, dead_air: 1 }) == []
  expect right.problems(tracks, Counts { played: 2, dead_air: 1 }).size == 1

  wrong = Recording { edits, heard: [audio(0), :silence, audio(0)] }
  expect wrong.problems(tracks, Counts { played: 2, silent: 1 }).size == 2
}

test "a recording can't have an edit that the model refuses" {
  recording = Recording { edits: [(0, :remove(9))], heard: [audio(0)] }
  expect recording.problems(tracks, Counts { played: 1 })
    == ["{Edit.remove(9)} was wrongly accepted at time 0"]
}
