// Replays a show's edits on the plain model, to say what its listeners should have heard.

import ../playout { Counts, Edit, Output, Track }
import ./model { Model }

// The model refuses this edit, which the show made.
pub data WronglyAccepted { time: Size, change: Edit }

// What the model plays if each edit is made at its time, and every block is ready. Edits that share
// a time are made in the order given.
pub fn expected_outputs(tracks: [Track], edits: [(Size, Edit)], blocks: Size) -> List<Output> {
  edits_by_time = edits.group_by(it => Int(it.0))
  var model = Model { tracks }, outputs = List<Output>()
  for now in 0..blocks {
    for (time, change) in edits_by_time.get(now) else [] {
      if not model.apply(change) { fail WronglyAccepted { time, change } }
    }

    gap: Output = if model.is_off_air() { :off_air } else { :dead_air }
    outputs.push(if model.play() is some(block) { :audio(block) } else { gap })
  }

  outputs
}

// What happened in a show whose timing the test doesn't control.
pub data Recording {
  // Each edit that was accepted, with the time at which it took effect.
  edits: List<(Size, Edit)> = [],
  heard: List<Output> = [],
}

// Says where the show differed from the model, or from its counts. Any block may have been silent.
pub fn Recording.problems(self, tracks: [Track], counts: Counts) -> List<Text> {
  expected = expected_outputs(tracks, @edits, @heard.size) catch wrong {
    return ["{wrong.change} was wrongly accepted at time {wrong.time}"]
  }

  var problems = List<Text>()
  for time, output in @heard {
    is_right = output == expected[time] or (output is :silence and expected[time] is :audio(_))
    if not is_right { problems.push("{output} was out of order at time {time}") }
  }

  played = @heard.count(output => output is :audio(_))
  silent = @heard.count(output => output is :silence)
  dead_air = @heard.count(output => output is :dead_air)
  if (counts.played, counts.silent, counts.dead_air) != (played, silent, dead_air) {
    problems.push("{played} played, {silent} silent and {dead_air} dead air, but {counts}")
  }

  problems
}
