// Starts one track after another in a long order on real threads, around fixed bulletins. Edits
// have to go on taking effect, and to shift no fixed track.

import ../checks/bulletins { make_edit, song_count }
import ../playout { Presenter }

const bulletin_count = 20

fn main() -> u8 {
  (_, recording) = bulletins.play_show(bulletin_count, present)

  // The time that each start reported, by its track.
  var starts = Map<Int, Size>()
  for (time, change) in recording.edits {
    if change is :start(id) { starts[id] = time }
  }

  var problems = List<Text>()
  for time, output in recording.heard {
    :audio(block) = output else continue
    start = if block.track < 0 { -block.track } else { starts.get(block.track) else continue }
    if time != start + block.index { problems.push("{block} was heard at {time}") }
  }

  if not recording.heard.any(output => output is :audio(block) and block.track < 0) {
    problems.push("no bulletin was heard")
  }

  // A busy machine may stop a thread for a while, so this doesn't ask for a start in every gap.
  gaps = bulletins.gaps_with(starts.values())
  if gaps < bulletin_count * 3 / 4 { problems.push("the starts stalled") }

  Console.print("{starts.size} starts, in {gaps} gaps between bulletins")
  bulletins.report(problems)
}

fn present(presenter: Presenter) {
  for id in song_count / 2..song_count by 2 {
    if Timer.sleep(1ms) is not :woke { return }
    _ = make_edit(presenter, :move(id - 1, :last))
    time = make_edit(presenter, :start(id)) else continue

    // It's only missing if a bulletin has cut it already.
    if presenter.status().tracks.first_where(row => row.track.id == id) is some(row)
        and row.start != time {
      panic("track {id} was started at {time}, but is down for {row.start}")
    }
  }
}
