// Holds a long order again and again on real threads, around fixed bulletins. Holds have to go on
// taking effect, and listeners to hear just what the plain model does.

import ../checks/bulletins { make_edit }
import ../playout { HoldLength, Presenter }

const bulletin_count = 10

// It lasts beyond every bulletin.
const longest: HoldLength = (1 << 32) - 1

// The presenter makes these holds in turn.
const lengths: List<HoldLength> = [5, 400, 0, 0, longest, 30]

fn main() -> u8 {
  (counts, recording) = bulletins.play_show(bulletin_count, present)
  var problems = recording.problems(bulletins.songs(), counts)
  if not recording.heard.any(output => output is :audio(block) and block.track >= 0) {
    problems.push("no song was heard")
  }

  // A busy machine may stop a thread for a while, so this doesn't ask for a round in every gap.
  rounds = recording.edits
    .filter(((time, change)) => time < recording.heard.size and change == :hold(longest))
    .map(it => it.0)
  gaps = bulletins.gaps_with(rounds)
  if gaps < bulletin_count / 2 { problems.push("the holds stalled") }

  Console.print("{rounds.size} rounds of holds, in {gaps} gaps between bulletins: {counts}")
  bulletins.report(problems)
}

fn present(presenter: Presenter) {
  loop {
    for length in lengths {
      if Timer.sleep(1ms) is not :woke { return }
      _ = make_edit(presenter, :hold(length))
    }
  }
}
