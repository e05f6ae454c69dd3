import sim
import ./simulated { SlowStorage }

const settings = Settings {
  block_size: 4,
  buffers: 8,
  loaders: 3,
  openings: Openings { blocks: 2, lead: 2 },
}

const block_time = 10ms

// What a show's listeners heard. The playing thread can't change the test's own variables.
locked port Listener = Recording { add, outputs }

type Recording { heard: List<Output> = [] }

fn Recording.add(edit self, output: Output) { @heard.push(output) }

fn Recording.outputs(self) -> List<Output> { @heard }

with Listener = Recording {}

// Plays this many blocks on time, and checks that each has the samples that it should.
fn listen(edit player: Player, blocks: Int) {
  var out = [i16(1); 4]
  for _ in 0..blocks {
    output = player.next(edit out)
    var expected = [i16(0); 4]
    if output is :audio(block) { simulated.compose(block, edit expected) }
    expect out == expected
    Listener.add(output)
    _ = Timer.sleep(block_time)
  }
}

// Writes each block that was heard as its track's id, a silent one as "_", and dead air as ".".
fn heard() -> Text {
  Listener.outputs()
    .map(output => match output {
      :audio(block) => "{block.track}"
      :silence => "_"
      :off_air => "."
    })
    .join("")
}

// Tracks 1, 2, 3 and so on, with these lengths.
fn tracks_of(lengths: [Length]) -> List<Track> {
  List.filled_by(lengths.size, i => Track { id: i + 1, blocks: lengths[i] })
}

test "storage that's slower than a block plays without a gap"
    with Storage = SlowStorage { latency: 20ms } {
  sim.set_max_delay(0ms)
  counts = run(settings, tracks_of([9, 1, 10]), (edit player) => listen(edit player, 22))
  expect heard() == "11111111123333333333.."
  expect counts == Counts { played: 20 }
}

test "with no warm-up, the blocks that come too late are silence"
    with Storage = SlowStorage { latency: 15ms } {
  sim.set_max_delay(0ms)
  counts = run(
    Settings { ..settings, warm_up: 0s },
    tracks_of([9]),
    (edit player) => listen(edit player, 9),
  )
  expect heard() == "__1111111"
  expect counts == Counts { played: 7, silent: 2 }
}

test "storage that never answers holds up neither the show nor its end"
    with Storage = SlowStorage { latency: 24h } {
  sim.set_max_delay(0ms)
  start = Clock.monotonic()
  counts = run(settings, tracks_of([5]), (edit player) => listen(edit player, 6))
  expect heard() == "_____." and counts == Counts { silent: 5 }
  expect Clock.monotonic() - start == settings.warm_up + block_time * 6
}

test "failed reads are counted silence" with Storage = SlowStorage { failures_per_thousand: 1000 } {
  sim.set_max_delay(0ms)
  counts = run(settings, tracks_of([5]), (edit player) => listen(edit player, 5))
  expect heard() == "_____" and counts == Counts { silent: 5, failed_reads: 5 }
}

data Unplugged {}

test "a failure of the player ends the show, and another can follow" with Storage = SlowStorage {} {
  sim.set_max_delay(0ms)
  expect run(settings, tracks_of([99]), (edit player) => {
    listen(edit player, 2)
    if player.now() == 2 { fail Unplugged {} }
  }) fails Unplugged {}

  _ = run(settings, tracks_of([1, 2]), (edit player) => listen(edit player, 4))
  expect heard() == "11122."
}

test "an order with two tracks of one id is refused" with Storage = SlowStorage {} {
  expect run(settings, tracks_of([1]) + tracks_of([2]), (edit _) => {}) fails :duplicate_track(1)
}
