import ./order { Length, Track }

const no_openings = Openings { blocks: 0 }

// Tracks 1, 2, 3 and so on, with these lengths.
fn plan_for(
  lengths: [Length],
  buffers: BufferCount,
  openings: Openings = no_openings,
  loaders: LoaderCount = 1,
) -> Plan {
  tracks = List.filled_by(lengths.size, i => Track { id: i + 1, blocks: lengths[i] })
  Plan.new(RunningOrder.new(tracks), buffers, loaders, openings)
}

// Does jobs until there are none, and returns each one's track and block.
fn Plan.load_all(edit self) -> List<(Int, Int)> {
  var loaded = List<(Int, Int)>()
  while @take_job() is some(job) {
    @finish_job(job.buffer, true)
    loaded.push((job.block.track, job.block.index))
  }

  loaded
}

fn Plan.make_edit(edit self, change: Edit) { expect @apply(@revise(change)) }

fn Plan.must_take_job(edit self) -> Job { @take_job() else panic("there's no job") }

test "blocks are loaded in playing order, as buffers come free" {
  var plan = plan_for([2, 3], 4)
  expect plan.load_all() == [(1, 0), (1, 1), (2, 0), (2, 1)]
  plan.advance_to(3)
  expect plan.load_all() == [(2, 2)]
  plan.advance_to(9)
  expect plan.counts == Counts { played: 5 }
}

test "the most buffers can all be filled, and then move on" {
  var plan = plan_for([1000], max_buffers)
  expect plan.load_all() == List.filled_by(max_buffers, i => (1, Int(i)))
  plan.advance_to(1)
  expect plan.load_all() == [(1, max_buffers)]
}

test "a reshuffle gives up the blocks that are needed last, and keeps the rest" {
  var plan = plan_for([1, 3, 2], 4)
  _ = plan.load_all()
  plan.make_edit(:move(3, :before(2)))
  expect plan.load_all() == [(3, 0), (3, 1)] and plan.counts.given_up == 2
  plan.advance_to(4)
  expect plan.counts.played == 4
}

test "a block that arrives late is silence, and its buffer is the loader's until then" {
  var plan = plan_for([5], 1)
  job = plan.must_take_job()
  plan.advance_to(2)
  expect plan.take_job() is none
  plan.finish_job(job.buffer, true)
  expect plan.load_all() == [(1, 2)] and plan.counts == Counts { silent: 2 }
}

test "a read for a removed track isn't used for a new track with the same id" {
  var plan = plan_for([5], 1)
  job = plan.must_take_job()
  plan.make_edit(:remove(1))
  plan.make_edit(:add(Track { id: 1, blocks: 2 }, :last))
  expect plan.is_canceled(job.buffer)
  plan.finish_job(job.buffer, each(true, false))
  expect plan.buffers == [:empty] and plan.counts.failed_reads == 0
}

test "a read whose block's time has passed goes on until its track ends, wherever that moves" {
  var plan = plan_for([5], 1)
  job = plan.must_take_job()
  plan.advance_to(2)
  plan.make_edit(:hold(10))
  time = each(2..20)
  plan.advance_to(time)
  expect plan.is_canceled(job.buffer) == (time >= 15)
}

test "a block that can't be read costs only its own place" {
  var plan = plan_for([3], 3)
  plan.finish_job(plan.must_take_job().buffer, false)
  expect plan.load_all() == [(1, 1), (1, 2)]
  plan.advance_to(3)
  expect plan.counts == Counts { played: 2, silent: 1, failed_reads: 1 }
}

// Plays on, one block at a time, and returns how many pass before track 2's first is read.
fn Plan.wait_for_track_2(edit self) -> (Int, Job) {
  for waited in 0..2000 {
    while @take_job() is some(job) {
      if job.block == (Block { track: 2, index: 0 }) { return (waited, job) }
      @finish_job(job.buffer, true)
    }

    @advance_to(@now + 1)
  }

  panic("it was never read")
}

// Fails the next read of track 2's first block, and returns how many blocks passed before it.
fn Plan.fail_track_2(edit self) -> Int {
  (waited, job) = @wait_for_track_2()
  @finish_job(job.buffer, false)
  waited
}

const one_block_openings = Openings { blocks: 1, lead: 2 }

test "a failed block's wait runs from the end of its read, and the plan is settled meanwhile" {
  var plan = plan_for([500, 5], 6, one_block_openings)
  (_, job) = plan.wait_for_track_2()
  plan.advance_to(20)
  plan.finish_job(job.buffer, false)
  _ = plan.load_all()
  expect plan.is_settled() and plan.fail_track_2() == 8
}

test "a block that loses its buffer has its failures forgotten" {
  var plan = plan_for([500, 5, 5], 6, one_block_openings)
  expect [plan.fail_track_2(), plan.fail_track_2(), plan.fail_track_2()] == [0, 8, 16]
  plan.make_edit(:move(2, :last))
  _ = plan.load_all()
  plan.make_edit(:move(2, :next))
  expect [plan.fail_track_2(), plan.fail_track_2()] == [0, 8]
}

test "a failed block's wait isn't stretched by a start that's made late" {
  var plan = plan_for([500, 5, 500], 6, one_block_openings)
  plan.advance_to(1)
  _ = plan.fail_track_2()
  revision = plan.revise(:start(3))
  plan.advance_to(6)
  expect plan.apply(revision) and plan.order.start == 6
  expect plan.fail_track_2() == 3
}

test "a block with no buffer doesn't delay a retry that's needed just as soon" {
  var plan = plan_for([500, 5], 4, one_block_openings)
  _ = plan.fail_track_2()
  plan.advance_to(1)

  // Track 3's opening ties with track 2's and plays first, but there's never a buffer for it.
  plan.make_edit(:set_standby(2, true))
  plan.make_edit(:add(Track { id: 3, blocks: 5 }, :next))
  expect plan.fail_track_2() == 7
    and not plan.buffers.any(it => it is :assigned(cue, _) and cue.block.track == 3)
}

test "openings come after the lead, and share the buffers evenly" {
  var plan = plan_for([50, 50, 50, 50], 8, Openings { blocks: 2, lead: 2 })
  plan.make_edit(:set_standby(4, true))
  expect plan.load_all() == [(1, 0), (1, 1), (1, 2), (2, 0), (4, 0), (1, 3), (2, 1), (4, 1)]
}

test "a track that's started early has no silence if it was on standby, and otherwise has some" {
  is_on_standby = each(true, false)
  var plan = plan_for([50, 50, 50], 12, Openings { blocks: 3, lead: 3 })
  plan.make_edit(:set_standby(3, is_on_standby))
  for time in 1..=20 {
    _ = plan.load_all()
    plan.advance_to(time)
  }

  plan.make_edit(:start(3))
  plan.advance_to(23)
  expect plan.counts.silent == if is_on_standby { 0 } else { 3 }
}

test "more standby tracks than buffers don't starve the track that's playing" {
  var plan = plan_for(List.filled(300, Length(20)), 6, Openings { blocks: 4, lead: 3 })
  for id in 1..=300 { plan.make_edit(:set_standby(id, true)) }
  for time in 3..=60 by 3 {
    _ = plan.load_all()
    plan.advance_to(time)
  }

  expect plan.counts.played == 60
}

test "a block isn't given up for one that's needed at the same time" {
  var plan = plan_for([50, 50, 50, 50], 4, Openings { blocks: 1, lead: each(0, 1) })
  plan.make_edit(:set_standby(4, true))
  expect plan.load_all() == [(1, 0), (1, 1), (2, 0), (4, 0)]
  plan.make_edit(:set_standby(3, true))
  expect plan.take_job() is none
}

test "a guess keeps its share of the loaders until it ends, whatever becomes of its track" {
  var plan = plan_for([50, 50, 50, 50], 6, Openings { blocks: 1, lead: 2 }, loaders: 2)
  _ = plan.load_all()
  plan.make_edit(:set_standby(3, true))
  guess = plan.must_take_job()
  plan.make_edit(each(Edit.remove(3), :set_standby(3, false), :start(3)))
  plan.make_edit(:set_standby(4, true))
  expect not plan.load_all().has((4, 0))
  plan.finish_job(guess.buffer, each(true, false))
  expect plan.load_all().has((4, 0))
}

test "while guesses have their share, an opening is still read at its place in the order" {
  var plan = plan_for([5, 3, 3], 12, Openings { blocks: 2, lead: 2 }, loaders: 2)
  plan.make_edit(:set_standby(3, true))
  jobs = List.filled_by(11, _ => plan.must_take_job())
  expect jobs.map(job => (job.block.track, Int(job.block.index)))
    == [(1, 0), (1, 1), (1, 2), (2, 0), (1, 3), (1, 4), (2, 1), (2, 2), (3, 0), (3, 1), (3, 2)]
}

test "an edit that's been worked out still applies after the loaders have had their turns" {
  var plan = plan_for([1, 1, 1], 3)
  revision = plan.revise(:start(3))
  _ = plan.load_all()
  expect plan.apply(revision) and plan.sheet().dues == [1, 2, 0]
}

test "a revision doesn't apply once a track has begun, or another edit has been made" {
  var plan = plan_for([5, 5, 5], 3)
  revision = plan.revise(:start(3))
  if each(true, false) { plan.advance_to(1) } else { plan.make_edit(:set_standby(2, true)) }
  expect not plan.apply(revision)
}

test "a revision applies until the song on the air ends" {
  var plan = plan_for([5, 5, 5], 3)
  plan.advance_to(1)
  revision = plan.revise(each(Edit.start(3), :move(3, :next)))
  time = each(1..=6)
  plan.advance_to(time)
  expect plan.apply(revision) == (time < 5) and plan.now == time
}

test "fixed tracks are loaded across dead air, and count as silent if they aren't ready" {
  var plan = plan_for([2], 5)
  for id in 7..=9 {
    plan.make_edit(:add(Track { id, blocks: 2 }, :at(1000 * id)))
  }

  expect plan.load_all() == [(1, 0), (1, 1), (7, 0), (7, 1), (8, 0)]
  plan.advance_to(each(0, 1, 500, 7000, 7001, 9001, 9002))
  plan.advance_to(20_000)
  expect plan.counts == Counts { played: 5, silent: 3, dead_air: 8994 }
}

fn news_at(time: Int, blocks: Length = 2) -> Edit { :add(Track { id: 9, blocks }, :at(time)) }

// The track and index of each block that has a buffer.
fn Plan.buffered_blocks(self) -> List<(Int, Int)> {
  @buffers
    .filter_map(buffer => if buffer is :assigned(cue, _) {
      some((cue.block.track, Int(cue.block.index)))
    } else {
      none
    })
    .sorted()
}

test "cut-off blocks aren't read, even into empty buffers" {
  var plan = plan_for([9, 1], 12)
  plan.make_edit(news_at(2))
  expect plan.load_all() == [(1, 0), (1, 1), (9, 0), (9, 1), (2, 0)]
}

test "a cut-off block whose read failed is read again only if the cut is undone" {
  var plan = plan_for([90], 64)
  jobs = List.filled_by(64, _ => plan.must_take_job())
  for job in jobs { plan.finish_job(job.buffer, job.block.index != 40) }
  plan.make_edit(news_at(30))
  plan.advance_to(20)
  expect plan.load_all() == [(9, 0), (9, 1)]
  plan.make_edit(:remove(9))
  expect plan.load_all().first() == (1, 40)
}

test "cut-off blocks are given up first, by their tracks' order and then by index" {
  var plan = plan_for([7, 3], 10)
  _ = plan.load_all()

  // Track 1's cut-off blocks would have played later than track 2's.
  plan.make_edit(news_at(1, 1))
  plan.make_edit(:add(Track { id: 8, blocks: 2 }, :at(3)))
  expect plan.load_all() == [(9, 0), (8, 0), (8, 1)] and plan.counts.given_up == 3
  expect plan.buffered_blocks().filter(it => it.0 < 8)
    == List.filled_by(6, i => (1, Int(i))) + [(2, 0)]
}

test "cut-off blocks are freed when their track finishes, which isn't giving them up" {
  var plan = plan_for([9], 6)
  _ = plan.load_all()
  plan.advance_to(1)
  cut = each(1, 3)
  plan.make_edit(news_at(cut))
  if cut == 3 {
    plan.advance_to(2)
    expect plan.buffered_blocks() == [(1, 2), (1, 3), (1, 4), (1, 5)]
    plan.advance_to(3)
  }

  expect plan.buffered_blocks() == [] and plan.counts == Counts { played: cut }
}

test "a cut-off block of an opening is still needed early, but loses a tie to one that will play" {
  var plan = plan_for([6, 9], 20, Openings { blocks: 4, lead: 4 })
  plan.make_edit(news_at(7))
  expect plan.load_all()[4..] == [(1, 4), (2, 0), (1, 5), (2, 1), (2, 2), (9, 0), (2, 3), (9, 1)]
}

test "a cut-off block of an opening is only read as a guess" {
  var plan = plan_for([1, 9], 20, Openings { blocks: 4, lead: 4 }, loaders: 2)
  plan.make_edit(news_at(2))
  jobs = List.filled_by(5, _ => plan.must_take_job())
  expect jobs[4].block == Block { track: 2, index: 1 } and plan.take_job() is none
}

test "a fixed track's opening is protected only on standby, and the next track is an ordinary one" {
  is_on_standby = each(true, false)
  var plan = plan_for([50, 50], if is_on_standby { 5 } else { 4 }, one_block_openings)
  plan.make_edit(:add(Track { id: 9, blocks: 5, is_on_standby }, :at(50)))
  expect plan.load_all()[3..] == if is_on_standby { [(9, 0), (2, 0)][..] } else { [(2, 0)][..] }
}

test "a track that's on the air can't be started early, so standby doesn't protect it" {
  var plan = plan_for([9], 12, Openings { blocks: 6, lead: 1 })
  plan.make_edit(:set_standby(1, true))
  plan.make_edit(news_at(2))
  plan.advance_to(1)
  expect plan.load_all() == [(1, 1), (9, 0), (9, 1)]
}

// Each track's id, start and end, with the ordinary ones first.
fn Plan.times(self) -> List<(Int, Int, Int)> {
  (@order.remaining(@now) + @order.fixed.remaining(@now)).map(
    entry => (entry.track.id, Int(entry.start), Int(entry.end))
  )
}

test "a slow start takes its time from the track that's cut, until none of that is left" {
  var plan = plan_for([50, 10, 10, 10], 3)
  plan.make_edit(news_at(15))
  plan.advance_to(1)
  revision = plan.revise(:start(4))
  time = each(1..=6)
  plan.advance_to(time)
  expect plan.apply(revision) == (time < 5)
  if time < 5 {
    expect plan.times() == [(4, time, time + 10), (2, time + 10, 15), (3, 17, 27), (9, 15, 17)]
  }
}

test "a slow edit doesn't fix a track for a time that has passed" {
  var plan = plan_for([50], 3)
  _ = plan.load_all()
  plan.advance_to(1)
  revision = plan.revise(news_at(2))
  time = each(2, 3)
  plan.advance_to(time)
  expect plan.apply(revision) == (time == 2)
  if time == 2 {
    expect plan.times() == [(9, 2, 4)] and plan.buffered_blocks() == []
  }
}

test "a slow edit starts no track over a fixed one, and moves none that has begun" {
  var plan = plan_for([1], 3)
  plan.make_edit(news_at(9))
  plan.advance_to(5)
  (change, last_chance) =
    each((Edit.add(Track { id: 2, blocks: 9 }, :last), 8), (:move(9, :at(20)), 9))
  revision = plan.revise(change)
  time = each(8..=11)
  plan.advance_to(time)
  expect plan.apply(revision) == (time <= last_chance)
}

test "a held song keeps its buffers, and is loaded from the block where it stopped" {
  var plan = plan_for([6, 2], 3)
  _ = plan.load_all()
  plan.advance_to(2)
  blocks = each(1, 200, (1 << 32) - 1)
  plan.make_edit(:hold(blocks))
  expect plan.load_all() == [(1, 3), (1, 4)]
  expect plan.sheet().source_at(1 + blocks) == :dead_air
  expect plan.sheet().dues == [3 + blocks, 4 + blocks, 2 + blocks]
  plan.advance_to(20 + blocks)
  expect plan.counts == Counts { played: 5, silent: 3, dead_air: blocks }
}

test "a held song is protected from its next block, even on standby, and the next track follows" {
  var plan = plan_for([50, 50], 3, Openings { blocks: 2, lead: 1 })
  plan.make_edit(:set_standby(1, true))
  plan.advance_to(1)
  plan.make_edit(:hold(100))
  expect plan.load_all() == [(1, 1), (2, 0), (1, 2)]
}

test "a song that's held until a fixed time is read but not played, and the hold is dead air" {
  var plan = plan_for([50, 1], 9)
  plan.make_edit(news_at(5))
  plan.advance_to(1)
  plan.make_edit(:hold(10))
  expect plan.load_all() == [(9, 0), (9, 1), (1, 1), (1, 2), (2, 0), (1, 3), (1, 4), (1, 5), (1, 6)]
  plan.advance_to(each(1..=12))
  plan.advance_to(20)
  expect plan.counts == Counts { played: 3, silent: 1, dead_air: 8 }
}

// The index of track 1's block that plays at each of the next few times, or -1 if none does.
fn Plan.next_indexes(self) -> List<Int> {
  List.filled_by(5, wait => match @sheet().source_at(@now + wait) {
    :buffer(position) if @buffers[position] is :assigned(cue, _) => Int(cue.block.index)
    else => -1
  })
}

test "a slow hold stops the song at the block that it has got to, and lasts in full" {
  var plan = plan_for([20, 5], 20)
  _ = plan.load_all()
  plan.advance_to(1)
  revision = plan.revise(:hold(3))
  time = each(1..=18)
  plan.advance_to(time)
  expect plan.apply(revision) and plan.next_indexes() == [-1, -1, -1, time, time + 1]
  expect plan.order.end == 28
}

test "a slow hold that replaces another goes on from the block where that one stopped" {
  var plan = plan_for([20, 5], 20)
  _ = plan.load_all()
  plan.advance_to(4)
  plan.make_edit(:hold(10))
  (blocks, expected) = each((0, [4, 5, 6, 7, 8]), (2, [-1, -1, 4, 5, 6]))
  revision = plan.revise(:hold(blocks))
  time = each(4..=15)
  plan.advance_to(time)
  expect plan.apply(revision) == (time < 14)
  if time < 14 {
    expect plan.next_indexes() == expected and plan.order.end == time + blocks + 21
  }
}

test "a slow edit that's made during a hold leaves the hold's end where it was" {
  var plan = plan_for([20, 5], 20)
  _ = plan.load_all()
  plan.advance_to(4)
  plan.make_edit(:hold(10))
  revision = plan.revise(:remove(2))
  plan.advance_to(12)
  expect plan.apply(revision) and plan.next_indexes() == [-1, -1, 4, 5, 6]
}

test "a slow hold is worked out again if it would last beyond a fixed time" {
  var plan = plan_for([50, 10], 3)
  plan.make_edit(news_at(15))
  plan.advance_to(1)
  revision = plan.revise(:hold(10))
  time = each(1..=9)
  plan.advance_to(time)
  expect plan.apply(revision) == (time <= 5)
  expect plan.times() == [(1, 0, 15), (2, 17, 27), (9, 15, 17)]
}
