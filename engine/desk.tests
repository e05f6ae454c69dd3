import cores
import sim
import ../checks/replay { expected_outputs }
import ./handover { Buffers, Output, Sheets }
import ./order { HoldLength, RunningOrder, Track }
import ./plan { Openings }
import ./sheet { Sequel, Sheet }

fn open_show(buffers: Int) {
  open(Plan.new(RunningOrder.new([Track { id: 1, blocks: 9 }]), buffers, 4, Openings {}), 1)
}

test "loaders that ask at the same time get different blocks and buffers" {
  open_show(4)
  jobs = simulate(
    only: [],
    () => cores.map([1, 2, 3], _ => step_in_line((edit agenda) => agenda.take_job())),
  )
  expect jobs.filter_map(job => job?.block.index).sorted() == [0, 1, 2]
  expect jobs.filter_map(job => job?.buffer).sorted() == [0, 1, 2]
}

test "a step that the player overtakes is taken again" {
  open_show(4)
  var player = new_receiver(), out = [i16(0)]
  job = step_in_line((edit agenda) => {
    if player.now < 2 { _ = player.next(edit out) }
    agenda.take_job()
  })

  expect job?.block.index == 2
  expect current_plan().buffers.count(buffer => buffer is not :empty) == 1
}

test "a step that fails leaves the plan as it was, and gives up its turn" {
  open_show(1)
  expect step_in_line((edit agenda) => {
    _ = agenda.take_job()
    some(agenda.plan.revise(:remove(9)).now)
  }) fails :unknown_track(9)

  expect step_in_line((edit agenda) => agenda.take_job())?.block.index == 0
}

test "the show has warmed up once the buffers are full" {
  open_show(1)
  _ = step_in_line((edit agenda) => agenda.take_job())
  expect phase() == :warming_up
  _ = step_in_line((edit agenda) => {
    agenda.finish_job(0, true)
    some(true)
  })

  expect phase() == :running
}

test "an edit that finds the turn taken is made once it comes free" {
  sim.set_max_delay(0ms)
  open_show(4)
  (job, time) = tasks.all(
    () => step_in_line((edit agenda) => {
      _ = Timer.sleep(2ms)
      agenda.take_job()
    }),
    () => {
      _ = Timer.sleep(1ms)
      edit_order(:add(Track { id: 2, blocks: 1 }, :last))
    },
  )

  expect job?.block.index == 0 and time == 0 and current_plan().order.end == 10
}

test "edits that are made at the same time are all kept" {
  open_show(4)
  _ = simulate(
    only: [],
    () => cores.map([2, 3, 4], id => edit_order(:add(Track { id, blocks: 1 }, :last))),
  )
  expect current_plan().order.remaining(0).map(entry => entry.track.id).sorted() == [1, 2, 3, 4]
}

// Takes one slow turn after another, and returns whether it saw the order grow within 200 of them.
fn crowd_the_desk() -> Bool {
  for _ in 0..200 {
    end = step_in_line((edit agenda) => {
      _ = Timer.sleep(200us)
      some(agenda.plan.order.end)
    }) catch _ {
      return false
    }

    if end != 9 { return true }
  }

  false
}

test "loaders that always want a turn don't keep an edit from getting one" {
  open_show(1)
  (first, second, _) = simulate(only: [], () => tasks.all(crowd_the_desk, crowd_the_desk, () => {
    _ = Timer.sleep(1ms)
    edit_order(:add(Track { id: 2, blocks: 1 }, :last))
  }))

  expect first and second
}

test "a start that the player overtakes plays its track from the first block" {
  sim.set_max_delay(0ms)
  tracks = [Track { id: 1, blocks: 9 }, Track { id: 2, blocks: 2 }]
  open(Plan.new(RunningOrder.new(tracks), 1, 1, Openings {}), 1)
  var player = new_receiver(), out = [i16(0)]
  _ = player.next(edit out)
  revision = current_plan().revise(:start(2))
  for _ in 0..3 { _ = player.next(edit out) }

  expect submit(revision) == 4
  expect step_in_line((edit agenda) => agenda.take_job())?.block
    == order.Block { track: 2, index: 0 }
  for expected in [Output.silence, :silence, :off_air] { expect player.next(edit out) == expected }
}

test "a start that's crowded out by a fixed track is booked, unless the player stops" {
  sim.set_max_delay(0ms)
  tracks = List.filled_by(40, id => Track { id, blocks: if id == 0 { 99 } else { 1 } })
  open(Plan.new(RunningOrder.new(tracks), 1, 1, Openings {}), 1)
  _ = edit_order(:add(Track { id: 99, blocks: 1 }, :at(20)))
  var player = new_receiver(), out = [i16(0)]
  _ = player.next(edit out)
  late = current_plan().revise(:start(7))
  for _ in 0..2 { _ = player.next(edit out) }
  expect submit(late) is none

  blocks = each(3, 4, 9)
  (_, time) = tasks.all(
    () => {
      for _ in 0..blocks {
        _ = Timer.sleep(60ms)
        _ = player.next(edit out)
      }
    },
    () => make_or_book(late),
  )

  expect time == if blocks < 4 { none } else { some(7) }
  expect current_plan().order.remaining(7)[0].track.id == if blocks < 4 { 0 } else { 7 }
}

// A song and then jingles, of which any lateness pushes one past the news.
const jingles = List.filled_by(90, id => Track { id, blocks: if id == 0 { 50 } else { 1 } })
const news = Edit.add(Track { id: 99, blocks: 3 }, :at(60))

// Fills the buffers, and then plays these blocks with no pause.
fn Receiver.hear(edit self, blocks: Size) -> List<Output> {
  var out = [i16(0)]
  while (step_in_line((edit agenda) => agenda.take_job()) catch _ { none }) is some(job) {
    Buffers.fill(job.buffer, job.block, out)
    _ = step_in_line((edit agenda) => some(agenda.finish_job(job.buffer, true))) catch _ { none }
  }

  List.filled_by(blocks, _ => @next(edit out))
}

// Plays this many blocks while an edit is worked out, so that it has to be booked.
fn overtaken_edit(change: Edit, lateness: Size) -> (Receiver, List<Output>, Revision) {
  sim.set_max_delay(0ms)
  open(Plan.new(RunningOrder.new(jingles), plan.max_buffers, 1, Openings {}), 1)
  _ = edit_order(news)
  var player = new_receiver()
  first = player.hear(1)
  late = current_plan().revise(change)
  heard = first + player.hear(lateness)
  expect submit(late) is none
  (player, heard, late)
}

type BeyondTheNews = HoldLength where it >= 60
type Burst = Int where 1 <= it <= 8

// To the presenter, blocks that play while its thread is busy are a burst too.
test "a slow edit takes effect at its second try, whatever bursts the player takes" (
  lateness: Burst,
  bursts: [Burst; 3],
  hold: BeyondTheNews?,
) {
  change: Edit = if hold is some(blocks) { :hold(blocks) } else { :start(7) }
  var (player, heard, late) = overtaken_edit(change, lateness)
  (_, made_at) = tasks.all(
    () => {
      for turn in 0..17 {
        _ = Timer.sleep(1ms)
        heard += player.hear(bursts[turn % 3])
      }
    },
    () => make_or_book(late),
  )

  time = 1 + 3 * lateness
  expect made_at == time
    and heard == expected_outputs(jingles, [(0, news), (time, change)], heard.size)
}

test "a booked edit whose task is canceled changes nothing, unless it's reported as made" {
  var (player, _, late) = overtaken_edit(:hold(100), 2), out = [i16(0)]

  // The edit is booked for time 7. The task is canceled at this time, while a loader has the turn.
  time = each(3..=9)
  ((_, made_at), _) = tasks.all(
    () => tasks.race(
      () => {
        _ = Timer.sleep(2ms)
        while player.now < time { _ = player.next(edit out) }
      },
      () => make_or_book(late),
    ),
    () => {
      _ = Timer.sleep(1ms)
      step_in_line((edit _) => some(Timer.sleep(2ms)))
    },
  )

  expect made_at == if time < 7 { none } else { some(7) }
  expect (player.hear(9).last() == :dead_air) == (time >= 7)
  expect (current_plan().order.hold.end == 107) == (time >= 7)
}

test "another task's edit waits for one that's booked, and both are made" {
  second = each(Edit.hold(2), :start(3), :remove(1))
  var (player, heard, late) = overtaken_edit(:hold(100), 2)
  (_, first_time, second_time) = tasks.all(
    () => {
      for _ in 0..9 {
        _ = Timer.sleep(2ms)
        heard += player.hear(3)
      }
    },
    () => make_or_book(late),
    () => {
      _ = Timer.sleep(1ms)
      edit_order(second)
    },
  )

  expect first_time == 7 and second_time == 9
  expect heard == expected_outputs(jingles, [(0, news), (7, :hold(100)), (9, second)], heard.size)
}

// Lets a test's tasks share the player, and note their edits as those return.
type BoothState { player: Receiver, notes: List<Text> = [] }

shared port Booth = BoothState { play_until, note, notes }

fn BoothState.play_until(edit self, time: Size) {
  var out = [i16(0)]
  while @player.now < time { _ = @player.next(edit out) }
}

fn BoothState.note(edit self, time: Size, name: Str) { @notes.push("{name} at {time}") }

fn BoothState.notes(self) -> List<Text> { @notes }

// Has the player overtake an edit that's made before time 3, as its sheet is being written.
type SlowSheets {}

SlowSheets is Sheets {
  forward source_at

  fn post(self, slot: Int, take sheet: Sheet, take sequel: Sequel?) {
    Booth.play_until(3)
    Sheets.post(slot, sheet, sequel)
  }
}

test "edits that take effect at one time return in the order that they were made" {
  sim.set_max_delay(0ms)
  open(Plan.new(RunningOrder.new(jingles), 1, 1, Openings {}), 1)
  _ = edit_order(news)
  with Booth = BoothState { player: new_receiver() } {
    Booth.play_until(1)
    _ = tasks.all(
      () => Booth.note(with Sheets = SlowSheets {} { edit_order(:hold(100)) }, "hold"),
      () => {
        _ = Timer.sleep(5ms)
        Booth.play_until(7)
        Booth.note(edit_order(:start(3)), "start")
      },
    )

    expect Booth.notes() == ["hold at 7", "start at 7"] and current_plan().order.hold.left(7) == 0
  }
}
