import cores
import ./order { RunningOrder, Track }
import ./plan { Openings }

fn open_show(buffers: Int) {
  open(Plan.new(RunningOrder.new([Track { id: 1, blocks: 9 }]), buffers, Openings {}), 1)
}

test "loaders that ask at the same time get different blocks and buffers" {
  open_show(4)
  jobs = simulate(only: [], () => cores.map([1, 2, 3], _ => change((edit plan) => plan.take_job())))
  expect jobs.filter_map(job => job?.block.index).sorted() == [0, 1, 2]
  expect jobs.filter_map(job => job?.buffer).sorted() == [0, 1, 2]
}

test "a change that the player overtakes is worked out again" {
  open_show(4)
  var player = new_receiver(), out = [i16(0)]
  job = change((edit plan) => {
    if player.now < 2 { _ = player.next(edit out) }
    plan.take_job()
  })

  expect job?.block.index == 2
  expect current_plan().buffers.count(buffer => buffer is not :empty) == 1
}

test "a change that fails leaves the plan as it was, and gives up its turn" {
  open_show(1)
  expect change((edit plan) => {
    _ = plan.take_job()
    plan.apply(:remove(9))
    some(true)
  }) fails :unknown_track(9)

  expect change((edit plan) => plan.take_job())?.block.index == 0
}

test "the show has warmed up once the buffers are full" {
  open_show(1)
  _ = change((edit plan) => plan.take_job())
  expect phase() == :warming_up
  _ = change((edit plan) => {
    plan.finish_job(0, true)
    some(true)
  })

  expect phase() == :running
}
