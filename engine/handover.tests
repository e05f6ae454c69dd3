const first_block = Block { track: 7, index: 0 }

// Opens a show of three blocks, with two buffers of two samples. Buffer 1 is filled.
fn open_show() -> Publisher {
  publisher = Publisher.open(2, Sheet { dues: [none, none], end: 3 })
  Buffers.fill(1, first_block, [5, 6])
  publisher
}

fn Receiver.hear(edit self) -> (Output, [i16; 2]) {
  var out = [i16(9); 2]
  output = @next(edit out)
  (output, out)
}

test "the player follows one sheet to the end of the show" {
  // A second show starts wherever the first left the gauge.
  for _ in 0..2 {
    var publisher = open_show(), player = new_receiver(publisher)
    publisher.prepare(Sheet { dues: [none, 1], end: 3 }, none)
    expect publisher.publish(0)
    expect player.hear() == (:silence, [0, 0])
    expect player.hear() == (:audio(first_block), [5, 6])
    expect player.hear() == (:silence, [0, 0])
    expect player.hear() == (:off_air, [0, 0])
    expect publisher.now() == 4 and player.now == 4
  }
}

test "a sheet that was planned for a block that has played is never used" {
  var publisher = open_show(), player = new_receiver(publisher)
  publisher.prepare(Sheet { dues: [none, 1], end: 3 }, none)
  _ = player.hear()
  expect not publisher.publish(0)
  expect player.hear().0 == :silence
}

test "nothing is published while the player is inside a block" {
  var publisher = open_show()
  add_to_gauge(1)
  expect publisher.now() == 1
  expect not publisher.publish(each(0, 1))
  add_to_gauge(1)
  expect publisher.publish(1) and publisher.now() == 1
}

// test/locks.stet sees locks being shared only above 256, but Stet promises no more than this.
test "there are few enough buffers for each to have its own lock" { expect max_buffers <= 128 }
