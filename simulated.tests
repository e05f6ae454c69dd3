fn composed(track: Int, index: Size, size: Size = 100) -> List<i16> {
  var samples = List.filled(size, i16(0))
  compose(Block { track, index }, edit samples)
  samples
}

test "a track's blocks join up into one tune" (track: Int, pair: u16) {
  expect composed(track, 2 * Int(pair)) + composed(track, 2 * Int(pair) + 1)
    == composed(track, pair, 200)
}

test "tracks have different tunes" {
  expect composed(1, 0, 4 * note_samples) != composed(2, 0, 4 * note_samples)
}
