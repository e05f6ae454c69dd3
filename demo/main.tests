import sim
import system { FakeLog, FakeStdout }

test "the only silence follows the track that's started from cold" {
  sim.set_max_delay(0ms)
  var stdout = FakeStdout.new()
  code = with Console = edit stdout, Log = FakeLog.new() { main() }
  expect code == 0

  (before, after) = stdout.out.utf8_lossy().cut_text("with no warning")
  expect before.count("Silent blocks so far: 0\n") == 5
  expect before.contains("Refused: track 4 is already on the air")
  expect after is some(rest) and rest.contains("Silent blocks so far: 2\n")
}
