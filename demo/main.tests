import sim
import system { FakeLog, FakeStdout }

test "the only silence follows the track that's started from cold" {
  sim.set_max_delay(0ms)
  var stdout = FakeStdout.new()
  code = with Console = edit stdout, Log = FakeLog.new() { main() }
  expect code == 0

  (before, after) = stdout.out.utf8_lossy().cut_text("with no warning")
  expect before.count("Silent blocks so far: 0\n") == 6
  expect before.contains("Refused: track 4 is already on the air")
  expect after is some(rest) and rest.contains("Silent blocks so far: 2\n")
}

test "the news stays on the hour, and the presenter sees which song it will cut" {
  sim.set_max_delay(0ms)
  var stdout = FakeStdout.new()
  _ = with Console = edit stdout, Log = FakeLog.new() { main() }
  rows = stdout.out.utf8_lossy().lines().map(line => line.words().list().join(" "))
  expect rows.has("Ward 9 birthday in 4.59s loses 1s") and rows.has("The news in 4.79s fixed")
  expect rows.has("Fever in 900ms loses 910ms ########") and rows.has("The news in 1.19s fixed")
}
