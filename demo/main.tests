import system { FakeLog, FakeStdout }

test "the demo entangles its qubits, in three passes" {
  var stdout = FakeStdout.new()
  code = with Console = edit stdout, Log = FakeLog.new() { main() }
  expect code == 0
  expect stdout.out.utf8_lossy().lines().last_items(3)
    == ["00000000000000: 0.50", "11111111111111: 0.50", "reordering took 3 passes"]
}
