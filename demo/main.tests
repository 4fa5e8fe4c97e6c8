import system { FakeLog, FakeStdout }

test "the demo draws a doorway for each of its connections" {
  var stdout = FakeStdout.new()
  code = with Console = edit stdout, Log = FakeLog.new() { main() }
  expect code == 0
  expect stdout.out.count(byte => byte == '+') == castle().connections.size
}

test "the castle has a floor for any seed" (seed: Int) {
  expect Planner.new(castle()).arrange(seed).rooms.size == 18
}
