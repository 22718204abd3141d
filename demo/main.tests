import system { FakeLog, FakeStdout }

test "the demo announces each new leader" {
  var stdout = FakeStdout.new()
  code = with Console = edit stdout, Log = FakeLog.new() { main() }
  expect code == 0

  printed = stdout.out.utf8_lossy()
  expect printed.lines().filter(line => line.starts_with("crystal")) == [
    "crystal 1 passes crystal 0 at tick 15/2",
    "crystal 2 passes crystal 1 at tick 35/3",
    "crystal 3 passes crystal 2 at tick 150/7",
  ]
}
