import system { FakeLog, FakeStdout }

test "three independent sources outvote the ten directories" {
  var stdout = FakeStdout.new()
  code = with Console = edit stdout, Log = FakeLog.new() { main() }
  printed = stdout.out.utf8_lossy()
  expect code == 0
  expect printed.starts_with(
    "bakery    7:00 favored   7:00 has 3, worth 3.0; 6:15 has 10, worth 1.0\n"
  )
  expect printed.count("are both wrong about bakery 6:15, library 11:45, pool 5:50\n") == 9
}
