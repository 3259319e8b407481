import system { FakeLog, FakeStdout }

test "both parts are recognized, and the cover's half turn is pointed out" {
  var stdout = FakeStdout.new()
  code = with Console = edit stdout, Log = FakeLog.new() { main() }
  expect code == 0

  output = stdout.out.utf8_lossy()
  expect output.lines().filter(line => not line.starts_with("  hole")) == [
    "bracket: 3.00 px/mm, turned 30 degrees",
    "cover: 3.00 px/mm, turned -20 degrees",
    "  warning: it also fits rotated, at 160 degrees",
  ]
}
