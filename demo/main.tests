import system { FakeLog, FakeStdout }

test "a click selects the upper shape, and a deleted shape can't be raised" {
  var stdout = FakeStdout.new()
  code = with Console = edit stdout, Log = FakeLog.new() { main() }
  expect code == 0
  expect stdout.out.utf8_lossy().lines() == [
    "bottom to top: sky, sun, cloud",
    "the click selects the cloud",
    "bottom to top: sky, cloud, sun",
    "the click selects the sun",
    "can't raise the sun: the handle's item is no longer in the list",
    "bottom to top: sky, moon, cloud",
  ]
}
