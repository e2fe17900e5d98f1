import system { FakeLog, FakeStdout }

test "the right display misses nothing when the left one dies and comes back" {
  var stdout = FakeStdout.new()
  code = with Console = edit stdout, Log = FakeLog.new() { main() }
  expect code == 0
  expect stdout.out.utf8_lossy().lines() == [
    "the car's state reaches everyone within 352 ticks",
    "step 1: left at 5 cm, speed 5, tilt 0; right at 5 cm, speed 5, tilt 0",
    "step 2: left at 15 cm, speed 10, tilt 1; right at 15 cm, speed 10, tilt 1",
    "step 3: left dead; right at 30 cm, speed 15, tilt 2",
    "step 4: left joining; right at 50 cm, speed 20, tilt 3",
    "step 5: left at 75 cm, speed 25, tilt 4; right at 75 cm, speed 25, tilt 4",
    "step 6: left at 105 cm, speed 30, tilt 5; right at 105 cm, speed 30, tilt 5",
  ]
}
