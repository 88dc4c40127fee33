import system { FakeLog, FakeStdout }

test "the demo follows a swap and a replaced mode, and finds their crossings" {
  var stdout = FakeStdout.new()
  code = with Console = edit stdout, Log = FakeLog.new() { main() }
  expect code == 0
  expect stdout.out.utf8_lossy().trim_end() == """
    track 0: 14.6 Hz (mode 0 at 6 rpm) to 15.6 Hz (mode 0 at 16 rpm)
    track 1: 276.0 Hz (mode 1 at 6 rpm) to 336.0 Hz (mode 2 at 16 rpm)
    track 2: 317.0 Hz (mode 2 at 6 rpm) to 287.0 Hz (mode 1 at 16 rpm)
    track 3: 574.0 Hz (mode 3 at 6 rpm) to 598.0 Hz (mode 3 at 12 rpm)
    track 4: 600.0 Hz (mode 3 at 13 rpm) to 600.0 Hz (mode 3 at 16 rpm)
    middle pinion x5 crosses track 2 at 6.57 rpm, 315.3 Hz
    fast pinion crosses track 1 at 8.12 rpm, 288.7 Hz
    fast pinion crosses track 2 at 8.69 rpm, 308.9 Hz
    ring gear crosses track 0 at 9.03 rpm, 14.9 Hz
    generator crosses track 0 at 9.23 rpm, 14.9 Hz
    middle pinion x5 may cross between track 3 at 12 rpm and track 4 at 13 rpm, near 12.48 rpm, 599.0 Hz
    """
}
