import system { FakeLog, FakeStdout }

test "the demo follows a swap, a mixed pair and a replaced mode, and finds their crossings" {
  var stdout = FakeStdout.new()
  code = with Console = edit stdout, Log = FakeLog.new() { main() }
  expect code == 0
  expect stdout.out.utf8_lossy().trim_end() == """
    track 0: 14.6 Hz (mode 0 at 6 rpm) to 15.6 Hz (mode 0 at 16 rpm)
    track 1: 276.0 Hz (mode 1 at 6 rpm) to 336.0 Hz (mode 2 at 16 rpm)
    track 2: 317.0 Hz (mode 2 at 6 rpm) to 287.0 Hz (mode 1 at 16 rpm)
    track 3: 426.0 Hz (mode 3 at 6 rpm) to 436.0 Hz (mode 3 at 16 rpm), with 4 links by share
    track 4: 426.0 Hz (mode 4 at 6 rpm) to 436.0 Hz (mode 4 at 16 rpm), with 4 links by share
    track 5: 574.0 Hz (mode 5 at 6 rpm) to 598.0 Hz (mode 5 at 12 rpm)
    track 6: 600.0 Hz (mode 5 at 13 rpm) to 600.0 Hz (mode 5 at 16 rpm)
    tracks [3, 4] share a frequency at 6 rpm
    tracks [3, 4] share a frequency at 7 rpm
    tracks [3, 4] share a frequency at 8 rpm
    tracks [3, 4] share a frequency at 9 rpm
    tracks [3, 4] share a frequency at 10 rpm
    tracks [3, 4] share a frequency at 11 rpm
    tracks [3, 4] share a frequency at 12 rpm
    tracks [3, 4] share a frequency at 13 rpm
    tracks [3, 4] share a frequency at 14 rpm
    tracks [3, 4] share a frequency at 15 rpm
    tracks [3, 4] share a frequency at 16 rpm
    middle pinion x5 crosses track 2 at 6.57 rpm, 315.3 Hz
    fast pinion crosses track 1 at 8.12 rpm, 288.7 Hz
    fast pinion crosses track 2 at 8.69 rpm, 308.9 Hz
    middle pinion x5 crosses track 3 at 8.94 rpm, 428.9 Hz
    middle pinion x5 crosses track 4 at 8.94 rpm, 428.9 Hz
    ring gear crosses track 0 at 9.03 rpm, 14.9 Hz
    generator crosses track 0 at 9.23 rpm, 14.9 Hz
    fast pinion crosses track 3 at 12.15 rpm, 432.2 Hz
    fast pinion crosses track 4 at 12.15 rpm, 432.2 Hz
    middle pinion x5 may cross between track 5 at 12 rpm and track 6 at 13 rpm, near 12.48 rpm, 599.0 Hz
    """
}
