import system { FakeLog, FakeStdout }

test "the drive is mended, and the confirmed stop is kept" {
  var stdout = FakeStdout.new()
  code = with Console = edit stdout, Log = FakeLog.new() { main() }
  expect code == 0
  expect stdout.out.utf8_lossy() == """
    Labeled  ........wwwww.DDDDDDDDDDDDwDDDDDDDDD..DDDDDD.wDDDDDwwwwwww
    Cleaned  ........wwwwwDDDDDDDDDDDDDDDDDDDDDDD..DDDDDDDDDDDDDwwwwwww

    Runs
      8:00 to 8:08  still
      8:08 to 8:13  walking
      8:13 to 8:36  driving
      8:36 to 8:38  still (confirmed)
      8:38 to 8:51  driving
      8:51 to 8:58  walking

    Longest streaks
      driving for 23 minutes, from 8:13
      still for 8 minutes, from 8:00
      walking for 7 minutes, from 8:51

    Relabeled
      8:13  still became driving
      8:26  walking became driving
      8:44  still became driving
      8:45  walking became driving

    """
}
