import system { FakeLog, FakeStdout }

test "trials only bump, and revisions recycle without taking more memory" {
  var stdout = FakeStdout.new()
  code = with Console = edit stdout, Log = FakeLog.new() { main() }
  expect code == 0
  expect stdout.out.utf8_lossy() == """
    best of 2,000 trials is 1440 long: bumping, 64 of 131072 bytes live
    after giving back 114688 bytes: bumping, 64 of 16384 bytes live
    after 50,000 revisions it's 460 long: recycling, 80 of 16384 bytes live
    after a reset: bumping, 0 of 16384 bytes live
    began recycling with 4104 bytes freed
    began bumping with 0 bytes freed

    """
}
