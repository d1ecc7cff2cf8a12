import system { FakeLog, FakeStdout }

test "the same recording is judged by each port's settings" {
  var stdout = FakeStdout.new()
  with Console = edit stdout, Log = FakeLog.new() { main() }
  expect stdout.out.utf8_lossy() == """
    port 1 has a frame time of 87 samples
      break at sample 9000, 87 samples long
      break at sample 12000, 208 samples long
      break at sample 20000, 250000 samples long
      open break at sample 280000, 20000 samples long so far
      1 good frame
      1 framing error
      0 parity errors
      1 false start
    port 2 has a frame time of 1146 samples
      break at sample 20000, 250000 samples long
      open break at sample 280000, 20000 samples long so far
      2 good frames
      0 framing errors
      1 parity error
      0 false starts
    port 3 has a glitch limit of 40, which isn't below its frame time of 11
    port 4 has no settings

    """
}
