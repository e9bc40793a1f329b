import system { FakeLog, FakeStdout }

test "the demo shows each kind of verdict" {
  var stdout = FakeStdout.new()
  code = with Console = edit stdout, Log = FakeLog.new() { main() }
  expect code == 0

  lines = stdout.out.utf8_lossy().lines().map(line => line.words().list().join(" "))
  expect lines.size == 14
  expect lines[3] == "1.00 0.89202296 < 1e-13 contour trusted"
  expect lines[6] == "0.50 0.00000000 exact before_start trusted"
  expect lines[9] == "12.50 -0.00046095 < 1e-12 mixed unconfirmed"
  expect lines[11] == "1.50 0.29170676 < 1e-3 series doubtful"
}
