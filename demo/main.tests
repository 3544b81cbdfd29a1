import system { FakeLog, FakeStdout }

test "the thermistor refuses to guess, and the camera waits, eases, cuts and skims the ground" {
  var stdout = FakeStdout.new()
  code = with Console = edit stdout, Log = FakeLog.new() { main() }
  expect code == 0

  output = stdout.out.utf8_lossy()
  expect output.contains("3600 ohms: 50.0 C\n")
  expect output.contains("40000 ohms: the position is after the last key\n")
  expect output.contains("0s: at 0.00, 2.00, 0.00, zoom 1.00\n")
  expect output.contains("2s: at 2.07, 2.78, 0.26, zoom 1.52\n")
  expect output.contains("5s: at 8.00, 5.00, 1.00, zoom 3.00\n")
  expect output.contains("6s: at 11.00, 2.00, 4.00, zoom 2.00\n")
  expect output.contains("7s: at 12.00, 1.00, 5.00, zoom 2.00\n")
  expect output.contains("9s: at 14.00, 0.00, 7.00, zoom 2.00\n")
}
