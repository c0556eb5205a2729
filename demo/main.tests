import system { FakeStdout }

test "the demo explains its matches, and refuses mixed halves" {
  var stdout = FakeStdout.new()
  with Console = edit stdout { search("red couch new york city") }
  printed = stdout.out.utf8_lossy()
  expect printed.contains("  0.48  crimson sofa bed nyc pickup only\n")
  expect printed.contains("        settee for couch, by [0, 1]\n")
  expect printed.contains("  1.00  vintage red couch new york city\n")
  expect printed.contains("  none  red sofa big york city\n")
}
