import system { FakeStdout }

test "a column is inked from its lowest sample to its highest" {
  flat = List.filled(samples_per_column, i16(0))
  expect chart(flat + [i16(0), -400]) == " 0 mV ─│\n       │\n       │\n"
}

test "the demo draws both traces, and comes to rest" {
  var stdout = FakeStdout.new()
  with Console = edit stdout { main() }
  printed = stdout.out.utf8_lossy()
  expect printed.contains("Filtered, with 0 samples clipped:")
  expect printed.ends_with("The lead comes off, and the filter is at rest 5.4 s later.\n")
}
