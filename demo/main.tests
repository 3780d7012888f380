import system { FakeStdout }

test "a column is inked from its lowest sample to its highest" {
  flat = List.filled(samples_per_column, i16(0))
  expect chart(flat + [i16(0), -400]) == " 0 mV ─│\n       │\n       │\n"
}

test "a column shows its worst mark" {
  most = List.filled(samples_per_column - 2, Mark.good)
  marks =
    most + [Mark.clipped, :lost] + most + [Mark.settling, :clipped] + most + [Mark.good, :settling]
  expect mark_row(marks + most) == "x!~="
}

test "the demo draws both traces, comes to rest, and recovers from a dropout" {
  var stdout = FakeStdout.new()
  with Console = edit stdout { expect main() == 0 }
  printed = stdout.out.utf8_lossy()
  expect printed.contains("Filtered, with 0 samples clipped:")
  expect printed.contains("The lead comes off, and the filter is at rest 5.4 s later.\n\nWatched")
  expect printed.contains(
    "marks {"=".repeat(17)}{"x".repeat(21)}{"~".repeat(18)}{"=".repeat(34)}\n"
  )
  expect printed.ends_with("601 lost, 1000 settling, 0 clipped, 3399 good and 1 dropout.\n")
}
