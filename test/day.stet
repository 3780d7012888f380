// Filters a whole day of simulated trace, and prints how long the filter took. Every sample is
// compared with the floating-point version's, and then the signal stops.
import ../heart_filter { Mains, sample_rate_hz }
import ../horse { Horse, Scene }
import ../reference/floating

const minute = 60 * sample_rate_hz
const minutes_in_a_day = 24 * 60

// This is many times what it should take, so that a busy machine still passes.
const time_allowed = 10s

fn main() -> u8 {
  var racehorse = Horse(Scene { mains: Mains.hz50 }), filter = heart_filter.for_mains(:hz50)
  var reference = floating.Cascade.new(filter.taps)
  var input = List.filled(minute, i16(0)), output = List.filled(minute, i16(0))
  var time_taken = 0s, clipped = 0, worst_error = 0.0

  for _ in 0..minutes_in_a_day {
    racehorse.fill(edit input)
    output.copy_from(input)

    start = Clock.monotonic()
    clipped += filter.process(edit output)
    time_taken += Clock.monotonic() - start

    for at, sample in input {
      worst_error = max(worst_error, (F64(output[at]) - reference.step(F64(sample))).abs())
    }
  }

  var silence = [i16(0); 10 * sample_rate_hz]
  _ = filter.process(edit silence)

  Console.print("filtered {(minutes_in_a_day * minute).with_commas()} samples in {time_taken}")
  Console.print("clipped: {clipped}")
  Console.print("worst error: {worst_error.to_fixed(3)} counts")
  Console.print("at rest after ten seconds of silence: {filter.is_at_rest()}")

  is_right = clipped == 0 and worst_error <= floating.tolerance and filter.is_at_rest()
  if is_right and time_taken <= time_allowed { 0 } else { 1 }
}
