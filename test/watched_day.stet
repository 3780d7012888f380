// Gives the watched filter a day in the yard as one chunk, each way up. Every sample and mark is
// compared with what `step` gives, and with the floating-point version, restarted after each loss.
import ../heart_filter { Mains }
import ../reference/floating
import ../support/yard
import ../watched { Mark }

// This is many times what it should take, so that a busy machine still passes.
const time_allowed = 10s

fn main() -> u8 {
  hour = yard.hour(Mains.hz60, 1)
  var day = List<i16>()
  for _ in 0..24 { day.extend(hour) }

  if passes(day, is_turned_over: false) and passes(day, is_turned_over: true) { 0 } else { 1 }
}

fn passes(day: [i16], is_turned_over: Bool) -> Bool {
  var filter = watched.for_mains(:hz60)
  filter.set_turned_over(is_turned_over)
  var samples = copy day
  var marks = List.filled(day.size, Mark.lost)
  start = Clock.monotonic()
  filter.process_and_mark(edit samples, edit marks)
  time_taken = Clock.monotonic() - start

  var stepped = watched.for_mains(:hz60), differences = 0
  stepped.set_turned_over(is_turned_over)
  for at, sample in day {
    differences += Int(
      stepped.step(sample) != watched.Output { sample: samples[at], mark: marks[at] }
    )
  }

  error = worst_error(day, samples, marks, sign: if is_turned_over { -1.0 } else { 1.0 })
  Console.print("filtered {day.size.with_commas()} samples in {time_taken}: {filter.totals}")
  Console.print("{differences} differences, and a worst error of {error.to_fixed(3)} counts")

  // Each hour has one overload and one stuck lead.
  is_right = differences == 0 and filter.totals == stepped.totals and filter.totals.dropouts == 48
  is_right and error <= floating.tolerance and time_taken <= time_allowed
}

fn worst_error(input: [i16], output: [i16], marks: [Mark], sign: F64) -> F64 {
  taps = heart_filter.for_mains(:hz60).taps
  var reference = floating.Cascade.new(taps), baseline = 0.0, worst = 0.0
  for at, mark in marks {
    if mark is :lost { continue }
    if marks[at - 1] is :lost {
      reference = floating.Cascade.new(taps)
      baseline = (input[at - 50..at].sum(sample => F64(sample)) / 50.0 + 0.5).floor()
    }

    exact = sign * reference.step(F64(input[at]) - baseline)
    if mark is not :clipped { worst = max(worst, (F64(output[at]) - exact).abs()) }
  }

  worst
}
