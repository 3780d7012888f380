// Times healthy traces in the watched filter and in the supplied one, which it may take twice as
// long as. Each time is the best of many short runs, taken in turn, so a busy machine is fair to
// both.
import ../heart_filter { sample_rate_hz }
import ../horse { Scene }
import ../support/faint
import ../support/traces { recording }
import ../watched { Mark }

type Way = supplied | totals_only | with_marks | turned_over | turned_over_with_marks

const minute = 60 * sample_rate_hz
const most_runs = 200

fn main() -> u8 {
  // The calm horse's samples are often equal, and the staircase's are as equal as they may be.
  traces = [
    ("a resting horse", recording(Scene {}, minute)),
    ("a galloping horse", recording(Scene { beats_per_minute: 240, offset: 20_000 }, minute)),
    ("a calm horse", recording(Scene { hum: 0, drift: 0, noise: 1 }, minute)),
    ("a staircase", List.filled_by(minute, at => i16(at / 249 % 2 * 100))),
    ("a faint hum", faint.hum(minute)),
    ("a faint staircase", faint.staircase(minute)),
  ]

  var failures = 0
  for (name, trace) in traces {
    failures += count_too_slow(name, trace, fewest_runs: most_runs)
  }

  for seed in 0..100 {
    failures += count_too_slow("faint trace {seed}", faint.drawn(seed, minute), fewest_runs: 5)
  }

  Console.print("{failures} were over the limit")
  if failures == 0 { 0 } else { 1 }
}

// Prints a trace's times for each size of chunk, and returns how many sizes were over the limit.
fn count_too_slow(name: Str, trace: [i16], fewest_runs: Size) -> Int {
  var failures = 0
  for chunk_size in [250, 251, 261, 500, 2048, minute] {
    var best = [1h; 5]
    for run in 0..most_runs {
      if run >= fewest_runs and not is_over_limit(best) { break }
      for way in Way.all {
        best[Int(way)] = min(best[Int(way)], time(way, trace, chunk_size))
      }
    }

    [supplied, totals_only, with_marks, turned_over, turned_over_with_marks] = best
    Console.print(
      "{name} in chunks of {chunk_size}: {per_sample(supplied)} ns a sample supplied, "
        + "{per_sample(totals_only)} watched, {per_sample(with_marks)} with marks, "
        + "{per_sample(turned_over)} and {per_sample(turned_over_with_marks)} turned over"
    )
    if is_over_limit(best) { failures += 1 }
  }

  failures
}

fn is_over_limit(best: [Duration; 5]) -> Bool {
  best.any(taken => taken > best[Int(Way.supplied)] * 2)
}

fn time(way: Way, trace: [i16], chunk_size: Size) -> Duration {
  require chunk_size > 0

  var supplied = heart_filter.for_mains(:hz50), filter = watched.for_mains(:hz50)
  filter.set_turned_over(way is :turned_over | :turned_over_with_marks)
  var samples = copy trace, marks = List.filled(trace.size, Mark.lost)
  start = Clock.monotonic()
  for at in 0..samples.size by chunk_size {
    end = min(at + chunk_size, samples.size)
    match way {
      :supplied => _ = supplied.process(edit samples[at..end])
      :totals_only | :turned_over => filter.process(edit samples[at..end])
      :with_marks | :turned_over_with_marks =>
        filter.process_and_mark(edit samples[at..end], edit marks[at..end])
    }
  }

  taken = Clock.monotonic() - start
  if way is not :supplied and filter.totals.good != trace.size - 550 {
    panic("the trace isn't healthy")
  }

  if samples == trace { panic("the trace wasn't filtered") }
  taken
}

fn per_sample(taken: Duration) -> Text { (taken.float_seconds() * 1e9 / F64(minute)).to_fixed(2) }
