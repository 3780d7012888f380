// Times healthy traces in the watched filter and in the supplied one, which it may take twice as
// long as. Each time is the best of many short runs, taken in turn, so a busy machine is fair to
// both. It prints each named trace's worst timing, the drawn traces' worst, and all that are over.
import ../heart_filter { sample_rate_hz }
import ../horse { Scene }
import ../support/faint
import ../support/traces { recording }
import ../watched { Mark }

type Way = supplied | totals_only | with_marks | turned_over | turned_over_with_marks

// One trace's best time for each `Way`, in chunks of one size.
data Timing { name: Text, chunk_size: Size, best: [Duration; 5] }

const minute = 60 * sample_rate_hz
const most_runs = 200

fn main() -> u8 {
  // The calm horse's samples are often equal, and the staircase's are as equal as they may be.
  traces = [
    ("a resting horse", recording(Scene {}, minute)),
    ("a galloping horse", recording(Scene { beats_per_minute: 240, offset: 20_000 }, minute)),
    ("a calm horse", recording(Scene { hum: 0, drift: 0, noise: 1 }, minute)),
    ("a staircase", List.filled_by(minute, at => i16(at / 249 % 2 * 100))),
    ("a faint hum", faint.hum(minute)),
    ("a faint staircase", faint.staircase(minute)),
  ]

  var groups = traces.map(((name, trace)) => time_each_size(name, trace, fewest_runs: most_runs))
  var drawn = List<Timing>()
  for seed in 0..100 {
    drawn += time_each_size("faint trace {seed}", faint.drawn(seed, minute), fewest_runs: 5)
  }

  groups.push(drawn)
  for group in groups {
    worst = group.max_by(timing => timing.ratio()) else panic("each group has timings")
    Console.print(worst.line())
  }

  timings = groups.flat_map(group => group)
  too_slow = timings.filter(timing => timing.is_over_limit())
  for timing in too_slow { Console.print("Over the limit: {timing.line()}") }
  Console.print("{too_slow.size} of {timings.size} timings were over the limit")
  if too_slow.is_empty() { 0 } else { 1 }
}

fn time_each_size(name: Str, trace: [i16], fewest_runs: Size) -> List<Timing> {
  var timings = List<Timing>()
  for chunk_size in [250, 251, 261, 500, 2048, minute] {
    var timing = Timing { name, chunk_size, best: [1h; 5] }
    for run in 0..most_runs {
      if run >= fewest_runs and not timing.is_over_limit() { break }
      for way in Way.all {
        timing.best[Int(way)] = min(timing.best[Int(way)], time(way, trace, chunk_size))
      }
    }

    timings.push(timing)
  }

  timings
}

// How many times as long as the supplied filter the slowest of the watched ways took.
fn Timing.ratio(self) -> F64 {
  [supplied, totals_only, with_marks, turned_over, turned_over_with_marks] = @best
  slowest = max(max(totals_only, with_marks), max(turned_over, turned_over_with_marks))
  slowest.float_seconds() / supplied.float_seconds()
}

fn Timing.is_over_limit(self) -> Bool { @best.any(taken => taken > @best[Int(Way.supplied)] * 2) }

fn Timing.line(self) -> Text {
  [supplied, totals_only, with_marks, turned_over, turned_over_with_marks] = @best
  "{@name} in chunks of {@chunk_size}, {@ratio().to_fixed(2)} times as long: "
    + "{per_sample(supplied)} ns a sample supplied, "
    + "{per_sample(totals_only)} watched, {per_sample(with_marks)} with marks, "
    + "{per_sample(turned_over)} and {per_sample(turned_over_with_marks)} turned over"
}

fn time(way: Way, trace: [i16], chunk_size: Size) -> Duration {
  require chunk_size > 0

  var supplied = heart_filter.for_mains(:hz50), filter = watched.for_mains(:hz50)
  filter.set_turned_over(way is :turned_over | :turned_over_with_marks)
  var samples = copy trace, marks = List.filled(trace.size, Mark.lost)
  start = Clock.monotonic()
  for at in 0..samples.size by chunk_size {
    end = min(at + chunk_size, samples.size)
    match way {
      :supplied => _ = supplied.process(edit samples[at..end])
      :totals_only | :turned_over => filter.process(edit samples[at..end])
      :with_marks | :turned_over_with_marks =>
        filter.process_and_mark(edit samples[at..end], edit marks[at..end])
    }
  }

  taken = Clock.monotonic() - start
  if way is not :supplied and filter.totals.good != trace.size - 550 {
    panic("the trace isn't healthy")
  }

  if samples == trace { panic("the trace wasn't filtered") }
  taken
}

fn per_sample(taken: Duration) -> Text { (taken.float_seconds() * 1e9 / F64(minute)).to_fixed(2) }
