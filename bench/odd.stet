// Times calls that are unlike the yard's: tiny chunks, odd traces and a caller's own sections.
import random
import ../design
import ../heart_filter { Cascade }
import ../horse { Scene }
import ../support/traces { recording }

const trace_size = 1_000_000

fn main() {
  var rng = random.new(1)
  live = recording(Scene {}, trace_size)
  noise = List.filled_by(trace_size, _ => i16(rng.below(65536) - 32768))
  blips = List.filled_by(trace_size, at => if at % 2000 == 0 { i16(1) } else { i16(0) })

  supplied = heart_filter.for_mains(:hz50)
  for size in [1, 2, 4, 8, 16, 32, 64] { time("chunks of {size}", supplied, live, size) }
  time("full-scale noise", supplied, noise, 30_000)
  time("silence", supplied, List.filled(trace_size, i16(7)), 30_000)
  time("silence with blips", supplied, blips, 30_000)

  slow = design.high_pass(0.05, 500.0)
  notch = design.notch(50.0, 2.0, 500.0)
  lopsided = design.Coefficients { ..notch, b2: 0 }
  loud = design.Coefficients { b0: 1 << 30, b1: 0, b2: 1 << 30, a1: 0, a2: 0 }
  time("one section", Cascade.new([slow]), live, 30_000)
  time("two sections", Cascade.new([slow, notch]), live, 30_000)
  time("three sections", Cascade.new([slow, notch, notch]), live, 30_000)
  time("six sections", Cascade.new([slow, notch, notch, notch, notch, notch]), live, 30_000)
  time("twenty sections", Cascade.new([notch; 20]), live, 30_000)
  time("a lopsided section", Cascade.new([slow, notch, notch, lopsided]), live, 30_000)
  time("saturated sections", Cascade.new([loud; 4]), noise, 30_000)
}

// Prints the best of nine runs.
fn time<n>(name: Str, fresh: Cascade<n>, trace: [i16], chunk_size: Size) {
  require chunk_size > 0

  var best = 1h, clipped = 0, total = 0
  for _ in 0..9 {
    var filter = copy fresh, samples = copy trace
    start = Clock.monotonic()
    for at in 0..samples.size by chunk_size {
      clipped += filter.process(edit samples[at..min(at + chunk_size, samples.size)])
    }

    best = min(best, Clock.monotonic() - start)
    total += samples.sum(sample => Int(sample).abs())
  }

  nanoseconds = best.float_seconds() * 1e9 / F64(trace.size)
  Console.print("{name}: {clipped} clipped, total size {total}")
  Log.line("{name}: {nanoseconds.to_fixed(2)} ns a sample")
}
