// The watched filter written the slow and obvious way, from README.md. It calls none of the real
// code, and looks back over the trace where that keeps counts.
import ../design { Coefficients }
import ./plain
import ../support/watching { Watched }
import ../watched { Mark, Settings, Totals }

// The samples from `start` up to `end` follow a wait of 50, and none of them is bad.
pub data Restart { start: Int, end: Int, baseline: i16 }

fn is_bad(settings: Settings, trace: [i16], at: Int) -> Bool {
  sample = Int(trace[at])
  sample <= settings.low_rail
    or sample >= settings.high_rail
    or (at > 0 and (sample - Int(trace[at - 1])).abs() > settings.largest_jump)
    or (at >= 249 and trace[at - 249..at].all(earlier => earlier == sample))
}

pub fn restarts(settings: Settings, trace: [i16]) -> List<Restart> {
  var found = List<Restart>(), first = 0
  for at in 0..=trace.size {
    if at < trace.size and not is_bad(settings, trace, at) { continue }
    if at - first >= 50 {
      mean = trace[first..first + 50].sum(sample => F64(sample)) / 50.0
      baseline = (mean + 0.5).floor().to_int(-32768, 32767) else panic("a mean is in range")
      found.push(Restart { start: first + 50, end: at, baseline: i16(baseline) })
    }

    first = at + 1
  }

  found
}

// `turned` says, for each sample, whether the filter is turned over when it comes.
pub fn watch(cascade: [Coefficients], settings: Settings, trace: [i16], turned: [Bool]) -> Watched {
  var samples = List.filled(trace.size, i16(0)), marks = List.filled(trace.size, Mark.lost)
  var dropouts = 0
  for restart in restarts(settings, trace) {
    for i, output in plain.outputs(cascade, restart.baseline, trace[restart.start..restart.end]) {
      wanted = Int(output.sample) * (if turned[restart.start + i] { -1 } else { 1 })
      samples[restart.start + i] = i16(min(wanted, 32767))
      marks[restart.start + i] = if output.is_clipped or wanted > 32767 {
        :clipped
      } else if i < 500 {
        :settling
      } else {
        :good
      }
    }

    if restart.end < trace.size and restart.end - restart.start >= 500 { dropouts += 1 }
  }

  totals = Totals {
    lost: marks.count(mark => mark is :lost),
    settling: marks.count(mark => mark is :settling),
    clipped: marks.count(mark => mark is :clipped),
    good: marks.count(mark => mark is :good),
    dropouts,
  }

  Watched { samples, marks, totals }
}
