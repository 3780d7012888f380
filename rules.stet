// The watched filter's rules as its owner gave them, in terms of the whole trace. They're only for
// proofs, and use none of the watched filter's own tests or constants.
import ./heart_filter { Cascade }
import ./watched { Mark, Output, Settings }

pub spec fn is_stuck_at(trace: [i16], i: Int) -> Bool {
  249 <= i < trace.size and every j in i - 249..i { trace[j] == trace[i] }
}

pub spec fn is_bad_at(settings: Settings, trace: [i16], i: Int) -> Bool {
  require 0 <= i < trace.size

  trace[i] <= settings.low_rail
    or trace[i] >= settings.high_rail
    or (i > 0 and (Int(trace[i]) - Int(trace[i - 1])).abs() > settings.largest_jump)
    or is_stuck_at(trace, i)
}

// How many samples in a row, just before position i, weren't bad.
pub spec fn healthy_before(settings: Settings, trace: [i16], i: Int) -> Int {
  require 0 <= i <= trace.size
  decreases i
  claim 0 <= result <= i

  if i == 0 or is_bad_at(settings, trace, i - 1) { return 0 }
  healthy_before(settings, trace, i - 1) + 1
}

pub spec fn dropouts_before(settings: Settings, trace: [i16], i: Int) -> Int {
  require 0 <= i <= trace.size
  decreases i

  if i == 0 { return 0 }
  is_dropout = is_bad_at(settings, trace, i - 1) and healthy_before(settings, trace, i - 1) >= 550
  dropouts_before(settings, trace, i - 1) + Int(is_dropout)
}

// The mean of the 50 samples from `first` on, plus a half, rounded down.
pub spec fn baseline(trace: [i16], first: Int) -> i16 {
  require 0 <= first <= trace.size - 50

  i16((2 * trace[first..first + 50].sum() + 50).floor_div(100))
}

// What a watched filter that's built on `supplied` has to give for the sample at position i.
pub spec fn output_at(supplied: Cascade<4>, settings: Settings, trace: [i16], i: Int) -> Output {
  require 0 <= i < trace.size

  healthy = healthy_before(settings, trace, i)
  if healthy < 50 or is_bad_at(settings, trace, i) { return Output { sample: 0, mark: :lost } }

  first = i - healthy
  restarted = supplied.resting_on(baseline(trace, first))
  output = restarted.output_at(trace[first + 50..], healthy - 50)
  mark: Mark = if output.is_clipped { :clipped } else if healthy < 550 { :settling } else { :good }
  Output { sample: output.sample, mark }
}

// What it has to give instead while it's turned over. An opposite that doesn't fit is clipped.
pub spec fn turned_over(upright: Output) -> Output {
  opposite = -Int(upright.sample)
  Output {
    sample: i16(min(opposite, 32767)),
    mark: if opposite > 32767 { :clipped } else { upright.mark },
  }
}
