// What the watched filter gives once a trace is back.
import ./heart_filter { Mains }
import ./horse { LeadOff, Scene }
import ./reference/floating
import ./reference/plain_watched
import ./support/pieces { Pieces, Watch, trace_of }
import ./support/restart
import ./support/traces { held, recording, wobble }
import ./support/watching { by_steps, watch }
import ./watched { for_mains }

// These are all the offsets that keep any trace of half scale off the rails.
type Offset = i16 where -16383 <= it <= 16383

test "a horse's trace is back within 40 counts, 551 samples after its lead is" {
  scene = Scene { offset: 20_000, lead_off: LeadOff { after: 10_000, samples: 1000 } }
  watched = watch(recording(scene, 20_000))
  expect watched.stretches()[2..]
    == [(:good, 10_000), (:lost, 11_051), (:settling, 11_551), (:good, 20_000)]

  var supplied = heart_filter.for_mains(:hz50), unbroken = recording(Scene {}, 20_000)
  _ = supplied.process(edit unbroken)
  for at in 11_551..20_000 {
    expect (Int(watched.samples[at]) - Int(unbroken[at])).abs() <= 40
  }
}

test "the first good sample after a restart on a beat is within README.md's figure" {
  broken = watch(recording(Scene { lead_off: LeadOff { after: 51_012, samples: 1000 } }, 54_000))
  unbroken = watch(recording(Scene {}, 54_000))
  expect broken.stretches()[4..] == [(:settling, 52_563), (:good, 54_000)]

  (sample, expected) = (broken.samples[52_563], unbroken.samples[52_563])
  expect sample == -161 and expected == -12
  expect (Int(sample) - Int(expected)).abs() <= restart.gap_once_good
}

test "a second later, a slow heart's trace is within README.md's figure too" {
  scene = Scene { beats_per_minute: 20 }
  lead_off = LeadOff { after: 27_955, samples: 1000 }
  broken = watch(recording(Scene { ..scene, lead_off }, 31_000))
  unbroken = watch(recording(scene, 31_000))
  expect broken.stretches()[4..] == [(:settling, 29_506), (:good, 31_000)]

  (sample, expected) = (broken.samples[30_010], unbroken.samples[30_010])
  expect sample == 42 and expected == 29
  expect (Int(sample) - Int(expected)).abs() <= restart.gap_a_second_later
}

test "a restart is a supplied filter that really came to rest on the baseline" (
  mains: Mains,
  pieces: Pieces,
  waited: u8,
) {
  (trace, settings) = (trace_of(pieces), Watch.lenient.settings)
  var filter = for_mains(mains, settings)
  watched = by_steps(edit filter, trace)
  for restarted in plain_watched.restarts(settings, trace) {
    var supplied = heart_filter.for_mains(mains)
    var rest = held(restarted.baseline, 5000 + 2 * Int(waited))
    _ = supplied.process(edit rest)
    expect supplied.is_at_rest()

    var expected = copy trace[restarted.start..restarted.end]
    _ = supplied.process(edit expected)
    expect watched.samples[restarted.start..restarted.end] == expected
  }
}

test "settling and good samples are within tolerance" (mains: Mains, kind: Watch, pieces: Pieces) {
  var filter = for_mains(mains, kind.settings)
  sign = each(1.0, -1.0)
  filter.set_turned_over(sign < 0.0)
  trace = trace_of(pieces) + wobble(-32_000, 300) + wobble(32_000, 300)
  watched = by_steps(edit filter, trace)
  for restarted in plain_watched.restarts(kind.settings, trace) {
    var reference = floating.Cascade.new(heart_filter.for_mains(mains).taps)
    for at in restarted.start..restarted.end {
      exact = sign * reference.step(F64(trace[at]) - F64(restarted.baseline))
      if watched.marks[at] is not :clipped {
        expect (F64(watched.samples[at]) - exact).abs() <= floating.tolerance
      }
    }
  }
}

test "a trace that's back owes nothing to what came before the loss" (
  before: Pieces,
  after: Pieces,
) {
  back = [i16(32767)] + trace_of(after) + wobble(300, 700)
  (whole, alone) = (watch(trace_of(before) + back), watch(back))
  expect whole.samples.last_items(back.size) == alone.samples
  expect whole.marks.last_items(back.size) == alone.marks
}

test "a steady offset that makes no sample bad changes nothing" (pieces: Pieces, offset: Offset) {
  trace = trace_of(pieces).map(sample => sample / 2) + wobble(0, 700)
  expect watch(trace.map(sample => sample + offset)) == watch(trace)
}

test "an offset that takes samples to a rail does lose them" {
  trace = held(-16384, 249) + wobble(0, 700)
  expect watch(trace).stretches()[..3] == [(:lost, 50), (:settling, 249), (:lost, 300)]
  expect watch(trace.map(sample => sample - 16384)).stretches()[0] == (:lost, 300)
}
