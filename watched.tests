import ./horse { LeadOff, Scene }
import ./reference/plain_watched
import ./support/faint
import ./reference/floating
import ./support/pieces { Length, Piece, Pieces, Watch, trace_of }
import ./support/restart
import ./support/traces { held, off_for_two_seconds, recording, wobble }
import ./support/watching { Watched, by_steps, expect_same_as_steps, new_filter, watch }

test "a recording that starts on an offset is picked up after 50 samples" {
  watched = watch(wobble(20_000, 1000))
  expect watched.stretches() == [(:lost, 50), (:settling, 550), (:good, 1000)]
  expect watched.samples[50..54] == [-5, 5, -5, 5]
  expect watched.totals == Totals { lost: 50, settling: 500, good: 450 }
  expect watch(wobble(-7000, 1000)) == watched
}

test "a baseline of minus a half goes up to 0" {
  expect watch(List.filled_by(1000, at => i16(at % 2 - 1))).samples[50..54] == [-1, 0, -1, 0]
}

test "a lead at its rail is lost, and so is the jump back" {
  watched = watch(off_for_two_seconds())
  expect watched.stretches() == [
    (:lost, 50),
    (:settling, 550),
    (:good, 1000),
    (:lost, 2051),
    (:settling, 2551),
    (:good, 3000),
  ]
  expect watched.totals == Totals { lost: 1101, settling: 1000, clipped: 0, good: 899, dropouts: 1 }
}

test "a stuck input is lost and at rest from its 250th sample" {
  trace = wobble(0, 1000) + held(5, 1000)
  watched = watch(trace)
  expect watched.stretches() == [(:lost, 50), (:settling, 550), (:good, 1249), (:lost, 2000)]
  expect watched.totals.dropouts == 1

  var filter = for_mains(:hz50)
  for at, sample in trace + [i16(6)] {
    _ = filter.step(sample)
    expect filter.is_at_rest() == (1250 <= at + 1 <= 2000)
  }
}

test "249 equal samples lose nothing" {
  watched = watch(wobble(0, 1000) + held(5, 249) + wobble(0, 751))
  expect watched.stretches() == [(:lost, 50), (:settling, 550), (:good, 2000)]
}

test "a jump of 8,000 is allowed, and one of 8,001 isn't" {
  allowed = watch(wobble(0, 1000) + wobble(8010, 1000))
  expect allowed.stretches() == [(:lost, 50), (:settling, 550), (:good, 2000)]

  refused = watch(wobble(0, 1000) + wobble(8011, 1000))
  expect refused.stretches()[2..]
    == [(:good, 1000), (:lost, 1051), (:settling, 1551), (:good, 2000)]
  expect refused.totals.dropouts == 1
}

fn with_spikes(high: i16, low: i16) -> Watched {
  var trace = wobble(0, 2000)
  (trace[599], trace[699]) = (high, low)
  watch(trace, Settings { low_rail: -2048, high_rail: 2047 })
}

test "a lead that flickers to its own rails is one dropout" {
  watched = with_spikes(2047, -2048)
  expect watched.stretches()[2..] == [
    (:good, 599),
    (:lost, 650),
    (:settling, 699),
    (:lost, 750),
    (:settling, 1250),
    (:good, 2000),
  ]
  expect watched.totals.dropouts == 1

  inside = with_spikes(2046, -2047)
  expect inside.stretches() == [(:lost, 50), (:settling, 550), (:good, 2000)]
  expect inside.totals.dropouts == 0
}

test "a dropout has to follow 550 healthy samples" {
  (healthy, dropouts) = each((0, 0), (549, 0), (550, 1), (551, 1))
  expect watch(wobble(0, healthy) + held(32767, 3)).totals.dropouts == dropouts
}

test "a swing that the supplied filter clips is marked clipped" {
  watched = watch(wobble(-30_000, 1000) + wobble(30_000, 1000), Settings { largest_jump: 65535 })
  expect watched.stretches()[2..] == [(:good, 1000), (:clipped, 1060), (:good, 2000)]
  expect watched.samples[1000..1061] == held(32767, 60) + [i16(31_160)]
  expect watched.totals == Totals { lost: 50, settling: 500, clipped: 60, good: 1390 }
}

test "clipped samples count toward the 500 that settle" {
  watched = watch(wobble(-30_000, 100) + wobble(30_000, 900), Settings { largest_jump: 65535 })
  expect watched.stretches()
    == [(:lost, 50), (:settling, 100), (:clipped, 160), (:settling, 550), (:good, 1000)]
}

test "a horse's trace is back within 40 counts, 551 samples after its lead is" {
  scene = Scene { offset: 20_000, lead_off: LeadOff { after: 10_000, samples: 1000 } }
  watched = watch(recording(scene, 20_000))
  expect watched.stretches()[2..]
    == [(:good, 10_000), (:lost, 11_051), (:settling, 11_551), (:good, 20_000)]

  var supplied = heart_filter.for_mains(:hz50), unbroken = recording(Scene {}, 20_000)
  _ = supplied.process(edit unbroken)
  for at in 11_551..20_000 {
    expect (Int(watched.samples[at]) - Int(unbroken[at])).abs() <= 40
  }
}

test "the first good sample after a restart on a beat is within README.md's figure" {
  broken = watch(recording(Scene { lead_off: LeadOff { after: 51_012, samples: 1000 } }, 54_000))
  unbroken = watch(recording(Scene {}, 54_000))
  expect broken.stretches()[4..] == [(:settling, 52_563), (:good, 54_000)]

  (sample, expected) = (broken.samples[52_563], unbroken.samples[52_563])
  expect sample == -161 and expected == -12
  expect (Int(sample) - Int(expected)).abs() <= restart.gap_once_good
}

test "a second later, a slow heart's trace is within README.md's figure too" {
  scene = Scene { beats_per_minute: 20 }
  lead_off = LeadOff { after: 27_955, samples: 1000 }
  broken = watch(recording(Scene { ..scene, lead_off }, 31_000))
  unbroken = watch(recording(scene, 31_000))
  expect broken.stretches()[4..] == [(:settling, 29_506), (:good, 31_000)]

  (sample, expected) = (broken.samples[30_010], unbroken.samples[30_010])
  expect sample == 42 and expected == 29
  expect (Int(sample) - Int(expected)).abs() <= restart.gap_a_second_later
}

test "rails out of order are refused, and so is a largest jump under 1" {
  expect for_mains(:hz50, Settings {
    low_rail: each(100, 101),
    high_rail: 100,
  }) fails :rails_out_of_order

  expect for_mains(:hz50, Settings { largest_jump: each(0, -1) }) fails :jump_too_small
  expect for_mains(:hz60, Settings { low_rail: 99, high_rail: 100, largest_jump: 1 }) succeeds
}

test "it agrees with the plain version" (mains: Mains, kind: Watch, pieces: Pieces) {
  var filter = for_mains(mains, kind.settings)
  trace = trace_of(pieces)
  never_turned = List.filled(trace.size, false)
  expect by_steps(edit filter, trace)
    == plain_watched.watch(heart_filter.for_mains(mains).taps, kind.settings, trace, never_turned)
}

test "it agrees with the plain version, however the switch is set between chunks" (
  mains: Mains,
  kind: Watch,
  pieces: Pieces,
  chunks: [(Length, Bool); 5],
) {
  trace = trace_of(pieces) + wobble(30_000, 300) + wobble(-30_000, 300) + wobble(0, 700)
  var filter = for_mains(mains, kind.settings), turned = List<Bool>()
  var samples = copy trace, marks = List.filled(trace.size, Mark.lost)
  while turned.size < trace.size {
    for (length, is_turned_over) in chunks {
      (at, end) = (turned.size, min(turned.size + 1 + length.size(), trace.size))
      filter.set_turned_over(is_turned_over)
      filter.process_and_mark(edit samples[at..end], edit marks[at..end])
      expect filter.is_turned_over() == is_turned_over
      turned.grow_to(end, is_turned_over)
    }
  }

  expect Watched { samples, marks, totals: filter.totals }
    == plain_watched.watch(heart_filter.for_mains(mains).taps, kind.settings, trace, turned)
}

test "a restart is a supplied filter that really came to rest on the baseline" (
  mains: Mains,
  pieces: Pieces,
  waited: u8,
) {
  (trace, settings) = (trace_of(pieces), Watch.lenient.settings)
  var filter = for_mains(mains, settings)
  watched = by_steps(edit filter, trace)
  for restarted in plain_watched.restarts(settings, trace) {
    var supplied = heart_filter.for_mains(mains)
    var rest = held(restarted.baseline, 5000 + 2 * Int(waited))
    _ = supplied.process(edit rest)
    expect supplied.is_at_rest()

    var expected = copy trace[restarted.start..restarted.end]
    _ = supplied.process(edit expected)
    expect watched.samples[restarted.start..restarted.end] == expected
  }
}

test "settling and good samples are within tolerance" (mains: Mains, kind: Watch, pieces: Pieces) {
  var filter = for_mains(mains, kind.settings)
  sign = each(1.0, -1.0)
  filter.set_turned_over(sign < 0.0)
  trace = trace_of(pieces) + wobble(-32_000, 300) + wobble(32_000, 300)
  watched = by_steps(edit filter, trace)
  for restarted in plain_watched.restarts(kind.settings, trace) {
    var reference = floating.Cascade.new(heart_filter.for_mains(mains).taps)
    for at in restarted.start..restarted.end {
      exact = sign * reference.step(F64(trace[at]) - F64(restarted.baseline))
      if watched.marks[at] is not :clipped {
        expect (F64(watched.samples[at]) - exact).abs() <= floating.tolerance
      }
    }
  }
}

test "a trace that's back owes nothing to what came before the loss" (
  before: Pieces,
  after: Pieces,
) {
  back = [i16(32767)] + trace_of(after) + wobble(300, 700)
  (whole, alone) = (watch(trace_of(before) + back), watch(back))
  expect whole.samples.last_items(back.size) == alone.samples
  expect whole.marks.last_items(back.size) == alone.marks
}

// These are all the offsets that keep any trace of half scale off the rails.
type Offset = i16 where -16383 <= it <= 16383

test "a steady offset that makes no sample bad changes nothing" (pieces: Pieces, offset: Offset) {
  trace = trace_of(pieces).map(sample => sample / 2) + wobble(0, 700)
  expect watch(trace.map(sample => sample + offset)) == watch(trace)
}

test "an offset that takes samples to a rail does lose them" {
  trace = held(-16384, 249) + wobble(0, 700)
  expect watch(trace).stretches()[..3] == [(:lost, 50), (:settling, 249), (:lost, 300)]
  expect watch(trace.map(sample => sample - 16384)).stretches()[0] == (:lost, 300)
}

test "a filter that says it's at rest gives zeros until its input changes" (
  kind: Watch,
  pieces: Pieces,
) {
  var filter = for_mains(:hz60, kind.settings), was_at_rest = false
  trace = trace_of(pieces + [Piece.stuck_on_last(:near_settled(0))])
  for at, sample in trace {
    output = filter.step(sample)
    if was_at_rest and sample == trace[at - 1] { expect output.sample == 0 and filter.is_at_rest() }
    if at >= 249 and trace[at - 249..at].all(earlier => earlier == sample) {
      expect filter.is_at_rest()
    }

    was_at_rest = filter.is_at_rest()
  }
}

test "chunks of 1, 7 and 250 give the same, with empty ones among them" {
  sizes = each([0, 1, 0], [7, 0, 7], [250, 0, 0], [1, 7, 250], [0, 3000, 0])
  expect_same_as_steps(for_mains(:hz50), off_for_two_seconds(), sizes.map(size => Size(size)))
}

test "chunks of any size give what steps do" (
  mains: Mains,
  kind: Watch,
  pieces: Pieces,
  lengths: [Length; 3],
) {
  sizes = lengths.map(length => length.size()) + [each(Size(1), 10_000)]
  var filter = for_mains(mains, kind.settings)
  filter.set_turned_over(each(false, true))
  expect_same_as_steps(filter, trace_of(pieces), sizes)
}

test "a run is stuck at its 250th sample, wherever it falls in a block" {
  trace = wobble(0, 750 + each(0, 1, 49, 50, 51, 125, 249))
    + held(5, each(249, 250, 251))
    + wobble(0, 300)
  expect_same_as_steps(for_mains(:hz50), trace, [each(Size(100), 250, 2000)])
}

test "a lone bad sample is found, wherever it falls in a block" {
  (base, spike) = each((i16(2030), i16(2047)), (-2040, -2048), (0, 400), (0, 411), (0, -401))
  var trace = wobble(base, 1300)
  trace[each(750, 751, 765, 766, 767, 900, 992, 998, 999)] = spike
  expect_same_as_steps(for_mains(:hz50, Watch.narrow.settings), trace, [250])
}

test "a chunk marks just the samples that were clipped, and not one that only reaches full scale" {
  (to, clipped) = each((i16(2001), 0), (3432, 1), (5655, 9))
  (trace, settings) = (wobble(-30_000, 100) + wobble(to, 50), Watch.lenient.settings)
  watched = watch(trace, settings)
  expect watched.totals.clipped == clipped
  expect watched.samples.count(sample => sample == 32767) == clipped + 1
  expect_same_as_steps(for_mains(:hz50, settings), trace, [trace.size])
}

// The answers would be the same if whole blocks were never taken, so this sees that they are.
test "a healthy trace goes to the cascade in whole blocks, even while it settles" {
  var filter = for_mains(:hz50)
  filter.set_turned_over(each(false, true))
  var trace = each(recording(Scene {}, 2050), List.filled_by(2050, at => i16(at / 249)))
  filter.process(edit trace[..50])
  for at in 50..trace.size by 250 {
    expect filter.tracker.lead.block_room() == 250
    expect filter.tracker.process_healthy(edit trace[at..at + 250])
  }
}

test "a faint hum is healthy, and is filtered away" {
  trace = faint.hum(30_000)
  watched = watch(trace)
  expect watched.samples[50..54] == [1, 2, 2, 1]
  expect watched.samples[108..].all(sample => sample == 0)
  expect watched.totals == Totals { lost: 50, settling: 500, good: 29_450 }
  expect_same_as_steps(for_mains(:hz50), trace, [trace.size])
}

test "a faint staircase is healthy, and its steps come through" {
  trace = faint.staircase(30_000)
  watched = watch(trace)
  expect watched.samples[100..104] == held(1, 4)
  expect watched.totals == Totals { lost: 50, settling: 500, good: 29_450 }
  expect_same_as_steps(for_mains(:hz50), trace, [each(Size(500), trace.size)])
}

// The plain version counts quiet samples, which the watched filter doesn't.
test "a faint trace agrees with the plain version, in steps and in chunks" (
  mains: Mains,
  seed: Int,
  length: Length,
) {
  var filter = for_mains(mains)
  trace = faint.drawn(seed, 2000)
  expect_same_as_steps(filter, trace, [1 + length.size()])

  never_turned = List.filled(trace.size, false)
  expect by_steps(edit filter, trace)
    == plain_watched.watch(heart_filter.for_mains(mains).taps, Settings {}, trace, never_turned)
  expect filter.totals == Totals { lost: 50, settling: 500, good: 1450 }
}

test "a filter that's turned over gives the opposite sign, however often it's told to" {
  var filter = for_mains(:hz50)
  expect not filter.is_turned_over()
  for _ in 0..each(1, 2) { filter.set_turned_over(true) }
  expect filter.is_turned_over()

  watched = by_steps(edit filter, wobble(20_000, 1000))
  expect watched.stretches() == [(:lost, 50), (:settling, 550), (:good, 1000)]
  expect watched.samples[50..54] == [5, -5, 5, -5]
}

test "turned over, the baseline still goes by the input" {
  trace = List.filled_by(1000, at => i16(at % 2 - 1))
  expect watch(trace, is_turned_over: true).samples[50..54] == [1, 0, 1, 0]
}

test "the switch applies from the next sample, and loses nothing" {
  trace = wobble(0, 1000) + wobble(1000, 1000)
  var filter = for_mains(:hz50)
  before = by_steps(edit filter, trace[..1002])
  filter.set_turned_over(true)
  during = by_steps(edit filter, trace[1002..1100])
  filter.set_turned_over(false)
  after = by_steps(edit filter, trace[1100..])

  samples = before.samples + during.samples + after.samples
  expect samples[1000..1004] == [919, 884, -927, -941]
  expect samples[1098..1102] == [-317, -319, 291, 293]
  expect (before.marks + during.marks + after.marks)[550..].all(mark => mark is :good)
  expect filter.totals == Totals { lost: 50, settling: 500, good: 1450 }
  expect not filter.is_turned_over()
}

test "a filter stays turned over through a loss, in steps or in chunks" {
  var filter = new_filter(is_turned_over: true)
  watched = by_steps(edit filter, off_for_two_seconds())
  expect watched.stretches()[2..4] == [(:good, 1000), (:lost, 2051)]
  expect watched.samples[2051..2055] == [-5, 5, -5, 5]
  expect watched.totals == Totals { lost: 1101, settling: 1000, clipped: 0, good: 899, dropouts: 1 }
  expect filter.is_turned_over()
  expect_same_as_steps(new_filter(is_turned_over: true), off_for_two_seconds(), [
    each(Size(7), 250),
  ])
}

test "turned over, the rails still go by the input" {
  var trace = wobble(2000, 2000)
  trace[999] = 4095
  watched = watch(trace, Settings { low_rail: 0, high_rail: 4095 }, is_turned_over: true)
  expect watched.stretches()[1..4] == [(:settling, 550), (:good, 999), (:lost, 1050)]
  expect watched.samples[1050..1054] == [5, -5, 5, -5]
  expect watched.totals.dropouts == 1
}

test "a horse whose leads are swapped comes out the right way up" {
  trace = recording(Scene {}, 20_000)
  (upright, turned) = (watch(trace), watch(trace.map(sample => -sample), is_turned_over: true))
  expect turned.marks == upright.marks
  for at, sample in turned.samples { expect (Int(sample) - Int(upright.samples[at])).abs() <= 1 }

  expect turned.stretches() == [(:lost, 50), (:settling, 550), (:good, 20_000)]
  expect turned.samples[550..].min() == -1802 and turned.samples[550..].max() == 644
}

test "turned over, an overload has the opposite sign and never wraps" {
  (from, clipped_to) = each((i16(30_000), i16(32767)), (-30_000, -32767))
  (trace, settings) = (wobble(from, 1000) + wobble(-from, 1000), Watch.lenient.settings)
  watched = watch(trace, settings, is_turned_over: true)
  expect watched.stretches()[2..] == [(:good, 1000), (:clipped, 1060), (:good, 2000)]
  expect watched.samples[1000..1060] == held(clipped_to, 60)
  expect_same_as_steps(new_filter(settings, is_turned_over: true), trace, [250])
}

test "a dip that only reaches full scale is clipped by being turned over" {
  (lead_in, mark) = each((100, Mark.settling), (1000, :good))
  (trace, settings) = (wobble(30_000, lead_in) + wobble(-1992, 50), Watch.lenient.settings)
  (upright, turned) = (watch(trace, settings), watch(trace, settings, is_turned_over: true))

  dip = lead_in + 8
  expect upright.samples[dip] == -32768 and upright.marks[dip] == mark
  expect turned.samples[dip] == 32767 and turned.marks[dip] is :clipped
  expect upright.totals.clipped == 0 and turned.totals.clipped == 1
  expect_same_as_steps(new_filter(settings, is_turned_over: true), trace, [each(Size(1), 7, 250)])
}

// The tests from here on hold README.md's limits, under "Before you trust a mark", to what happens.

test "a loose lead that still picks up hum fades to a flat line that's marked good" {
  hum: [i16; 10] = [1000, 1294, 1476, 1476, 1294, 1000, 706, 524, 524, 706]
  watched = watch(recording(Scene {}, 10_000) + List.filled_by(10_000, at => hum[at % 10]))
  expect watched.totals == Totals { lost: 50, settling: 500, good: 19_450 }
  expect watched.samples[12_000..] == held(0, 8000)
  expect watched.marks[12_000..].all(mark => mark is :good)
}

fn shifted_horse(shift: i16) -> List<i16> {
  trace = recording(Scene {}, 30_000)
  trace[..10_000] + trace[10_000..].map(sample => sample - shift)
}

test "a shift within the largest jump is a false beat that's marked good, and spoils over a second" {
  (shifted, steady) = (watch(shifted_horse(2000)), watch(shifted_horse(0)))
  expect steady.samples[10_000] == -42
  expect shifted.samples[10_000] == -1890 and shifted.marks[10_000] is :good
  expect shifted.totals == Totals { lost: 50, settling: 500, good: 29_450 }
  expect (Int(shifted.samples[10_650]) - Int(steady.samples[10_650])).abs() > 100
}

test "a lower largest jump catches that shift, and not the horse's own beats" {
  settings = Settings { largest_jump: 1500 }
  shifted = watch(shifted_horse(2000), settings)
  expect shifted.stretches()[2..4] == [(:good, 10_000), (:lost, 10_051)]
  expect shifted.samples[10_051] == -4 and shifted.marks[10_051] is :settling
  expect shifted.totals == Totals { lost: 101, settling: 1000, good: 28_899, dropouts: 1 }
  expect watch(shifted_horse(0), settings).stretches()
    == [(:lost, 50), (:settling, 550), (:good, 30_000)]
}

test "strong hum loses the whole trace with no dropout, and a higher largest jump brings it back" {
  trace = recording(Scene { mains: :hz60, hum: 6000 }, 30_000)
  expect watch(trace, mains: :hz60).totals == Totals { lost: 30_000 }
  expect watch(trace, Settings { largest_jump: 10_000 }, :hz60).totals
    == Totals { lost: 50, settling: 500, good: 29_450 }
}

test "the default largest jump allows a hum of 5,000 at 60 Hz and 6,000 at 50, but not 1,000 more" {
  (mains, hum) = each((Mains.hz60, u16(5000)), (Mains.hz50, u16(6000)))
  scene = Scene { mains, hum, beats_per_minute: each(20, 36, 250) }
  allowed = recording(scene, 30_000)
  too_strong = recording(Scene { ..scene, hum: hum + 1000 }, 30_000)
  expect watch(allowed, mains: mains).totals == Totals { lost: 50, settling: 500, good: 29_450 }
  expect watch(too_strong, mains: mains).totals.lost > 10_000
}
