// However the watched filter's trace is cut into chunks and blocks, it gives what its steps do.
import ./heart_filter { Mains }
import ./reference/plain_watched
import ./support/faint
import ./support/pieces { Length, Pieces, Watch, trace_of }
import ./support/traces { held, off_for_two_seconds, wobble }
import ./support/watching { by_steps, expect_same_as_steps, watch }
import ./watched { Settings, Totals, for_mains }

test "chunks of 1, 7 and 250 give the same, with empty ones among them" {
  sizes = each([0, 1, 0], [7, 0, 7], [250, 0, 0], [1, 7, 250], [0, 3000, 0])
  expect_same_as_steps(for_mains(:hz50), off_for_two_seconds(), sizes.map(size => Size(size)))
}

test "chunks of any size give what steps do" (
  mains: Mains,
  kind: Watch,
  pieces: Pieces,
  lengths: [Length; 3],
) {
  sizes = lengths.map(length => length.size()) + [each(Size(1), 10_000)]
  var filter = for_mains(mains, kind.settings)
  filter.set_turned_over(each(false, true))
  expect_same_as_steps(filter, trace_of(pieces), sizes)
}

test "a run is stuck at its 250th sample, wherever it falls in a block" {
  trace = wobble(0, 750 + each(0, 1, 49, 50, 51, 125, 249))
    + held(5, each(249, 250, 251))
    + wobble(0, 300)
  expect_same_as_steps(for_mains(:hz50), trace, [each(Size(100), 250, 2000)])
}

test "a lone bad sample is found, wherever it falls in a block" {
  (base, spike) = each((i16(2030), i16(2047)), (-2040, -2048), (0, 400), (0, 411), (0, -401))
  var trace = wobble(base, 1300)
  trace[each(750, 751, 765, 766, 767, 900, 992, 998, 999)] = spike
  expect_same_as_steps(for_mains(:hz50, Watch.narrow.settings), trace, [250])
}

test "a chunk marks just the samples that were clipped, and not one that only reaches full scale" {
  (to, clipped) = each((i16(2001), 0), (3432, 1), (5655, 9))
  (trace, settings) = (wobble(-30_000, 100) + wobble(to, 50), Watch.lenient.settings)
  watched = watch(trace, settings)
  expect watched.totals.clipped == clipped
  expect watched.samples.count(sample => sample == 32767) == clipped + 1
  expect_same_as_steps(for_mains(:hz50, settings), trace, [trace.size])
}

test "a faint hum is healthy, and is filtered away" {
  trace = faint.hum(30_000)
  watched = watch(trace)
  expect watched.samples[50..54] == [1, 2, 2, 1]
  expect watched.samples[108..].all(sample => sample == 0)
  expect watched.totals == Totals { lost: 50, settling: 500, good: 29_450 }
  expect_same_as_steps(for_mains(:hz50), trace, [trace.size])
}

test "a faint staircase is healthy, and its steps come through" {
  trace = faint.staircase(30_000)
  watched = watch(trace)
  expect watched.samples[100..104] == held(1, 4)
  expect watched.totals == Totals { lost: 50, settling: 500, good: 29_450 }
  expect_same_as_steps(for_mains(:hz50), trace, [each(Size(500), trace.size)])
}

// The plain version has the clearing rule, which the watched filter's cascade doesn't.
test "a faint trace agrees with the plain version, in steps and in chunks" (
  mains: Mains,
  seed: Int,
  length: Length,
) {
  var filter = for_mains(mains)
  trace = faint.drawn(seed, 2000)
  expect_same_as_steps(filter, trace, [1 + length.size()])

  never_turned = List.filled(trace.size, false)
  expect by_steps(edit filter, trace)
    == plain_watched.watch(heart_filter.for_mains(mains).taps, Settings {}, trace, never_turned)
  expect filter.totals == Totals { lost: 50, settling: 500, good: 1450 }
}

test "a 1 after 249 zeros comes through, but after 250 it's lost" {
  kept = watch(held(0, 249) + [i16(1)])
  expect kept.samples == held(0, 249) + [i16(1)] and kept.marks[249] is :settling
  expect kept.totals == Totals { lost: 50, settling: 200 }

  lost = watch(held(0, 250) + [i16(1)])
  expect lost.stretches() == [(:lost, 50), (:settling, 249), (:lost, 251)]
  expect lost.totals == Totals { lost: 52, settling: 199 }
  expect_same_as_steps(for_mains(:hz50), held(0, each(249, 250)) + [i16(1)], [251])
}
