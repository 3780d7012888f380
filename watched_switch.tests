// Turning the watched filter over, for leads that are swapped.
import ./heart_filter { Mains }
import ./horse { Scene }
import ./reference/plain_watched
import ./support/pieces { Length, Pieces, Watch, trace_of }
import ./support/traces { held, off_for_two_seconds, recording, wobble }
import ./support/watching { Watched, by_steps, expect_same_as_steps, new_filter, watch }
import ./watched { Mark, Settings, Totals, for_mains }

test "a filter that's turned over gives the opposite sign, however often it's told to" {
  var filter = for_mains(:hz50)
  expect not filter.is_turned_over()
  for _ in 0..each(1, 2) { filter.set_turned_over(true) }
  expect filter.is_turned_over()

  watched = by_steps(edit filter, wobble(20_000, 1000))
  expect watched.stretches() == [(:lost, 50), (:settling, 550), (:good, 1000)]
  expect watched.samples[50..54] == [5, -5, 5, -5]
}

test "turned over, the baseline still goes by the input" {
  trace = List.filled_by(1000, at => i16(at % 2 - 1))
  expect watch(trace, is_turned_over: true).samples[50..54] == [1, 0, 1, 0]
}

test "the switch applies from the next sample, and loses nothing" {
  trace = wobble(0, 1000) + wobble(1000, 1000)
  var filter = for_mains(:hz50)
  before = by_steps(edit filter, trace[..1002])
  filter.set_turned_over(true)
  during = by_steps(edit filter, trace[1002..1100])
  filter.set_turned_over(false)
  after = by_steps(edit filter, trace[1100..])

  samples = before.samples + during.samples + after.samples
  expect samples[1000..1004] == [919, 884, -927, -941]
  expect samples[1098..1102] == [-317, -319, 291, 293]
  expect (before.marks + during.marks + after.marks)[550..].all(mark => mark is :good)
  expect filter.totals == Totals { lost: 50, settling: 500, good: 1450 }
  expect not filter.is_turned_over()
}

test "a filter stays turned over through a loss, in steps or in chunks" {
  var filter = new_filter(is_turned_over: true)
  watched = by_steps(edit filter, off_for_two_seconds())
  expect watched.stretches()[2..4] == [(:good, 1000), (:lost, 2051)]
  expect watched.samples[2051..2055] == [-5, 5, -5, 5]
  expect watched.totals == Totals { lost: 1101, settling: 1000, clipped: 0, good: 899, dropouts: 1 }
  expect filter.is_turned_over()
  expect_same_as_steps(new_filter(is_turned_over: true), off_for_two_seconds(), [
    each(Size(7), 250),
  ])
}

test "turned over, the rails still go by the input" {
  var trace = wobble(2000, 2000)
  trace[999] = 4095
  watched = watch(trace, Settings { low_rail: 0, high_rail: 4095 }, is_turned_over: true)
  expect watched.stretches()[1..4] == [(:settling, 550), (:good, 999), (:lost, 1050)]
  expect watched.samples[1050..1054] == [5, -5, 5, -5]
  expect watched.totals.dropouts == 1
}

test "a horse whose leads are swapped comes out the right way up" {
  trace = recording(Scene {}, 20_000)
  (upright, turned) = (watch(trace), watch(trace.map(sample => -sample), is_turned_over: true))
  expect turned.marks == upright.marks
  for at, sample in turned.samples { expect (Int(sample) - Int(upright.samples[at])).abs() <= 1 }

  expect turned.stretches() == [(:lost, 50), (:settling, 550), (:good, 20_000)]
  expect turned.samples[550..].min() == -1802 and turned.samples[550..].max() == 644
}

test "turned over, an overload has the opposite sign and never wraps" {
  (from, clipped_to) = each((i16(30_000), i16(32767)), (-30_000, -32767))
  (trace, settings) = (wobble(from, 1000) + wobble(-from, 1000), Watch.lenient.settings)
  watched = watch(trace, settings, is_turned_over: true)
  expect watched.stretches()[2..] == [(:good, 1000), (:clipped, 1060), (:good, 2000)]
  expect watched.samples[1000..1060] == held(clipped_to, 60)
  expect_same_as_steps(new_filter(settings, is_turned_over: true), trace, [250])
}

test "a dip that only reaches full scale is clipped by being turned over" {
  (lead_in, mark) = each((100, Mark.settling), (1000, :good))
  (trace, settings) = (wobble(30_000, lead_in) + wobble(-1992, 50), Watch.lenient.settings)
  (upright, turned) = (watch(trace, settings), watch(trace, settings, is_turned_over: true))

  dip = lead_in + 8
  expect upright.samples[dip] == -32768 and upright.marks[dip] == mark
  expect turned.samples[dip] == 32767 and turned.marks[dip] is :clipped
  expect upright.totals.clipped == 0 and turned.totals.clipped == 1
  expect_same_as_steps(new_filter(settings, is_turned_over: true), trace, [each(Size(1), 7, 250)])
}

test "it agrees with the plain version, however the switch is set between chunks" (
  mains: Mains,
  kind: Watch,
  pieces: Pieces,
  chunks: [(Length, Bool); 5],
) {
  trace = trace_of(pieces) + wobble(30_000, 300) + wobble(-30_000, 300) + wobble(0, 700)
  var filter = for_mains(mains, kind.settings), turned = List<Bool>()
  var samples = copy trace, marks = List.filled(trace.size, Mark.lost)
  while turned.size < trace.size {
    for (length, is_turned_over) in chunks {
      (at, end) = (turned.size, min(turned.size + 1 + length.size(), trace.size))
      filter.set_turned_over(is_turned_over)
      filter.process_and_mark(edit samples[at..end], edit marks[at..end])
      expect filter.is_turned_over() == is_turned_over
      turned.grow_to(end, is_turned_over)
    }
  }

  expect Watched { samples, marks, totals: filter.totals }
    == plain_watched.watch(heart_filter.for_mains(mains).taps, kind.settings, trace, turned)
}

test "turning over halfway through README.md's swapped leads points the main wave back down" {
  var samples = recording(Scene {}, 10_000).map(sample => -sample), filter = for_mains(:hz50)
  filter.process(edit samples[..5000])
  filter.set_turned_over(true)
  filter.process(edit samples[5000..])
  expect samples[550..5000].max() == 1802 and samples[5000..].min() == -1793
  expect filter.totals == Totals { lost: 50, settling: 500, good: 9450 }
}
