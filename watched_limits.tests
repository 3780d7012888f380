// Holds README.md's warnings, under "Before you trust a mark", to what happens.
import ./heart_filter { Mains }
import ./horse { Scene }
import ./support/traces { held, recording }
import ./support/watching { watch }
import ./watched { Settings, Totals }

fn shifted_horse(shift: i16) -> List<i16> {
  trace = recording(Scene {}, 30_000)
  trace[..10_000] + trace[10_000..].map(sample => sample - shift)
}

test "a loose lead that still picks up hum fades to a flat line that's marked good" {
  hum: [i16; 10] = [1000, 1294, 1476, 1476, 1294, 1000, 706, 524, 524, 706]
  watched = watch(recording(Scene {}, 10_000) + List.filled_by(10_000, at => hum[at % 10]))
  expect watched.totals == Totals { lost: 50, settling: 500, good: 19_450 }
  expect watched.samples[12_000..] == held(0, 8000)
  expect watched.marks[12_000..].all(mark => mark is :good)
}

test "a shift within the largest jump is a false beat that's marked good, and spoils over a second" {
  (shifted, steady) = (watch(shifted_horse(2000)), watch(shifted_horse(0)))
  expect steady.samples[10_000] == -42
  expect shifted.samples[10_000] == -1890 and shifted.marks[10_000] is :good
  expect shifted.totals == Totals { lost: 50, settling: 500, good: 29_450 }
  expect (Int(shifted.samples[10_650]) - Int(steady.samples[10_650])).abs() > 100
}

test "a lower largest jump catches that shift, and not the horse's own beats" {
  settings = Settings { largest_jump: 1500 }
  shifted = watch(shifted_horse(2000), settings)
  expect shifted.stretches()[2..4] == [(:good, 10_000), (:lost, 10_051)]
  expect shifted.samples[10_051] == -4 and shifted.marks[10_051] is :settling
  expect shifted.totals == Totals { lost: 101, settling: 1000, good: 28_899, dropouts: 1 }
  expect watch(shifted_horse(0), settings).stretches()
    == [(:lost, 50), (:settling, 550), (:good, 30_000)]
}

test "strong hum loses the whole trace with no dropout, and a higher largest jump brings it back" {
  trace = recording(Scene { mains: :hz60, hum: 6000 }, 30_000)
  expect watch(trace, mains: :hz60).totals == Totals { lost: 30_000 }
  expect watch(trace, Settings { largest_jump: 10_000 }, :hz60).totals
    == Totals { lost: 50, settling: 500, good: 29_450 }
}

test "the default largest jump allows a hum of 5,000 at 60 Hz and 6,000 at 50, but not 1,000 more" {
  (mains, hum) = each((Mains.hz60, u16(5000)), (Mains.hz50, u16(6000)))
  scene = Scene { mains, hum, beats_per_minute: each(20, 36, 250) }
  allowed = recording(scene, 30_000)
  too_strong = recording(Scene { ..scene, hum: hum + 1000 }, 30_000)
  expect watch(allowed, mains: mains).totals == Totals { lost: 50, settling: 500, good: 29_450 }
  expect watch(too_strong, mains: mains).totals.lost > 10_000
}

test "samples that the monitor clipped are lost, though the supplied filter doesn't count them" {
  trace = recording(Scene { offset: 31_000 }, 30_000)
  expect trace.count(sample => sample == 32767) == 8816

  var supplied = heart_filter.for_mains(:hz50), samples = copy trace
  expect supplied.process(edit samples) == 0

  watched = watch(trace)
  for at, sample in trace {
    if sample == 32767 { expect watched.marks[at] is :lost }
  }

  expect watched.totals == Totals { lost: 15_831, settling: 2167, good: 12_002, dropouts: 2 }
}

test "a trace that's never good again can have one dropout, or 37" {
  (spacing, dropouts) = each((551, 1), (552, 37))
  var trace = recording(Scene {}, 30_000)
  for at in 10_000..trace.size by spacing { trace[at] = 32767 }

  watched = watch(trace)
  expect watched.marks.find_last_where(mark => mark is :good) == 9999
  expect watched.totals == Totals { lost: 1974, settling: 18_576, good: 9450, dropouts }
}

test "a horse with no hum, drift or noise is lost between its beats" {
  watched = watch(recording(Scene { hum: 0, drift: 0, noise: 0 }, 30_000))
  expect watched.totals == Totals { lost: 6733, settling: 18_000, good: 5267, dropouts: 35 }
}
