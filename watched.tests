// The watched filter's rules for bad samples, marks, totals and rest. The files watched_*.tests
// have its other subjects.
import ./horse { Scene }
import ./reference/plain_watched
import ./support/pieces { Piece, Pieces, Watch, trace_of }
import ./support/traces { held, off_for_two_seconds, recording, wobble }
import ./support/watching { Watched, by_steps, watch }

fn with_spikes(high: i16, low: i16) -> Watched {
  var trace = wobble(0, 2000)
  (trace[599], trace[699]) = (high, low)
  watch(trace, Settings { low_rail: -2048, high_rail: 2047 })
}

test "a recording that starts on an offset is picked up after 50 samples" {
  watched = watch(wobble(20_000, 1000))
  expect watched.stretches() == [(:lost, 50), (:settling, 550), (:good, 1000)]
  expect watched.samples[50..54] == [-5, 5, -5, 5]
  expect watched.totals == Totals { lost: 50, settling: 500, good: 450 }
  expect watch(wobble(-7000, 1000)) == watched
}

test "a baseline of minus a half goes up to 0" {
  expect watch(List.filled_by(1000, at => i16(at % 2 - 1))).samples[50..54] == [-1, 0, -1, 0]
}

test "a lead at its rail is lost, and so is the jump back" {
  watched = watch(off_for_two_seconds())
  expect watched.stretches() == [
    (:lost, 50),
    (:settling, 550),
    (:good, 1000),
    (:lost, 2051),
    (:settling, 2551),
    (:good, 3000),
  ]
  expect watched.totals == Totals { lost: 1101, settling: 1000, clipped: 0, good: 899, dropouts: 1 }
}

test "a stuck input is lost and at rest from its 250th sample" {
  trace = wobble(0, 1000) + held(5, 1000)
  watched = watch(trace)
  expect watched.stretches() == [(:lost, 50), (:settling, 550), (:good, 1249), (:lost, 2000)]
  expect watched.totals.dropouts == 1

  var filter = for_mains(:hz50)
  for at, sample in trace + [i16(6)] {
    _ = filter.step(sample)
    expect filter.is_at_rest() == (1250 <= at + 1 <= 2000)
  }
}

test "an input at a rail is lost at once, but only at rest from its 250th sample" {
  var filter = for_mains(:hz50)
  for at, sample in held(32767, 250) + [i16(0)] {
    _ = filter.step(sample)
    expect filter.is_at_rest() == (at + 1 == 250)
  }

  expect filter.totals == Totals { lost: 251 }
}

test "249 equal samples lose nothing" {
  watched = watch(wobble(0, 1000) + held(5, 249) + wobble(0, 751))
  expect watched.stretches() == [(:lost, 50), (:settling, 550), (:good, 2000)]
}

test "a jump of 8,000 is allowed, and one of 8,001 isn't" {
  allowed = watch(wobble(0, 1000) + wobble(8010, 1000))
  expect allowed.stretches() == [(:lost, 50), (:settling, 550), (:good, 2000)]

  refused = watch(wobble(0, 1000) + wobble(8011, 1000))
  expect refused.stretches()[2..]
    == [(:good, 1000), (:lost, 1051), (:settling, 1551), (:good, 2000)]
  expect refused.totals.dropouts == 1
}

test "a lead that flickers to its own rails is one dropout" {
  watched = with_spikes(2047, -2048)
  expect watched.stretches()[2..] == [
    (:good, 599),
    (:lost, 650),
    (:settling, 699),
    (:lost, 750),
    (:settling, 1250),
    (:good, 2000),
  ]
  expect watched.totals.dropouts == 1

  inside = with_spikes(2046, -2047)
  expect inside.stretches() == [(:lost, 50), (:settling, 550), (:good, 2000)]
  expect inside.totals.dropouts == 0
}

test "a dropout has to follow 550 healthy samples" {
  (healthy, dropouts) = each((0, 0), (549, 0), (550, 1), (551, 1))
  expect watch(wobble(0, healthy) + held(32767, 3)).totals.dropouts == dropouts
}

test "a swing that the supplied filter clips is marked clipped" {
  watched = watch(wobble(-30_000, 1000) + wobble(30_000, 1000), Settings { largest_jump: 65535 })
  expect watched.stretches()[2..] == [(:good, 1000), (:clipped, 1060), (:good, 2000)]
  expect watched.samples[1000..1061] == held(32767, 60) + [i16(31_160)]
  expect watched.totals == Totals { lost: 50, settling: 500, clipped: 60, good: 1390 }
}

test "clipped samples count toward the 500 that settle" {
  watched = watch(wobble(-30_000, 100) + wobble(30_000, 900), Settings { largest_jump: 65535 })
  expect watched.stretches()
    == [(:lost, 50), (:settling, 100), (:clipped, 160), (:settling, 550), (:good, 1000)]
}

test "rails out of order are refused, and so is a largest jump under 1" {
  expect for_mains(:hz50, Settings {
    low_rail: each(100, 101),
    high_rail: 100,
  }) fails :rails_out_of_order

  expect for_mains(:hz50, Settings { largest_jump: each(0, -1) }) fails :jump_too_small
  expect for_mains(:hz60, Settings { low_rail: 99, high_rail: 100, largest_jump: 1 }) succeeds
}

test "a refusal says what's wrong, and names the rails first" {
  (low_rail, words) = each(
    (100, "the low rail has to be below the high rail"),
    (99, "the largest jump has to be at least 1"),
  )

  _ = for_mains(:hz50, Settings { low_rail, high_rail: 100, largest_jump: 0 }) catch problem {
    expect "{problem}" == words
    return
  }

  panic("the settings weren't refused")
}

test "it agrees with the plain version" (mains: Mains, kind: Watch, pieces: Pieces) {
  var filter = for_mains(mains, kind.settings)
  trace = trace_of(pieces)
  never_turned = List.filled(trace.size, false)
  expect by_steps(edit filter, trace)
    == plain_watched.watch(heart_filter.for_mains(mains).taps, kind.settings, trace, never_turned)
}

test "a filter that says it's at rest gives zeros until its input changes" (
  kind: Watch,
  pieces: Pieces,
) {
  var filter = for_mains(:hz60, kind.settings), was_at_rest = false
  trace = trace_of(pieces + [Piece.stuck_on_last(:near_settled(0))])
  for at, sample in trace {
    output = filter.step(sample)
    if was_at_rest and sample == trace[at - 1] { expect output.sample == 0 and filter.is_at_rest() }
    if at >= 249 and trace[at - 249..at].all(earlier => earlier == sample) {
      expect filter.is_at_rest()
    }

    was_at_rest = filter.is_at_rest()
  }
}

// The answers would be the same if whole blocks were never taken, so this sees that they are.
test "a healthy trace goes to the cascade in whole blocks, even while it settles" {
  var filter = for_mains(:hz50)
  filter.set_turned_over(each(false, true))
  var trace = each(recording(Scene {}, 2050), List.filled_by(2050, at => i16(at / 249)))
  filter.process(edit trace[..50])
  for at in 50..trace.size by 250 {
    expect filter.tracker.lead.block_room() == 250
    expect filter.tracker.process_at_once(edit trace[at..at + 250])
  }
}
