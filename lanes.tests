import ./support/sections { gain, gentle, leading }

type Trace = List<i16> where it.size <= 60

data Outcome<n> { levels: List<i32>, sections: [Section; n] }

fn in_lanes<n>(
  taps: [Coefficients; n],
  inputs: History,
  sections: [Section; n],
  samples: [i16],
) -> Outcome<n>? {
  var levels = List.filled(samples.size, i32(0))
  after = try run(taps, inputs, sections, samples, edit levels)
  Outcome { levels, sections: after }
}

// The same by `Section.step`, a whole section at a time. It's none if a section saturates.
fn in_turn<n>(
  taps: [Coefficients; n],
  inputs: History,
  sections: [Section; n],
  samples: [i16],
) -> Outcome<n>? {
  var levels = samples.map(sample => i32(sample) * 4096), after = sections
  for k in 0..n {
    var past = if k == 0 { inputs } else { sections[k - 1].outputs }
    for edit level in levels {
      if after[k].step(taps[k], level, past) { return none }
      past = past.after(level)
      level = i32(after[k].outputs.last)
    }
  }

  Outcome { levels, sections: after }
}

test "from any state, the lanes give what the sections do, or nothing" (
  taps: [Coefficients; 4],
  inputs: History,
  sections: [Section; 4],
  trace: Trace,
) {
  samples = trace + List.filled(shortest_run(4), i16(1))
  outcome = in_lanes(taps, inputs, sections, samples)
  expect outcome is none or outcome == in_turn(taps, inputs, sections, samples)
}

fn expect_an_answer<n>(taps: [Coefficients], inputs: History, sections: [Section], trace: [i16]) {
  samples = trace + List.filled(shortest_run(n), i16(1))
  cascade = leading<n, Coefficients>(taps.map(section => gentle(section)))
  start = leading<n, Section>(sections)
  outcome = in_lanes(cascade, inputs, start, samples)
  expect outcome is not none
  expect outcome == in_turn(cascade, inputs, start, samples)
}

// Lanes that always gave up would pass the test above, and meet every claim.
test "from any state, the lanes answer for up to eight sections that can't saturate" (
  taps: [Coefficients; 8],
  inputs: History,
  sections: [Section; 8],
  trace: Trace,
) {
  expect_an_answer<1>(taps, inputs, sections, trace)
  expect_an_answer<2>(taps, inputs, sections, trace)
  expect_an_answer<3>(taps, inputs, sections, trace)
  expect_an_answer<4>(taps, inputs, sections, trace)
  expect_an_answer<5>(taps, inputs, sections, trace)
  expect_an_answer<6>(taps, inputs, sections, trace)
  expect_an_answer<7>(taps, inputs, sections, trace)
  expect_an_answer<8>(taps, inputs, sections, trace)
}

test "saturation is noticed in any section, at any sample" {
  // This section adds up its inputs. It saturates at the fifth, and the sixth brings it back.
  var taps = [gain(unity); 4]
  taps[each(0..4)] = Coefficients { ..gain(4 * unity), a1: 1 - unity }
  loud = each(i16(30000), i16(-30000))
  burst = List.filled(5, loud) + [-loud]

  start = each(0..=15)
  samples = copy (List.filled(start, i16(0)) + burst + List.filled(15, i16(0)))[..20]
  expect in_turn(taps, History {}, [Section {}; 4], samples) is none
  expect in_lanes(taps, History {}, [Section {}; 4], samples) is none

  quieter = samples.map(sample => sample / 2)
  expected = in_turn(taps, History {}, [Section {}; 4], quieter)
  expect expected is not none and in_lanes(taps, History {}, [Section {}; 4], quieter) == expected
}

test "the last section saturating at just one sample is noticed" {
  var samples = [i16(0); 20]
  samples[each(0..20)] = each(i16(2048), i16(-2049))
  expect in_lanes([gain(4 * unity); 4], History {}, [Section {}; 4], samples) is none
}

test "the very ends of the range are kept, and one level more isn't" {
  (rail, beyond) = each((biquad.highest_level, 1), (biquad.lowest_level, -1))
  taps = [Coefficients { ..gain(0), b1: unity, b2: unity }]
  silence = [i16(0); 3]
  sections = [Section {}]

  at_rail = in_lanes(taps, History { last: rail, before_last: 0 }, sections, silence)
  expect at_rail?.levels == [i32(rail), i32(rail), 0]
  expect in_lanes(taps, History { last: rail, before_last: beyond }, sections, silence) is none
}
