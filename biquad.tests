import ./support/sections { gain }

fn outputs_of(taps: Coefficients, levels: [Level]) -> List<Int> {
  var section = Section {}, inputs = History {}, outputs = List<Int>()
  for level in levels {
    _ = section.step(taps, level, inputs)
    inputs = inputs.after(level)
    outputs.push(section.outputs.last)
  }

  outputs
}

test "each coefficient acts on its own delay" {
  forward = Coefficients { b0: unity, b1: 2 * unity, b2: -3 * unity, a1: 0, a2: 0 }
  expect outputs_of(forward, [10, 0, 0, 0]) == [10, 20, -30, 0]

  back = Coefficients { ..gain(unity), a1: -unity / 2, a2: unity / 4 }
  expect outputs_of(back, [64, 0, 0, 0, 0]) == [64, 32, 0, -8, -4]
}

test "what rounding drops comes out in later samples" {
  expect outputs_of(gain(unity / 4), [1; 8]) == [0, 0, 0, 1, 0, 0, 0, 1]
  expect outputs_of(gain(unity / 4), [-1; 8]) == [-1, 0, 0, 0, -1, 0, 0, 0]
}

test "an overload saturates, and leaves no debt for the next sample" {
  levels: List<Level> = [highest_level, 1, lowest_level, -1]
  expect outputs_of(gain(4 * unity), levels) == [highest_level, 4, lowest_level, -4]
}

test "the very ends of the range aren't an overload" {
  var section = Section {}
  expect not section.step(gain(unity), each(lowest_level, highest_level), History {})
}

test "the largest possible sums don't wrap" {
  taps = Coefficients {
    b0: 4 * unity,
    b1: 4 * unity,
    b2: 4 * unity,
    a1: 2 * unity - 2,
    a2: unity - 1,
  }

  (input, output) = each((lowest_level, highest_level), (highest_level, lowest_level))
  var section = Section { outputs: History { last: output, before_last: output } }
  expect section.step(taps, input, History { last: input, before_last: input })
  expect section.outputs.last == input
}
