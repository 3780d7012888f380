// The cascade written the slow and obvious way, from README.md. It calls none of the real code.
import ../design { Coefficients }

pub data Filtered { samples: List<i16>, clipped: Int }

pub data Output { sample: i16, is_clipped: Bool }

const scale: i128 = 268_435_456  // 2^28

// Both lists have two zeros in front, for the time before the trace began.
data Stage { inputs: List<i128> = [0, 0], outputs: List<i128> = [0, 0], error: i128 = 0 }

fn back(levels: [i128], steps: Int) -> i128 { levels[levels.size - steps] }

fn divide_down(a: i128, b: i128) -> i128 {
  if a % b < 0 { a / b - 1 } else { a / b }
}

fn is_quiet(first: Coefficients, stages: [Stage]) -> Bool {
  input = back(stages[0].inputs, 1)
  input == back(stages[0].inputs, 2)
    and input * (first.b0 + first.b1 + first.b2) == 0
    and stages.all(stage => -256 <= back(stage.outputs, 1) <= 256)
}

pub fn filter(cascade: [Coefficients], samples: [i16]) -> Filtered {
  all = outputs(cascade, 0, samples)
  Filtered {
    samples: all.map(output => output.sample),
    clipped: all.count(output => output.is_clipped),
  }
}

// What a cascade gives if it starts at rest on this offset.
pub fn outputs(cascade: [Coefficients], offset: i16, samples: [i16]) -> List<Output> {
  var stages = List.filled(cascade.size, Stage {}), filtered = List<Output>(), quiet = 0
  stages[0].inputs = List.filled(2, i128(offset) * 4096)
  for sample in samples {
    var level = i128(sample) * 4096, is_clipped = false
    for k, taps in cascade {
      edit stage = stages[k]
      sum = taps.b0 * level
        + taps.b1 * back(stage.inputs, 1)
        + taps.b2 * back(stage.inputs, 2)
        - taps.a1 * back(stage.outputs, 1)
        - taps.a2 * back(stage.outputs, 2)
        + stage.error
      rounded = divide_down(sum, scale)
      stage.error = sum - rounded * scale
      stage.inputs.push(level)
      level = min(max(rounded, -2_147_483_648), 2_147_483_647)
      stage.outputs.push(level)
      if level != rounded { is_clipped = true }
    }

    quiet = if is_quiet(cascade[0], stages) { quiet + 1 } else { 0 }
    if quiet == 500 {
      quiet = 0
      for k, edit stage in stages {
        stage = Stage { inputs: if k == 0 { copy stage.inputs } else { [0, 0] } }
      }
    }

    counts = divide_down(level + 2048, 4096)
    filtered.push(Output {
      sample: i16(min(max(counts, -32768), 32767)),
      is_clipped: is_clipped or counts < -32768 or counts > 32767,
    })
  }

  filtered
}
