// Brings the simulated horse's lead back at many places, and holds each restart to README.md's
// figures for how far it can be from an unbroken trace. It's only for tests.
import ../heart_filter { Mains, sample_rate_hz }
import ../horse { Scene }
import ../watched
import ./traces { recording }

// These are README.md's figures, in counts, and have to be changed with it.
pub const gap_once_good = 200
pub const gap_a_second_later = 20

const second = sample_rate_hz

// The hum, the drift and the breathing are back in step after this long.
const whole_cycle = 1000 * second

// The jump back from the rail is lost, and then come the wait and the settling.
const before_good = 1 + 50 + 500
const good_samples = 3 * second
const followed = before_good + good_samples

data Gaps { once_good: Int = 0, a_second_later: Int = 0 }

// Prints the widest gaps, and says whether they're within the figures. A larger `spacing` puts the
// restarts further apart.
pub fn figures_hold(spacing: Size) -> Bool {
  var worst = Gaps {}
  for mains in Mains.all {
    for beats_per_minute in 20..=250 {
      scene = Scene { mains, beats_per_minute, seed: beats_per_minute }
      worst.widen(scene, 120 * second, 31 * spacing)
    }

    // A slow heart's waves are the longest, so it has the widest gaps.
    for beats_per_minute in [20, 36] {
      worst.widen(Scene { mains, beats_per_minute }, whole_cycle, spacing)
    }
  }

  Console.print("up to {worst.once_good} out once good, and {worst.a_second_later} a second later")
  worst.once_good <= gap_once_good and worst.a_second_later <= gap_a_second_later
}

// Takes in the gaps of restarts that are `spacing` apart, in a scene's first `span` samples.
fn Gaps.widen(edit self, scene: Scene, span: Size, spacing: Size) {
  require spacing > 0

  trace = recording(scene, span + followed)
  var never_off = watched.for_mains(scene.mains), unbroken = copy trace
  never_off.process(edit unbroken)

  // It's proved that nothing before a loss matters, so one sample at the rail stands for any.
  var lead_off = watched.for_mains(scene.mains)
  _ = lead_off.step(32767)

  for back in 0..span by spacing {
    var filter = copy lead_off, samples = copy trace[back..back + followed]
    filter.process(edit samples)
    if filter.totals.good != good_samples { panic("the trace didn't come back on time") }

    (good, expected) = (samples[before_good..], unbroken[back + before_good..back + followed])
    @once_good = max(@once_good, widest_gap(good[..second], expected[..second]))
    @a_second_later = max(@a_second_later, widest_gap(good[second..], expected[second..]))
  }
}

simd fn widest_gap(samples: [i16], expected: [i16]) -> Int {
  require samples.size == expected.size

  var widest: u32 = 0
  for at, sample in samples {
    widest = max(widest, (i32(sample) - i32(expected[at])).abs())
  }

  widest
}
