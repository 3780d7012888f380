import ./support/traces { recording }

const second = sample_rate_hz

// The last 30 seconds of 40, by when the filter has got over being switched on.
fn cleaned(scene: Scene) -> List<i16> {
  var samples = recording(scene, 40 * second), filter = heart_filter.for_mains(scene.mains)
  expect filter.process(edit samples) == 0
  copy samples[10 * second..]
}

fn heart_alone(scene: Scene) -> List<i16> {
  copy recording(Scene { ..scene, hum: 0, drift: 0, noise: 0 }, 40 * second)[10 * second..]
}

// The position of the deepest sample in each dip below -1 mV.
fn s_waves(samples: [i16]) -> List<Int> {
  var found = List<Int>()
  for at in 25..samples.size - 25 {
    if samples[at] < -1000 and samples[at - 25..at + 25].find_min_by(x => x) == 25 {
      found.push(at)
    }
  }

  found
}

fn largest_difference(a: [i16], b: [i16]) -> Int {
  var largest = 0
  for at, sample in a { largest = max(largest, (Int(sample) - Int(b[at])).abs()) }
  largest
}

test "the heart beats at the rate that was asked for" {
  beats_per_minute = each(20, 36, 120, 250)
  beats = s_waves(heart_alone(Scene { beats_per_minute })).size
  expect (2 * beats - beats_per_minute).abs() <= 2
}

test "a scene always gives the same trace" (scene: Scene) {
  expect recording(scene, second) == recording(scene, second)
}

test "an offset moves every sample by just that much, as far as a rail" {
  offset = each(1, 20_000, -7000, 32_000, -32_000, 300_000)
  moved =
    recording(Scene {}, 4 * second).map(sample => i16((Int(sample) + offset).clamp(-32768, 32767)))
  expect recording(Scene { offset }, 4 * second) == moved
}

test "a lead that's off reads 32,767, and changes no other sample" (scene: Scene) {
  (after, samples) = each((0, 1), (100, 0), (100, 250), (499, 1000))
  var expected = recording(Scene { ..scene, lead_off: none }, second)
  expected[after..min(after + samples, expected.size)].fill(32767)
  expect recording(Scene { ..scene, lead_off: LeadOff { after, samples } }, second) == expected
}

test "500 microvolts of hum leave at most 12" {
  quiet = Scene { mains: each(Mains.all), hum: 0 }
  expect largest_difference(cleaned(Scene { ..quiet, hum: 500 }), cleaned(quiet)) <= 12
}

test "1,500 microvolts of drift leave at most 40" {
  still = Scene { mains: each(Mains.all), drift: 0 }
  expect largest_difference(cleaned(Scene { ..still, drift: 1500 }), cleaned(still)) <= 40
}

test "every beat comes through, on time and at its size, from rest to a gallop" {
  scene = Scene { beats_per_minute: each(28, 36, 120, 240), mains: each(Mains.all) }
  (heart, output) = (heart_alone(scene), cleaned(scene))
  (beats, found) = (s_waves(heart), s_waves(output))
  expect found.size == beats.size

  for i, at in beats {
    expect (found[i] - at).abs() <= 2
    expect 0.85 < F64(output[found[i]]) / F64(heart[at]) < 1.1
  }
}
