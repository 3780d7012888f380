// An hour in a racing yard, which has each kind of trace in it. It's only for tests and timings.
import ../heart_filter { Mains, sample_rate_hz }
import ../horse { Horse, Scene }

const second = sample_rate_hz
const minute = 60 * second

// The horse rests, but for ten minutes at a gallop. A loose electrode overloads the monitor for
// four seconds, and later the lead is off for two minutes.
pub fn hour(mains: Mains, seed: Int) -> List<i16> {
  var resting = Horse(Scene { mains, seed })
  var galloping = Horse(Scene { mains, seed, beats_per_minute: 220 })
  var samples = List.filled(60 * minute, i16(0))
  resting.fill(edit samples[..20 * minute])
  galloping.fill(edit samples[20 * minute..30 * minute])
  resting.fill(edit samples[30 * minute..])

  for edit sample in samples[25 * minute..25 * minute + 4 * second] {
    sample = i16((200 * Int(sample)).clamp(-32768, 32767))
  }

  stuck_at = samples[45 * minute]
  samples[45 * minute..47 * minute].fill(stuck_at)
  samples
}
