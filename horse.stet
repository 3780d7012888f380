// A simulated racehorse, as a heart monitor in a stable sees it. One count is one microvolt.

pub module

import math { pi, tau }
import random
import ./heart_filter { Mains, sample_rate_hz }

// A horse rests at 28 to 40, and gallops at up to 240.
pub type BeatsPerMinute = Int where 20 <= it <= 250

// The lead comes off once `after` samples have been read, and stays off for `samples` more.
pub data LeadOff { after: Size, samples: Size }

// The sizes of the hum, drift, noise and steady electrode offset are in microvolts.
pub data Scene {
  beats_per_minute: BeatsPerMinute = 36,
  mains: Mains = :hz50,
  hum: u16 = 500,
  drift: u16 = 1500,
  noise: u16 = 5,
  seed: Int = 0,
  offset: Int = 0,
  lead_off: LeadOff? = none,
}

// One sample, and the heart's own voltage, which is part of it unless the lead is off.
pub data Reading { sample: i16, heart: F64 }

// One bump in a beat. Its times are in seconds, at 40 beats a minute or fewer.
data Wave { start: F64, length: F64, microvolts: F64 }

// The base-apex lead that vets use shows a two-humped P wave, a small R, a deep S, and a T wave
// that dips before it rises.
const waves = [
  Wave { start: 0.00, length: 0.09, microvolts: 160.0 },
  Wave { start: 0.06, length: 0.10, microvolts: 240.0 },
  Wave { start: 0.34, length: 0.05, microvolts: 300.0 },
  Wave { start: 0.37, length: 0.10, microvolts: -1900.0 },
  Wave { start: 0.64, length: 0.12, microvolts: -150.0 },
  Wave { start: 0.71, length: 0.18, microvolts: 550.0 },
]

pub type Horse { scene: Scene, rng: random.Rng, samples_read: Int, beat_phase: F64 }

// The same scene always gives the same trace.
pub fn Horse.new(scene: Scene = Scene {}) -> Horse {
  Horse { scene, rng: random.new(scene.seed), samples_read: 0, beat_phase: 0.8 }
}

// Fills a chunk with the next samples.
pub fn Horse.fill(edit self, edit samples: [i16]) {
  for edit sample in samples { sample = @read().sample }
}

pub fn Horse.read(edit self) -> Reading {
  seconds = F64(@samples_read) / F64(sample_rate_hz)
  is_lead_off =
    @scene.lead_off is some(off) and off.after <= @samples_read < off.after + off.samples
  @samples_read += 1
  heart = @beat(seconds)
  microvolts = heart
    + F64(@scene.hum) * hum_at(seconds, @scene.mains)
    + F64(@scene.drift) * drift_at(seconds)
    + F64(@scene.noise) * @rng.normal()

  // This comes after the heart and the noise have moved on, so that later samples don't change.
  if is_lead_off { return Reading { sample: 32767, heart } }

  // The monitor's converter clips at its rails.
  counts = microvolts.round() + F64(@scene.offset)
  Reading { sample: i16(counts.to_int_clamped(-32768, 32767)), heart }
}

// Returns the heart's voltage, and moves it on by a sample.
fn Horse.beat(edit self, seconds: F64) -> F64 {
  period = 60.0 / F64(@scene.beats_per_minute)

  // A faster beat has shorter waves, but they shrink less than the pause between beats does.
  squeeze = min(min(1.0, (period / 1.5).sqrt()), period)
  since_start = @beat_phase * period / squeeze
  microvolts = waves.sum(wave => wave.at(since_start))

  // The heart speeds up and slows down a little with each breath.
  @beat_phase += (1.0 + 0.04 * tone(0.2, seconds)) / (period * F64(sample_rate_hz))
  if @beat_phase >= 1.0 { @beat_phase -= 1.0 }
  microvolts
}

fn Wave.at(self, seconds: F64) -> F64 {
  part = (seconds - @start) / @length
  if 0.0 < part < 1.0 { @microvolts * (pi * part).sin().powi(2) } else { 0.0 }
}

// Real mains is never quite on its frequency, and has harmonics.
fn hum_at(seconds: F64, mains: Mains) -> F64 {
  hz = F64(mains.hz) + 0.02
  tone(hz, seconds) + 0.15 * tone(2.0 * hz, seconds) + 0.25 * tone(3.0 * hz, seconds)
}

// The electrodes' own offset, the horse shifting its weight, and its swaying.
fn drift_at(seconds: F64) -> F64 { 0.5 + tone(0.043, seconds) + 0.25 * tone(0.13, seconds) }

fn tone(hz: F64, seconds: F64) -> F64 {
  turns = hz * seconds
  (tau * (turns - turns.floor())).sin()
}
