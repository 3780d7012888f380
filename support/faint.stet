// Faint traces that have no bad samples, for tests and timings.
import random

// Two microvolts of 50 Hz hum.
pub fn hum(size: Size) -> List<i16> {
  cycle: [i16; 10] = [1, 2, 2, 1, 0, -1, -2, -2, -1, 0]
  List.filled_by(size, at => cycle[at % 10])
}

pub fn staircase(size: Size) -> List<i16> { List.filled_by(size, at => i16(at / 100)) }

// This one goes up or down by a few counts at a time, and holds each value for up to 249 samples.
// Its pattern repeats, so that block after block can end at the same point in it.
pub fn drawn(seed: Int, size: Size) -> List<i16> {
  var rng = random.new(seed)
  period = one_of([10, 125, 250, 256, 500, 1000, 30_000], edit rng)
  longest_run = one_of([4, 100, 180, 249], edit rng)
  peak = one_of([1, 1, 1, 4], edit rng)
  offset = one_of([1, -20_000], edit rng)

  // A pattern is above its offset after the first run, so that run can't join on to the last.
  var pattern = List<i16>(), height = 0
  while pattern.size < period {
    pattern.grow_by(1 + rng.below(min(longest_run, period - 1)), i16(offset + height))
    height = 1 + (height + rng.below(peak)) % (peak + 1)
  }

  start = rng.below(period)
  List.filled_by(size, at => pattern[(start + at) % period])
}

fn one_of(choices: [Int], edit rng: random.Rng) -> Int { choices[rng.below(choices.size)] }
