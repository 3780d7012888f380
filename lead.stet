// Judges from the input alone which samples are bad, and how long it has been since one was. A lead
// can be loose without giving any.

must only panic explicitly

part proofs/healthy

import ./heart_filter { stride }

// A sample is bad if it's at or beyond a rail, or further than the largest jump from the one
// before.
pub data Settings { low_rail: Int = -32768, high_rail: Int = 32767, largest_jump: Int = 8000 }

// It's bad too if it makes a run of this many equal samples.
pub const stuck_samples = 250

// Of the healthy samples in a row, which are those that aren't bad, the first give the baseline and
// the next let the filter settle.
pub const waiting_samples = 50
pub const settled_samples = waiting_samples + 500

// A watched filter's block can't be long enough to hide a stuck run in its middle. It also has to
// fit in a stride, which is the most that its cascade takes at once.
pub const longest_watched_block = min(stuck_samples, stride)

// Each run is only counted as far as it matters. There's no `last` sample while `equal_run` is 0.
type EqualRun = Int where 0 <= it <= stuck_samples
type HealthyRun = Int where 0 <= it <= settled_samples

pub type Lead {
  pub readonly settings: Settings,
  pub readonly last: i16 = 0,
  pub readonly equal_run: EqualRun = 0,
  pub readonly healthy_run: HealthyRun = 0,
  pub readonly waiting_sum: Int = 0,
}
  claim -32768 * min(@healthy_run, waiting_samples) <= @waiting_sum
  claim @waiting_sum <= 32767 * min(@healthy_run, waiting_samples)

pub fn Lead.new(settings: Settings) -> Lead { Lead { settings } }

// Whether the next sample would be bad.
pub inline fn Lead.is_bad(self, sample: i16) -> Bool {
  not (@settings.low_rail < sample < @settings.high_rail)
    or (@equal_run > 0 and (Int(sample) - Int(@last)).abs() > @settings.largest_jump)
    or (sample == @last and @equal_run + 1 >= stuck_samples)
}

// Only a trace that had settled can drop out, so a flickering lead counts once.
pub inline fn Lead.drops_out_at(self, sample: i16) -> Bool { @is_settled() and @is_bad(sample) }

// The lead once it has given one more sample.
pub inline fn Lead.next(self, sample: i16) -> Lead {
  equal_run = if sample == @last { min(@equal_run + 1, stuck_samples) } else { 1 }
  if @is_bad(sample) { return Lead { settings: @settings, last: sample, equal_run } }

  Lead {
    settings: @settings,
    last: sample,
    equal_run,
    healthy_run: min(@healthy_run + 1, settled_samples),
    waiting_sum: if @is_waiting() { @waiting_sum + sample } else { @waiting_sum },
  }
}

// The lead once it has given all of a block, or none if one of those samples is bad.
pub simd fn Lead.after_healthy(self, block: [i16]) -> Lead? {
  require not @is_waiting(), 0 < block.size <= longest_watched_block
  claim if result is some(end) { @is_healthy_through(block) and end == @after(block) }

  first = block[0]
  var lowest = first, highest = first, widest: u16 = 0
  for at in 1..block.size {
    invariant every i in 0..at { lowest <= block[i] <= highest }
    invariant every i in 1..at { (Int(block[i]) - Int(block[i - 1])).abs() <= widest }

    (sample, before) = (block[at], block[at - 1])
    (lowest, highest) = (min(lowest, sample), max(highest, sample))
    widest = max(widest, u16(i32(max(sample, before)) - i32(min(sample, before))))
  }

  if @is_bad(first) or widest > @settings.largest_jump { return none }
  if lowest <= @settings.low_rail or highest >= @settings.high_rail { return none }

  last = block[block.size - 1]
  carried = block.find_where(sample => sample != @last) else block.size
  trailing = block.size - 1 - (block.find_last_where(sample => sample != last) else -1)
  if max(@equal_run + carried, trailing) >= stuck_samples { return none }

  proof stays_healthy(self, block, carried, trailing, block.size)
  Lead {
    ..self,
    last,
    equal_run: if carried == block.size { @equal_run + carried } else { trailing },
    healthy_run: min(@healthy_run + block.size, settled_samples),
  }
}

// The most samples that the next block can have. It has to end where a wait or a settling would.
pub fn Lead.block_room(self) -> Size {
  if @is_waiting() { return waiting_samples - @healthy_run }
  if @is_settled() {
    longest_watched_block
  } else {
    min(settled_samples - @healthy_run, longest_watched_block)
  }
}

pub fn Lead.is_waiting(self) -> Bool { @healthy_run < waiting_samples }

pub fn Lead.is_settled(self) -> Bool { @healthy_run == settled_samples }

pub fn Lead.is_stuck(self) -> Bool { @equal_run == stuck_samples }

// The mean of the samples that were waited for, to the nearest count, with halves going up.
pub fn Lead.baseline(self) -> i16 {
  i16((@waiting_sum + waiting_samples / 2).floor_div(waiting_samples))
}

// The lead once it has given these samples, one at a time.
pub spec fn Lead.after(self, samples: [i16]) -> Lead {
  last = samples.last() else return self
  @after(samples[..samples.size - 1]).next(last)
}

// Whether none of them would be bad.
pub spec fn Lead.is_healthy_through(self, samples: [i16]) -> Bool {
  every i in 0..samples.size { not @after(samples[..i]).is_bad(samples[i]) }
}
