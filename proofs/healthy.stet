// Why a block's extremes, and the runs at its two ends, show that none of its samples is bad.

part of lead

// The block's first `carried` samples repeat the one before it, and its last `trailing` are equal.
proof fn stays_healthy(start: Lead, block: [i16], carried: Int, trailing: Int, t: Int) {
  spec size = block.size

  require not start.is_waiting(), 0 < size <= longest_watched_block, 0 <= t <= size
  require not start.is_bad(block[0])
  require every i in 0..size {
    start.settings.low_rail < block[i] < start.settings.high_rail
  }

  require every i in 1..size {
    (Int(block[i]) - Int(block[i - 1])).abs() <= start.settings.largest_jump
  }

  require 0 <= carried <= size, start.equal_run + carried < stuck_samples
  require every i in 0..carried { block[i] == start.last }
  require carried == size or block[carried] != start.last
  require 0 < trailing <= size, trailing < stuck_samples
  require trailing == size or block[size - 1 - trailing] != block[size - 1]
  decreases t

  spec now = start.after(block[..t])
  spec run = now.equal_run
  claim every i in 0..t { not start.after(block[..i]).is_bad(block[i]) }
  claim now.settings == start.settings and now.waiting_sum == start.waiting_sum
  claim now.healthy_run == min(start.healthy_run + t, settled_samples)
  claim now.last == if t == 0 { start.last } else { block[t - 1] }
  claim if t <= carried {
    run == start.equal_run + t
  } else {
    0 < run <= t - carried
      and (every i in t - run..t { block[i] == now.last })
      and (run == t or block[t - 1 - run] != now.last)
  }

  if t > 0 { stays_healthy(start, block, carried, trailing, t - 1) }
}
