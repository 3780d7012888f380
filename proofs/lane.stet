// What one lane holds and does, as plain numbers. These are the words for the claims in lanes.stet.

part of lanes

// A sum's output as a lane keeps it, in 36 bits.
spec fn raw_output(sum: Int) -> Int { sum.floor_div(unity).floor_mod(1 << 36) }

// Its low 32 bits, as a signed number.
spec fn low_level(output: Int) -> Level { (output + (1 << 31)).floor_mod(1 << 32) - (1 << 31) }

// Whether those 32 bits aren't all of it.
spec fn is_beyond(output: Int) -> Bool { 1 << 31 <= output < (1 << 36) - (1 << 31) }

spec fn is_flagged(excesses: u64) -> Bool { (excesses >> 32) & 0xf != 0 }

proof fn flags_combine(a: u64, b: u64) {
  about is_flagged(a | b)
  claim is_flagged(a | b) == (is_flagged(a) or is_flagged(b))
}

spec data Taps { b0: Int, b1: Int, b2: Int, a1: Int, a2: Int }

spec fn taps_of(section: Coefficients) -> Taps {
  Taps { b0: section.b0, b1: section.b1, b2: section.b2, a1: section.a1, a2: section.a2 }
}

// The five products, from raw inputs and outputs.
spec fn Taps.products(self, x0: Int, x1: Int, x2: Int, y1: Int, y2: Int) -> Int {
  opaque

  @b0 * low_level(x0)
    + @b1 * low_level(x1)
    + @b2 * low_level(x2)
    - @a1 * low_level(y1)
    - @a2 * low_level(y2)
}

spec data Lane {
  taps: Taps,
  remainder: Int,
  x1: Int,
  x2: Int,
  y1: Int,
  y2: Int,
  y3: Int,
  is_flagged: Bool,
}

spec fn Lanes.lane<n, width>(self, lane: Int) -> Lane {
  require 0 <= lane < width

  Lane {
    taps: Taps {
      b0: Int(@b0[lane]),
      b1: Int(@b1[lane]),
      b2: Int(@b2[lane]),
      a1: -Int(@minus_a1[lane]),
      a2: -Int(@minus_a2[lane]),
    },
    remainder: @sums[lane].floor_mod(unity),
    x1: Int(@x1[lane]),
    x2: Int(@x2[lane]),
    y1: Int(@y1[lane]),
    y2: Int(@y2[lane]),
    y3: Int(@y3[lane]),
    is_flagged: is_flagged(@excesses[lane]),
  }
}

// What a lane is given next: the sample, or the oldest output of the lane above.
spec fn Lanes.input<n, width>(self, lane: Int, sample: i16) -> Int {
  require 0 <= lane < n

  if lane == n - 1 { raw_output(Int(sample) * 4096 * unity) } else { Int(@y3[lane + 1]) }
}

spec fn Lane.next_sum(self, x0: Int) -> Int { @taps.products(x0, @x1, @x2, @y1, @y2) + @remainder }

spec fn Lane.after(self, x0: Int) -> Lane {
  sum = @next_sum(x0)
  Lane {
    taps: @taps,
    remainder: sum.floor_mod(unity),
    x1: x0,
    x2: @x1,
    y1: raw_output(sum),
    y2: @y1,
    y3: @y2,
    is_flagged: @is_flagged or is_beyond(@y3),
  }
}

spec fn Lane.joined_by(self, section: Section) -> Lane {
  Lane {
    ..self,
    remainder: section.remainder,
    y1: raw_output(section.outputs.last * unity),
    y2: raw_output(section.outputs.before_last * unity),
  }
}

spec fn Lane.has_saturated(self) -> Bool {
  @is_flagged or is_beyond(@y1) or is_beyond(@y2) or is_beyond(@y3)
}

spec fn Lanes.is_step_of<n, width>(self, before: Lanes<n, width>, sample: i16) -> Bool {
  opaque

  every lane in 0..n {
    @lane(lane) == before.lane(lane).after(before.input(lane, sample))
  }
}

spec fn Lanes.is_join_of<n, width>(
  self,
  before: Lanes<n, width>,
  joining: Int,
  section: Section,
) -> Bool {
  opaque

  every lane in 0..n {
    @lane(lane)
      == if lane == joining { before.lane(lane).joined_by(section) } else { before.lane(lane) }
  }
}
