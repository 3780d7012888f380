// Sections for tests to make cascades from.
import ../design { Coefficients, Feedforward }

// A section that only multiplies its input.
pub fn gain(b0: Feedforward) -> Coefficients { Coefficients { b0, b1: 0, b2: 0, a1: 0, a2: 0 } }

// The first n of what a test has drawn, so that one set of parameters serves each length.
pub fn leading<n, T: Plain>(items: [T]) -> [T; n] {
  var first = [items[0]; n]
  for k in 0..n { first[k] = items[k] }
  first
}

// Most drawn sections saturate at once, and then the lanes give up. These can't, from any state,
// since the sizes of their coefficients add up to less than 7/8.
pub fn gentle(taps: Coefficients) -> Coefficients {
  Coefficients {
    b0: taps.b0 / 32,
    b1: taps.b1 / 32,
    b2: taps.b2 / 32,
    a1: taps.a1 / 8,
    a2: taps.a2 / 4,
  }
}
