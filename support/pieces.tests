// What the watched filter's tests draw: its settings, and a trace in pieces, whose lengths are
// often near those that the rules turn on.
import random
import ../watched { Settings }
import ./traces { held }

pub type Length = brief(u8) | near_wait(Nudge) | near_stuck(Nudge) | near_settled(Nudge) | long(u8)
type Nudge = Int where -2 <= it <= 2
pub type Piece = live(i16, u8, Length) | stuck(i16, Length) | stuck_on_last(Length) | spike(i16)
pub type Pieces = List<Piece> where it.size <= 10

pub table Watch | settings: Settings {
  usual         | Settings {}
  narrow        | Settings { low_rail: -2048, high_rail: 2047, largest_jump: 400 }
  lenient       | Settings { largest_jump: 65535 }
}

pub fn Length.size(self) -> Size {
  match self {
    :brief(size) => Int(size)
    :near_wait(nudge) => 50 + nudge
    :near_stuck(nudge) => 249 + nudge
    :near_settled(nudge) => 550 + nudge
    :long(more) => 600 + Int(more)
  }
}

pub fn trace_of(pieces: [Piece]) -> List<i16> {
  var trace = List<i16>(), rng = random.new(1)
  for piece in pieces {
    trace += match piece {
      :live(center, spread, length) => List.filled_by(length.size(), _ => {
        i16((Int(center) + rng.below(Int(spread) + 2)).clamp(-32766, 32765) - rng.below(2))
      })
      :stuck(sample, length) => held(sample, length.size())
      :stuck_on_last(length) => held(trace.last() else 0, length.size())
      :spike(sample) => held(sample, 1)
    }
  }

  trace
}
