// Traces that several tests and timings use.
import ../horse { Horse, Scene }

// The first samples that the simulated horse gives in this scene.
pub fn recording(scene: Scene, size: Size) -> List<i16> {
  var racehorse = Horse(scene), samples = List.filled(size, i16(0))
  racehorse.fill(edit samples)
  samples
}

// A trace with no bad samples, which goes up and down by 10.
pub fn wobble(on: i16, size: Size) -> List<i16> {
  List.filled_by(size, at => on + i16(10 * (at % 2)))
}

pub fn held(sample: i16, size: Size) -> List<i16> { List.filled(size, sample) }

pub fn off_for_two_seconds() -> List<i16> { wobble(0, 1000) + held(32767, 1000) + wobble(0, 1000) }
