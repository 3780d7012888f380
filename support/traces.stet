// Traces that several tests and timings use.
import ../horse { Horse, Scene }

// The first samples that the simulated horse gives in this scene.
pub fn recording(scene: Scene, size: Size) -> List<i16> {
  var racehorse = Horse(scene), samples = List.filled(size, i16(0))
  racehorse.fill(edit samples)
  samples
}
