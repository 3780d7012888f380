// The rule that brings a filter to rest, by clearing what's negligible once its input is silent.

part of heart_filter

// A silent cascade is cleared once every section has stayed within 1/16 of a count for 500 samples.
// The level has to be above any oscillation that rounding can keep up, or it might never be
// reached. The wait has to be long, because a slow swing is small too while it's crossing zero.
internal const negligible_level = one_count / 16
internal const samples_before_clearing = 500

type QuietSamples = Int where 0 <= it < samples_before_clearing

// Error feedback can keep a tiny oscillation going forever. This is the rule that ends it.
fn Cascade.count_toward_clearing<n>(edit self) {
  if not (@is_silent() and @sections.all(section => is_negligible(section.outputs.last))) {
    @quiet_samples = 0
  } else if @quiet_samples + 1 < samples_before_clearing {
    @quiet_samples += 1
  } else {
    @sections = [Section {}; n]
    @quiet_samples = 0
  }
}

// Whether the input has stopped changing, at zero or at an offset that the first section blocks.
fn Cascade.is_silent<n>(self) -> Bool {
  first = @taps[0]
  @inputs.last == @inputs.before_last and (@inputs.last == 0 or first.b0 + first.b1 + first.b2 == 0)
}

fn is_negligible(level: Level) -> Bool {
  claim result == (level.abs() <= 256)

  -negligible_level <= level <= negligible_level
}
