// Filters an hour in the yard in chunks, and checks it against the same hour a sample at a time.
import ../heart_filter { Mains }
import ../support/yard

fn main() -> u8 {
  var is_right = true
  for mains in Mains.all {
    hour = yard.hour(mains, 1)
    for chunk_size in [250, 30_000, hour.size] {
      differences = count_differences(mains, hour, chunk_size)
      Console.print("{mains} in chunks of {chunk_size}: {differences} differences")
      if differences > 0 { is_right = false }
    }
  }

  if is_right { 0 } else { 1 }
}

fn count_differences(mains: Mains, trace: [i16], chunk_size: Size) -> Int {
  require chunk_size > 0

  var filter = heart_filter.for_mains(mains), stepped = heart_filter.for_mains(mains)
  var differences = 0
  for input in trace.chunks(chunk_size) {
    var samples = copy input, clipped = 0
    reported = filter.process(edit samples)
    for at, sample in input {
      expected = stepped.step(sample)
      differences += Int(samples[at] != expected.sample)
      clipped += Int(expected.is_clipped)
    }

    differences += Int(reported != clipped)
  }

  differences
}
