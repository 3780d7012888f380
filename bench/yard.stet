// Times a day of ten horses' traces, one horse after another. The checksum of what comes out is for
// comparing builds.
import ../heart_filter { Mains }
import ../support/yard

type Recording { mains: Mains, chunk_size: Size, hour: List<i16> } where chunk_size > 0

fn main() {
  recordings = List.filled_by(10, horse => {
    mains = if horse < 5 { Mains.hz50 } else { Mains.hz60 }
    chunk_size = if horse % 2 == 0 { 250 } else { 30_000 }
    Recording { mains, chunk_size, hour: yard.hour(mains, horse) }
  })

  start = Clock.monotonic()
  for recording in recordings {
    day_start = Clock.monotonic()
    (clipped, checksum) = filter_day(recording)
    Console.print("{clipped} clipped, checksum {checksum}")
    Log.line(
      "{recording.mains} in chunks of {recording.chunk_size}: {Clock.monotonic() - day_start}"
    )
  }

  Log.line("the yard: {Clock.monotonic() - start}")
}

fn filter_day(recording: Recording) -> (Int, u64) {
  var filter = heart_filter.for_mains(recording.mains)
  var buffer = List.filled(recording.chunk_size, i16(0)), clipped = 0, checksum: u64 = 0
  for _ in 0..24 {
    for input in recording.hour.chunks(recording.chunk_size) {
      edit chunk = buffer[..input.size]
      chunk.copy_from(input)
      clipped += filter.process(edit chunk)
      checksum = checksum *% 31 +% u64(wrapped_sum(chunk))
    }
  }

  (clipped, checksum)
}

fn wrapped_sum(samples: [i16]) -> u16 {
  var sum: u16 = 0
  for sample in samples { sum = sum +% u16.wrap(sample) }
  sum
}
