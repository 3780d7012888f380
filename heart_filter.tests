import math { tau }
import random
import ./biquad { unity }
import ./support/sections { gain, gentle, leading }
import ./reference/plain
import ./support/faint
import ./reference/floating

const ten_seconds = 10 * sample_rate_hz

// A trace is drawn as runs of one value, so that a short input has steps, overloads and silences.
type Run = brief(i16, u8) | long(i8, u8)
type Runs = List<Run> where it.size <= 24

fn trace_of(runs: [Run]) -> List<i16> {
  runs.flat_map(run => match run {
    :brief(sample, length) => List.filled(length, sample)
    :long(sample, length) => List.filled(16 * Int(length), i16(sample))
  })
}

fn filtered<n>(filter: Cascade<n>, samples: [i16]) -> plain.Filtered {
  var cascade = copy filter, output = copy samples
  clipped = cascade.process(edit output)
  plain.Filtered { samples: output, clipped }
}

test "the supplied filters agree with the plain version" (mains: Mains, runs: Runs) {
  filter = for_mains(mains)
  expect filtered(filter, trace_of(runs)) == plain.filter(filter.taps, trace_of(runs))
}

test "any sections agree with the plain version" (taps: [Coefficients; 3], runs: Runs) {
  expect filtered(Cascade.new(taps), trace_of(runs)) == plain.filter(taps, trace_of(runs))
}

test "chunks of any size give the output of the whole" (mains: Mains, runs: Runs, sizes: List<u8>) {
  var samples = trace_of(runs), filter = for_mains(mains), at = 0, clipped = 0
  for size in sizes {
    end = min(at + size, samples.size)
    clipped += filter.process(edit samples[at..end])
    at = end
  }

  clipped += filter.process(edit samples[at..])
  expect plain.Filtered { samples, clipped } == filtered(for_mains(mains), trace_of(runs))
}

// Feeds a trace to one filter in chunks and to another by `step`. They have to agree on everything.
fn expect_same_as_steps<n>(fresh: Cascade<n>, trace: [i16], chunk_size: Size) {
  var filter = copy fresh, stepped = copy fresh
  for input in trace.chunks(chunk_size) {
    var samples = copy input, expected = List<i16>(), clipped = 0
    for sample in input {
      output = stepped.step(sample)
      expected.push(output.sample)
      clipped += Int(output.is_clipped)
    }

    expect filter.process(edit samples) == clipped
    expect samples == expected
    expect filter == stepped
  }
}

test "each chunk leaves the filter that its steps would" (mains: Mains, runs: Runs, size: u16) {
  expect_same_as_steps(for_mains(mains), trace_of(runs), 1 + Int(size) % 1200)
}

test "a rest can start and end anywhere in a chunk" {
  stuck = List.filled(4000, each(i16(0), i16(-300)))
  trace = [i16(900)] + stuck + [i16(1)] + stuck + List.filled(600, i16(5))
  expect_same_as_steps(for_mains(:hz60), trace, each(12, 250, 257, 30_000))
}

test "a wait for clearing can start anywhere in a block" {
  // A second blip either ends the wait or comes after the clearing.
  blip = [i16(1)] + List.filled(each(400, 900), i16(0))
  trace = noise(1, 8 * each(0..32)) + blip + blip + noise(1, each(0, longest_block))
  expect_same_as_steps(for_mains(:hz50), trace, 30_000)
}

test "a clearing isn't missed in the middle of what could be one long block" {
  trace = noise(1, 200 * each(1..=10)) + List.filled(900, i16(0)) + noise(1, longest_block)
  expect_same_as_steps(for_mains(:hz50), trace, trace.size)
}

fn noise(peak: Int, size: Size) -> List<i16> {
  var rng = random.new(1)
  List.filled_by(size, _ => i16(rng.below(2 * peak + 1) - peak))
}

test "a live trace gives what its steps do, in chunks of each size" {
  size = each(1, 11, 12, 13, 14, 15, 16, 17, 31, 250, 255, 256, 257, 267, 268, 700)
  expect_same_as_steps(for_mains(each(Mains.all)), noise(each(100, 32767), 1400), size)
}

fn cascade_of<n>() -> Cascade<n> {
  var taps = [gain(unity); n]
  for k in 0..n {
    taps[k] = if k < 4 { taps_for_50_hz[k] } else { taps_for_60_hz[k % 4] }
  }

  Cascade.new(taps)
}

test "a cascade of any length gives what its steps do" {
  trace = noise(each(100, 32767), 700) + List.filled(5000, i16(3))
  size = each(7, 25, 300)
  match each(1, 2, 3, 5, 6, 7, 8, 9) {
    1 => expect_same_as_steps(cascade_of<1>(), trace, size)
    2 => expect_same_as_steps(cascade_of<2>(), trace, size)
    3 => expect_same_as_steps(cascade_of<3>(), trace, size)
    5 => expect_same_as_steps(cascade_of<5>(), trace, size)
    6 => expect_same_as_steps(cascade_of<6>(), trace, size)
    7 => expect_same_as_steps(cascade_of<7>(), trace, size)
    8 => expect_same_as_steps(cascade_of<8>(), trace, size)
    else => expect_same_as_steps(cascade_of<9>(), trace, size)
  }
}

// The first n sections of a filter, in the state that they're in.
fn shortened<n>(filter: Cascade<9>) -> Cascade<n> {
  Cascade {
    taps: leading<n, Coefficients>(filter.taps),
    inputs: filter.inputs,
    sections: leading<n, Section>(filter.sections),
    quiet_samples: filter.quiet_samples,
  }
}

type FewRuns = List<Run> where it.size <= 3

test "from any state, a cascade of any length gives what its steps do" (
  drawn: Cascade<9>,
  is_gentle: Bool,
  runs: FewRuns,
  size: u8,
) {
  set_time_limit(120s)
  var filter = copy drawn
  if is_gentle {
    for edit taps in filter.taps { taps = gentle(taps) }
  }

  trace = trace_of(runs) + noise(32767, 300)
  chunk_size = 300 - Int(size)
  expect_same_as_steps(shortened<1>(filter), trace, chunk_size)
  expect_same_as_steps(shortened<2>(filter), trace, chunk_size)
  expect_same_as_steps(shortened<3>(filter), trace, chunk_size)
  expect_same_as_steps(shortened<4>(filter), trace, chunk_size)
  expect_same_as_steps(shortened<5>(filter), trace, chunk_size)
  expect_same_as_steps(shortened<6>(filter), trace, chunk_size)
  expect_same_as_steps(shortened<7>(filter), trace, chunk_size)
  expect_same_as_steps(shortened<8>(filter), trace, chunk_size)
  expect_same_as_steps(filter, trace, chunk_size)
}

test "a long chunk gives what its steps do, wherever its input pauses" (runs: Runs, seed: u8) {
  trace = noise(100, longest_block + Int(seed)) + trace_of(runs) + noise(32767, 700)
  expect_same_as_steps(for_mains(:hz60), trace, trace.size)
}

test "a block ends at the first stride that starts without a change" {
  var samples = List.filled_by(1000, at => i16(at))
  expect block_size(samples) == 1000
  samples[512] = samples[511]
  expect block_size(samples) == 512
}

fn expect_lanes_are_used<n>(fresh: Cascade<n>, trace: [i16]) {
  var filter = copy fresh
  for input in trace.chunks(250) {
    var block = copy input, levels = [i32(0); 250]
    expect filter.process_in_lanes(edit block, edit levels) is not none
  }
}

// The claims would still hold if the fast ways were never taken, so these three tests see that they
// are.
test "a live trace goes through the lanes, even if it clips" {
  trace = noise(each(3, 32767), 5000)
  for mains in Mains.all { expect_lanes_are_used(for_mains(mains), trace) }
  expect_lanes_are_used(cascade_of<1>(), trace)
  expect_lanes_are_used(cascade_of<2>(), trace)
  expect_lanes_are_used(cascade_of<3>(), trace)
  expect_lanes_are_used(cascade_of<5>(), trace)
  expect_lanes_are_used(cascade_of<6>(), trace)
  expect_lanes_are_used(cascade_of<7>(), trace)
  expect_lanes_are_used(cascade_of<8>(), trace)
}

test "a faint trace goes through the lanes, if the cascade is never cleared" (
  mains: Mains,
  seed: Int,
) {
  var filter = NeverCleared(for_mains(mains))
  for input in faint.drawn(seed, 3000).chunks(250) {
    var block = copy input
    expect filter.process_in_lanes(edit block) == 0
  }
}

test "a rest is passed over, up to where the input changes" {
  held = each(i16(0), i16(-300))
  var filter = for_mains(:hz50), lead_in = List.filled(ten_seconds, held)
  _ = filter.process(edit lead_in)

  var samples = List.filled(700, held) + [i16(1), held]
  expect filter.rest_through(edit samples) == 700
}

test "a block is rounded and clipped as its levels are singly" (level: i32) {
  near_rail = each(-32768 * 4096 - 2048, 32767 * 4096 + 2048) + each(-1, 0)
  levels = [level, i32(near_rail), each(i32(2047), 2048, -2048, -2049, i32.max_value())]
  var samples = [i16(0); 3]
  expect to_outputs(levels, edit samples) == levels.count(one => to_output(one).is_clipped)
  for at, sample in samples { expect sample == to_output(levels[at]).sample }
}

test "a swing from rail to rail clips on the side that it went to" {
  (from, to) = each((i16(-32768), i16(32767)), (i16(32767), i16(-32768)))
  var filter = for_mains(each(Mains.all)), lead_in = List.filled(3000, from)
  _ = filter.process(edit lead_in)  // The notches ring at this first step, and may clip too.

  held = List.filled(50, to)
  expect filtered(filter, held) == plain.Filtered { samples: held, clipped: 50 }
}

test "full scale passes unclipped, and one count more doesn't" {
  ends: List<i16> = [32767, -32768]
  expect filtered(Cascade.new([gain(unity)]), ends) == plain.Filtered { samples: ends, clipped: 0 }

  louder = Cascade.new([gain(unity + unity / 32768)])
  expect filtered(louder, ends) == plain.Filtered { samples: ends, clipped: 2 }
}

test "a section that saturates is reported, even if the output is in range" {
  (up, down) = (gain(4 * unity), gain(unity / 64))
  output = filtered(Cascade.new([up, up, up, down]), [100, 30000, -30000])
  expect output == plain.Filtered { samples: [100, 8192, -8192], clipped: 2 }
}

// The size of a tone that comes out, as a part of what went in, once its start has died away.
fn gain_at(mains: Mains, hz: F64) -> F64 {
  tone = List.filled_by(2 * ten_seconds, at => 10_000.0 * (tau * hz * F64(at) / 500.0).sin())
  input = tone.map(value => i16(value.round().to_int_clamped(-32768, 32767)))
  output = filtered(for_mains(mains), input).samples
  (energy(output[ten_seconds..]) / energy(input[ten_seconds..])).sqrt()
}

fn energy(samples: [i16]) -> F64 { samples.sum(sample => F64(sample).powi(2)) }

test "the supplied filters have the cutoff and the notches that the README gives" {
  (mains, hum) = each((Mains.hz50, 50.0), (Mains.hz60, 60.0))
  expect (gain_at(mains, 0.5) - 0.7071).abs() < 0.002
  expect (gain_at(mains, 10.0) - 1.0).abs() < 0.002
  for center in [hum, 2.0 * hum, 3.0 * hum] {
    expect gain_at(mains, center) < 0.0002
    for edge in [center - 2.0, center + 2.0] { expect (gain_at(mains, edge) - 0.7071).abs() < 0.01 }
  }
}

test "500 microvolts of hum that's 0.2 Hz off its frequency leave about 50" {
  expect (500.0 * gain_at(:hz50, 50.2) - 50.0).abs() < 1.0
}

// The furthest that any output is from the floating-point version's, once that's clipped too.
fn worst_error(mains: Mains, samples: [i16]) -> F64 {
  var filter = for_mains(mains), reference = floating.Cascade.new(filter.taps), worst = 0.0
  for sample in samples {
    exact = reference.step(F64(sample)).clamp(-32768.0, 32767.0)
    worst = max(worst, (F64(filter.step(sample).sample) - exact).abs())
  }

  worst
}

test "output is within tolerance, even straight after an overload" (mains: Mains, runs: Runs) {
  expect worst_error(mains, trace_of(runs)) <= floating.tolerance
}

test "noise of any size is within tolerance" {
  expect worst_error(each(Mains.all), noise(each(1, 100, 32767), 20_000)) <= floating.tolerance
}

test "the input that drives a section hardest doesn't saturate it" {
  mains = each(Mains.all)
  response = floating.impulse_response(for_mains(mains).taps[..each(1..=4)])[..3000]
  hardest = response.reversed().map(h => if h < 0.0 { i16(-32768) } else { i16(32767) })
  expect worst_error(mains, hardest + List.filled(1000, i16(0))) <= floating.tolerance
}

test "any trace is at rest ten seconds after it stops" (mains: Mains, runs: Runs, offset: i16) {
  held = each(i16(0), offset)
  var filter = for_mains(mains), samples = trace_of(runs) + List.filled(ten_seconds, held)
  _ = filter.process(edit samples)
  expect filter.is_at_rest()

  var later = List.filled(1200, held)
  _ = filter.process(edit later)
  expect later.all(sample => sample == 0) and filter.is_at_rest()
}

test "a filter that has come to rest is as good as new" (mains: Mains, before: Runs, after: Runs) {
  var filter = for_mains(mains), samples = trace_of(before) + List.filled(ten_seconds, i16(0))
  _ = filter.process(edit samples)
  expect filtered(filter, trace_of(after)) == filtered(for_mains(mains), trace_of(after))
}

test "without the clearing rule, a notch would ring on" {
  taps = taps_for_50_hz[each(2, 3)]  // The notch at 50 Hz happens to die out by itself.
  var section = Section {}, inputs = History {}
  for i in 0..6 * ten_seconds {
    level: Level = if i == 0 { 1000 * one_count } else { 0 }
    _ = section.step(taps, level, inputs)
    inputs = inputs.after(level)
  }

  expect section.outputs != History {} and is_negligible(section.outputs.last)
}

test "clearing stays within tolerance, whenever the signal comes back" {
  blip = each(i16(1), i16(-7), i16(32767))
  var samples = List<i16>()
  for gap in 450..4500 by 163 { samples += [blip] + List.filled(gap, i16(0)) }
  expect worst_error(each(Mains.all), samples) <= floating.tolerance
}

test "a slow rise isn't mistaken for silence" {
  // This low-pass section takes over 500 samples to get past the negligible level.
  slow = Coefficients { ..gain(unity / 16384), a1: unity / 16384 - unity }
  expect filtered(Cascade.new([slow]), List.filled(20_000, i16(1))).samples.last() == 1
}
