// Laws about several calls. This file is only here for its proofs, and users can't import it.
import ./design { Coefficients }
import ./heart_filter { Cascade }

// Without this, the simulator is proved as a program of its own. It never filters, so the prover
// then lists the filter's invariants as not proved.
import ./horse

// A release only looks for laws from this file.
import ./proved_watched

// A law is only proved for the lengths that are named here. The lanes take each of 1 to 8 sections
// in its own way, and leave all longer cascades to the plain loop, as they do 9.
pub fn laws_hold_for_each_length(trace: [i16], cut: Size, section: Coefficients) {
  require cut <= trace.size

  laws_hold([section; 1], trace, cut)
  laws_hold([section; 2], trace, cut)
  laws_hold([section; 3], trace, cut)
  laws_hold([section; 4], trace, cut)
  laws_hold([section; 5], trace, cut)
  laws_hold([section; 6], trace, cut)
  laws_hold([section; 7], trace, cut)
  laws_hold([section; 8], trace, cut)
  laws_hold([section; 9], trace, cut)
}

// These calls only choose n. Each law is then proved for all of its own arguments.
fn laws_hold<n>(taps: [Coefficients; n], trace: [i16], cut: Size) {
  require n > 0, cut <= trace.size

  filter = Cascade.new(taps)
  _ = cutting_changes_nothing(filter, trace, cut)
  _ = nothing_wraps(filter, trace)
  _ = a_rest_lasts(filter, trace, cut)
  _ = quiet_brings_rest(filter, trace)

  // Nothing here needs this law, but without the call it wouldn't be proved for each length.
  proof only_a_quiet_second_is_cleared(taps, trace)
}

// Wherever a trace is cut, its two chunks give the same samples as the whole, clip as many between
// them, and leave the same filter. Either chunk can be cut again, so this covers any number of
// them.
fn cutting_changes_nothing<n>(filter: Cascade<n>, trace: [i16], cut: Size) -> ProofOnly<Bool> {
  require cut <= trace.size
  claim result

  var fed_whole = copy filter, whole = copy trace
  clipped = fed_whole.process(edit whole)

  var fed_chunks = copy filter, first = copy trace[..cut], second = copy trace[cut..]
  first_clipped = fed_chunks.process(edit first)
  second_clipped = fed_chunks.process(edit second)

  proof heart_filter.carries_on(filter, trace, cut, trace.size)
  proof_only(
    first + second == whole
      and first_clipped + second_clipped == clipped
      and identical(fed_chunks, fed_whole)
  )
}

// Each sample is the nearest count to the last section's exact sum, or else the rail on that sum's
// side. A count is 2^40 of a sum's steps.
fn nothing_wraps<n>(filter: Cascade<n>, trace: [i16]) -> ProofOnly<Bool> {
  claim result

  var fed = copy filter, output = copy trace
  _ = fed.process(edit output)
  proof_only(
    every i in 0..trace.size {
      sum = filter.after(trace[..i]).sum_at(trace[i], n - 1)
      Int(output[i]) == min(max((sum + (1 << 39)).floor_div(1 << 40), -32768), 32767)
    }
  )
}

// If a chunk leaves a filter at rest, more of its last sample gives only zeros, and the rest goes
// on.
fn a_rest_lasts<n>(filter: Cascade<n>, trace: [i16], size: Size) -> ProofOnly<Bool> {
  claim result

  last = trace.last() else return proof_only(true)
  var fed = copy filter, first = copy trace
  _ = fed.process(edit first)
  if not fed.is_at_rest() { return proof_only(true) }

  var held = List.filled(size, last)
  proof heart_filter.stays_at_rest(filter, trace, held)
  clipped = fed.process(edit held)
  proof_only(fed.is_at_rest() and clipped == 0 and every sample in held { sample == 0 })
}

// A chunk that ends with 500 quiet samples leaves any filter at rest.
fn quiet_brings_rest<n>(filter: Cascade<n>, trace: [i16]) -> ProofOnly<Bool> {
  claim result

  var fed = copy filter, output = copy trace
  _ = fed.process(edit output)
  proof if filter.is_quiet_through(trace, trace.size - 500, trace.size) {
    heart_filter.nears_rest(filter, trace, trace.size - 500, trace.size)
  }

  proof_only(fed.is_at_rest() or not filter.is_quiet_through(trace, trace.size - 500, trace.size))
}

// Clearing never throws away a live signal. A trace's last sample can only clear the filter if it
// and the 499 before it are all the same, and each left every section within 1/16 of a count.
pub proof fn only_a_quiet_second_is_cleared<n>(taps: [Coefficients; n], trace: [i16]) {
  require n > 0

  spec filter = Cascade.new(taps)
  spec last = trace.size - 1
  claim if last >= 0 and filter.after(trace[..last]).is_cleared_at(trace[last]) {
    filter.is_quiet_through(trace, trace.size - 500, trace.size)
      and every i in trace.size - 500..last { trace[i] == trace[i + 1] }
  }

  if last >= 0 { heart_filter.counts_quiet_samples(taps, trace, last) }
}
