// Laws about several calls. This file is only here for its proofs, and users can't import it.
import ./heart_filter { Cascade }

// Without this, the simulator is proved as a program of its own. It never filters, so the prover
// then lists the filter's invariants as not proved.
import ./horse

// Wherever a trace is cut, its two chunks give the same samples as the whole, clip as many between
// them, and leave the same filter. Either chunk can be cut again, so this covers any number of
// them. It's about the plain loop, which `process` is only tested against.
pub fn cutting_changes_nothing(filter: Cascade<4>, trace: [i16], cut: Size) -> ProofOnly<Bool> {
  require cut <= trace.size
  claim result

  var fed_whole = copy filter, whole = copy trace
  clipped = fed_whole.process_singly(edit whole)

  var fed_chunks = copy filter, first = copy trace[..cut], second = copy trace[cut..]
  first_clipped = fed_chunks.process_singly(edit first)
  second_clipped = fed_chunks.process_singly(edit second)

  prove every i in 0..second.size { second[i] == whole[cut + i] } by {
    resumes(filter, trace, cut, cut + i)
  }

  proof resumes(filter, trace, cut, trace.size)
  proof_only(
    first + second == whole
      and first_clipped + second_clipped == clipped
      and identical(fed_chunks, fed_whole)
  )
}

proof fn resumes(filter: Cascade<4>, trace: [i16], cut: Int, end: Int) {
  require 0 <= cut <= end <= trace.size

  spec resumed = filter.after(trace[..cut])
  claim identical(resumed.after(trace[cut..end]), filter.after(trace[..end]))
  claim filter.clipped_in(trace[..cut]) + resumed.clipped_in(trace[cut..end])
    == filter.clipped_in(trace[..end])

  if end > cut { resumes(filter, trace, cut, end - 1) }
}
