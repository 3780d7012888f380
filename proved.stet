// Laws about several calls. This file is only here for its proofs, and users can't import it.
import ./heart_filter { Cascade }

// Without this, the simulator is proved as a program of its own. It never filters, so the prover
// then lists the filter's invariants as not proved.
import ./horse

// Wherever a trace is cut, its two chunks give the same samples as the whole, and leave the same
// filter. Either chunk can be cut again, so this covers any number of them. It's about the plain
// loop, which `process` is only tested against.
pub fn cutting_changes_nothing(filter: Cascade<4>, trace: [i16], cut: Size) -> ProofOnly<Bool> {
  require cut <= trace.size
  claim result

  var fed_whole = copy filter, whole = copy trace
  _ = fed_whole.process_singly(edit whole)

  var fed_chunks = copy filter, first = copy trace[..cut], second = copy trace[cut..]
  _ = fed_chunks.process_singly(edit first)
  _ = fed_chunks.process_singly(edit second)

  prove every i in 0..second.size { second[i] == whole[cut + i] } by {
    resumes(filter, trace, cut, cut + i)
  }

  proof_only(first + second == whole and identical(fed_chunks, fed_whole))
}

proof fn resumes(filter: Cascade<4>, trace: [i16], cut: Int, end: Int) {
  require 0 <= cut <= end <= trace.size
  claim identical(filter.after(trace[..cut]).after(trace[cut..end]), filter.after(trace[..end]))

  if end > cut { resumes(filter, trace, cut, end - 1) }
}
