// Laws about several calls. This file is only here for its proofs, and users can't import it.
import ./heart_filter { Cascade }

// Without this, the simulator is proved as a program of its own. It never filters, so the prover
// then lists the filter's invariants as not proved.
import ./horse

// Wherever a trace is cut, its two chunks give the same samples as the whole, clip as many between
// them, and leave the same filter. Either chunk can be cut again, so this covers any number of
// them.
pub fn cutting_changes_nothing(filter: Cascade<4>, trace: [i16], cut: Size) -> ProofOnly<Bool> {
  require cut <= trace.size
  claim result

  var fed_whole = copy filter, whole = copy trace
  clipped = fed_whole.process(edit whole)

  var fed_chunks = copy filter, first = copy trace[..cut], second = copy trace[cut..]
  first_clipped = fed_chunks.process(edit first)
  second_clipped = fed_chunks.process(edit second)

  prove every i in 0..second.size { second[i] == whole[cut + i] } by {
    heart_filter.resumes(filter, trace, cut, cut + i)
  }

  proof heart_filter.resumes(filter, trace, cut, trace.size)
  proof_only(
    first + second == whole
      and first_clipped + second_clipped == clipped
      and identical(fed_chunks, fed_whole)
  )
}
