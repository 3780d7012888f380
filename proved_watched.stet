// Laws about several calls of the watched filter. This file is only here for its proofs.
import ./heart_filter { Mains }
import ./rules
import ./watched { Filter, Mark, Settings }

// A new filter gives each sample the value and the mark that the rules do, and counts them.
pub fn the_rules_are_followed(mains: Mains, settings: Settings, trace: [i16]) -> ProofOnly<Bool> {
  claim if succeeds { result }

  var filter = watched.for_mains(mains, settings)
  spec start = filter.state()
  spec supplied = heart_filter.for_mains(mains)
  var samples = copy trace, marks = List.filled(trace.size, Mark.lost)
  filter.process_and_mark(edit samples, edit marks)

  prove every i in 0..trace.size {
    start.output_at(trace, i) == rules.output_at(supplied, settings, trace, i)
  } by {
    watched.follows_rules(start, supplied, settings, trace, i)
  }

  proof watched.follows_rules(start, supplied, settings, trace, trace.size)
  proof watched.marks_add_up(start, trace, marks, trace.size)
  proof_only(
    (every i in 0..trace.size {
      expected = rules.output_at(supplied, settings, trace, i)
      samples[i] == expected.sample and marks[i] == expected.mark
    })
      and filter.totals.lost == marks.count(mark => mark is :lost)
      and filter.totals.settling == marks.count(mark => mark is :settling)
      and filter.totals.clipped == marks.count(mark => mark is :clipped)
      and filter.totals.good == marks.count(mark => mark is :good)
      and filter.totals.dropouts == rules.dropouts_before(settings, trace, trace.size)
      and filter.is_at_rest() == rules.is_stuck_at(trace, trace.size - 1)
  )
}

// Wherever a trace is cut, its two chunks give the samples and the marks that the whole does, and
// leave the same filter, totals included. Either chunk can be cut again.
pub fn cutting_changes_nothing(filter: Filter, trace: [i16], cut: Size) -> ProofOnly<Bool> {
  require cut <= trace.size
  claim result

  var fed_whole = copy filter, whole = copy trace, marks = List.filled(trace.size, Mark.lost)
  fed_whole.process_and_mark(edit whole, edit marks)

  var fed_chunks = copy filter, first = copy trace[..cut], second = copy trace[cut..]
  var first_marks = List.filled(first.size, Mark.good)
  var second_marks = List.filled(second.size, Mark.good)
  fed_chunks.process_and_mark(edit first, edit first_marks)
  fed_chunks.process_and_mark(edit second, edit second_marks)

  proof watched.carries_on(filter.state(), trace, cut, trace.size)
  proof_only(
    first + second == whole
      and first_marks + second_marks == marks
      and identical(fed_chunks, fed_whole)
  )
}

// A caller who keeps no marks gets the same samples and totals, and the same filter.
pub fn marks_neednt_be_kept(filter: Filter, trace: [i16]) -> ProofOnly<Bool> {
  claim result

  var marked = copy filter, with_marks = copy trace, marks = List.filled(trace.size, Mark.lost)
  marked.process_and_mark(edit with_marks, edit marks)

  var unmarked = copy filter, without = copy trace
  unmarked.process(edit without)
  proof_only(without == with_marks and identical(unmarked, marked))
}

// If a filter says that it's at rest, its last sample again gives zero, and the rest goes on.
pub fn a_rest_lasts(filter: Filter, sample: i16) -> Bool {
  claim result

  var fed = copy filter
  _ = fed.step(sample)
  if not fed.is_at_rest() { return true }

  output = fed.step(sample)
  output.sample == 0 and fed.is_at_rest()
}
