// Laws about several calls of the watched filter. This file is only here for its proofs.
import ./heart_filter { Mains }
import ./rules
import ./watched { Filter, Mark, Settings }

// A new filter gives each sample the value and the mark that the rules do, and counts them.
pub fn the_rules_are_followed(mains: Mains, settings: Settings, trace: [i16]) -> ProofOnly<Bool> {
  claim if succeeds { result }

  var filter = watched.for_mains(mains, settings)
  spec start = filter.state()
  spec supplied = heart_filter.for_mains(mains)
  var samples = copy trace, marks = List.filled(trace.size, Mark.lost)
  filter.process_and_mark(edit samples, edit marks)

  prove every i in 0..trace.size {
    start.output_at(trace, i) == rules.output_at(supplied, settings, trace, i)
  } by {
    watched.follows_rules(start, supplied, settings, trace, i)
  }

  proof watched.follows_rules(start, supplied, settings, trace, trace.size)
  proof watched.marks_add_up(start, trace, marks, trace.size)
  proof_only(
    (every i in 0..trace.size {
      expected = rules.output_at(supplied, settings, trace, i)
      samples[i] == expected.sample and marks[i] == expected.mark
    })
      and filter.totals.lost == marks.count(mark => mark is :lost)
      and filter.totals.settling == marks.count(mark => mark is :settling)
      and filter.totals.clipped == marks.count(mark => mark is :clipped)
      and filter.totals.good == marks.count(mark => mark is :good)
      and filter.totals.dropouts == rules.dropouts_before(settings, trace, trace.size)
      and filter.is_at_rest() == rules.is_stuck_at(trace, trace.size - 1)
  )
}

// Wherever a trace is cut, its two chunks give the samples and the marks that the whole does, and
// leave the same filter, totals included. Either chunk can be cut again.
pub fn cutting_changes_nothing(filter: Filter, trace: [i16], cut: Size) -> ProofOnly<Bool> {
  require cut <= trace.size
  claim result

  var fed_whole = copy filter, whole = copy trace, marks = List.filled(trace.size, Mark.lost)
  fed_whole.process_and_mark(edit whole, edit marks)

  var fed_chunks = copy filter, first = copy trace[..cut], second = copy trace[cut..]
  var first_marks = List.filled(first.size, Mark.good)
  var second_marks = List.filled(second.size, Mark.good)
  fed_chunks.process_and_mark(edit first, edit first_marks)
  fed_chunks.process_and_mark(edit second, edit second_marks)

  proof watched.carries_on(filter.state(), trace, cut, trace.size)
  proof_only(
    first + second == whole
      and first_marks + second_marks == marks
      and identical(fed_chunks, fed_whole)
  )
}

// A caller who keeps no marks gets the same samples and totals, and the same filter.
pub fn marks_neednt_be_kept(filter: Filter, trace: [i16]) -> ProofOnly<Bool> {
  claim result

  var marked = copy filter, with_marks = copy trace, marks = List.filled(trace.size, Mark.lost)
  marked.process_and_mark(edit with_marks, edit marks)

  var unmarked = copy filter, without = copy trace
  unmarked.process(edit without)
  proof_only(without == with_marks and identical(unmarked, marked))
}

// If a filter says that it's at rest, its last sample again gives zero, and the rest goes on.
pub fn a_rest_lasts(filter: Filter, sample: i16) -> Bool {
  claim result

  var fed = copy filter
  _ = fed.step(sample)
  if not fed.is_at_rest() { return true }

  output = fed.step(sample)
  output.sample == 0 and fed.is_at_rest()
}

// However the switch is set before each sample, that sample is what a filter that's never turned
// over gives, or else that turned over. The switch stays as it's set.
pub fn the_switch_only_turns_samples(filter: Filter, trace: [(i16, Bool)]) -> ProofOnly<Bool> {
  require not filter.is_turned_over()
  claim result

  var switched = copy filter, never_turned = copy filter
  spec var holds = true
  for (sample, is_turned_over) in trace {
    // The switch never reaches the lead or the cascade.
    invariant holds and switched.is_in_step_with(never_turned) and not never_turned.is_turned_over()

    switched.set_turned_over(is_turned_over)
    (output, upright) = (switched.step(sample), never_turned.step(sample))
    spec holds = holds
      and output == (if is_turned_over { rules.turned_over(upright) } else { upright })
      and switched.is_turned_over() == is_turned_over
  }

  proof_only(holds)
}

// Nor does using it ever lose a sample, add a dropout or change when the filter is at rest. A
// sample that's turned over never wraps, and keeps its exact size unless it's marked clipped.
pub fn the_switch_does_no_harm(filter: Filter, trace: [(i16, Bool)]) -> Bool {
  require not filter.is_turned_over()
  claim result

  var switched = copy filter, never_turned = copy filter
  for (sample, is_turned_over) in trace {
    invariant switched.is_in_step_with(never_turned) and not never_turned.is_turned_over()

    switched.set_turned_over(is_turned_over)
    (output, upright) = (switched.step(sample), never_turned.step(sample))
    (value, upright_value) = (Int(output.sample), Int(upright.sample))
    if (output.mark is :lost) != (upright.mark is :lost) { return false }
    if switched.is_at_rest() != never_turned.is_at_rest() { return false }
    if is_turned_over and value.sign() != -upright_value.sign() { return false }
    if output.mark is not :clipped and value.abs() != upright_value.abs() { return false }
  }

  switched.totals.lost == never_turned.totals.lost
    and switched.totals.dropouts == never_turned.totals.dropouts
}

// The rules restart with `resting_on`. That gives just what a supplied filter does once any trace
// has really brought it to rest on the same value.
pub proof fn a_restart_is_a_rest(mains: Mains, lead_in: [i16], trace: [i16], i: Int) {
  require lead_in.size > 0, 0 <= i < trace.size

  spec supplied = heart_filter.for_mains(mains)
  spec rested = supplied.after(lead_in)
  spec restarted = supplied.resting_on(lead_in[lead_in.size - 1])
  claim if rested.is_at_rest() { restarted.output_at(trace, i) == rested.output_at(trace, i) }

  heart_filter.keeps_taps(supplied, lead_in)
  if rested.is_at_rest() {
    heart_filter.ignores_shift(restarted, rested, trace, trace, 0, i)
  }
}

// Two traces come back at `a_first` and `b_first`, and are then healthy and the same but for an
// offset. Whatever came before, the rules give them the same values and marks.
pub proof fn the_past_and_the_offset_are_forgotten(
  mains: Mains,
  settings: Settings,
  a: [i16],
  b: [i16],
  a_first: Int,
  b_first: Int,
  offset: Int,
  i: Int,
) {
  require 0 <= i, 0 <= a_first < a.size - i, 0 <= b_first < b.size - i
  require rules.healthy_before(settings, a, a_first + i + 1) == i + 1
  require rules.healthy_before(settings, b, b_first + i + 1) == i + 1
  require every j in 0..i + 1 { Int(b[b_first + j]) == Int(a[a_first + j]) + offset }

  spec supplied = heart_filter.for_mains(mains)
  claim rules.output_at(supplied, settings, a, a_first + i)
    == rules.output_at(supplied, settings, b, b_first + i)

  if i >= 50 {
    sum_shifts(a[a_first..], b[b_first..], offset, 50)

    // Halves go the same way on both sides of zero, so the baseline moves with the offset.
    prove Int(rules.baseline(b, b_first)) == Int(rules.baseline(a, a_first)) + offset
    heart_filter.ignores_shift(
      supplied.resting_on(rules.baseline(a, a_first)),
      supplied.resting_on(rules.baseline(b, b_first)),
      a[a_first + 50..],
      b[b_first + 50..],
      offset,
      i - 50,
    )
  }
}

proof fn sum_shifts(a: [i16], b: [i16], offset: Int, size: Int) {
  require 0 <= size <= min(a.size, b.size), every j in 0..size { Int(b[j]) == Int(a[j]) + offset }
  decreases size
  claim b[..size].sum() == a[..size].sum() + size * offset

  if size > 0 { sum_shifts(a, b, offset, size - 1) }
}
