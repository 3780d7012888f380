// The supplied filter with a watch on its lead. It marks each sample, gives zeros while the trace
// is lost, and starts again from a new baseline when it's back.

pub module

must only panic explicitly

part proofs/watched_chunks, proofs/watched_rules

import ./heart_filter { Cascade, Mains, NeverCleared }
import ./lead { Lead, longest_watched_block }

pub type Settings = lead.Settings

pub type Problem = rails_out_of_order | jump_too_small

Problem is Shown {
  fn text(self) -> Text {
    match self {
      :rails_out_of_order => "the low rail has to be below the high rail"
      :jump_too_small => "the largest jump has to be at least 1"
    }
  }
}

pub type Mark = lost | settling | clipped | good

pub data Output { sample: i16, mark: Mark }

// How many samples have had each mark, and how many times a trace that had settled was lost.
pub data Totals {
  lost: Int = 0,
  settling: Int = 0,
  clipped: Int = 0,
  good: Int = 0,
  dropouts: Int = 0,
}

// A watched filter, for one trace. It's a plain value, with nothing on the heap.
pub type Filter { tracker: Tracker, pub readonly totals: Totals }

// All that decides a filter's samples and marks. The cascade is stale while the lead is waiting.
// Only the output is ever turned over, so the lead and the cascade know nothing of the switch.
type Tracker { lead: Lead, cascade: NeverCleared<4>, is_turned_over: Bool = false }

// The watched filter for a stable with this mains.
pub fn for_mains(mains: Mains, settings: Settings = Settings {}) -> Filter fails Problem {
  claim fails == (settings.low_rail >= settings.high_rail or settings.largest_jump < 1)
  claim if succeeds { not result.is_turned_over() }

  if settings.low_rail >= settings.high_rail { fail Problem.rails_out_of_order }
  if settings.largest_jump < 1 { fail Problem.jump_too_small }

  cascade = NeverCleared(heart_filter.for_mains(mains))
  Filter { tracker: Tracker { lead: Lead.new(settings), cascade }, totals: Totals {} }
}

// Whether the input has been stuck for 250 samples, so that the output is zero until it changes.
pub fn Filter.is_at_rest(self) -> Bool { @tracker.lead.is_stuck() }

// Whether samples come out with the opposite sign.
pub fn Filter.is_turned_over(self) -> Bool { @tracker.is_turned_over }

// Turns the output over, or back, from the next sample on. It's for leads that have been swapped.
pub fn Filter.set_turned_over(edit self, is_turned_over: Bool) {
  claim never allocates
  claim never panics
  claim @is_turned_over() == is_turned_over
  claim @totals == old @totals and @is_at_rest() == (old self).is_at_rest()
  claim if is_turned_over == (old self).is_turned_over() { identical(self, old self) }

  @tracker.is_turned_over = is_turned_over
}

// Filters the next chunk of the trace in place, for a caller who only wants the totals of its
// marks.
pub fn Filter.process(edit self, edit samples: [i16]) {
  claim never allocates
  claim never panics except [total_is_full]
  claim terminates

  // A chunk gives just what its samples would one at a time.
  spec start = (old self).state()
  spec input = old samples
  claim start.has_filtered(input, samples, input.size, @state())

  var marks = [Mark.lost; longest_watched_block], at: Size = 0
  while at < samples.size {
    decreases samples.size - at

    // The filter has seen just the samples before `at`.
    invariant start.has_filtered(input, samples, at, @state())

    end = min(at + longest_watched_block, samples.size)
    proof carries_on(start, input, at, end)
    @process_and_mark(edit samples[at..end], edit marks[..end - at])
    at = end
  }
}

// Filters the next chunk of the trace in place, and puts each sample's mark in `marks`.
pub fn Filter.process_and_mark(edit self, edit samples: [i16], edit marks: [Mark]) {
  require marks.size == samples.size
  claim never allocates
  claim never panics except [total_is_full]
  claim terminates

  spec start = (old self).state()
  spec input = old samples
  claim start.has_filtered(input, samples, input.size, @state())
  claim start.has_marked(input, marks, input.size)

  var at: Size = 0
  while at < samples.size {
    decreases samples.size - at

    // The filter has seen just the samples before `at`.
    invariant start.has_filtered(input, samples, at, @state())

    // Each of those has its mark.
    invariant start.has_marked(input, marks, at)

    end = min(at + @tracker.lead.block_room(), samples.size)
    proof carries_on(start, input, at, end)
    @process_block(edit samples[at..end], edit marks[at..end])
    at = end
  }
}

fn Filter.process_block(edit self, edit samples: [i16], edit marks: [Mark]) {
  require 0 < samples.size <= @tracker.lead.block_room(), marks.size == samples.size
  spec start = (old self).state()
  spec input = old samples
  claim start.has_filtered(input, samples, input.size, @state())
  claim start.has_marked(input, marks, input.size)

  mark = unclipped_mark(@tracker.lead)
  if @tracker.process_at_once(edit samples) {
    proof block_agrees(start, input, input.size)
    marks.fill(mark)
    @totals.add(mark, samples.size)
    return
  }

  for at, edit sample in samples {
    invariant @state() == start.after(input[..at])
    invariant every i in 0..at { samples[i] == start.output_at(input, i).sample }
    invariant start.has_marked(input, marks, at)

    output = @step(sample)
    (sample, marks[at]) = (output.sample, output.mark)
  }
}

// Gives a whole block to the cascade. That can't say which samples it clipped, so if any is clipped
// or lost, this changes nothing and returns false.
fn Tracker.process_at_once(edit self, edit samples: [i16]) -> Bool {
  require 0 < samples.size <= longest_watched_block
  spec start = old self
  spec input = old samples
  claim if result {
    not start.lead.is_waiting()
      and start.lead.is_healthy_through(input)
      and @lead == start.lead.after(input)
      and @is_turned_over == start.is_turned_over
      and @cascade == NeverCleared(start.cascade.inner.after(input))
      and start.cascade.inner.clipped_in(input) == 0
      and every i in 0..input.size { samples[i] == start.signed_output_at(input, i) }
  } else {
    self == start and samples == input
  }

  if @lead.is_waiting() { return false }
  next_lead = @lead.after_healthy(samples) else return false

  var cascade = copy @cascade, buffer = [i16(0); longest_watched_block]
  edit output = buffer[..samples.size]
  output.copy_from(samples)
  if cascade.process(edit output) > 0 { return false }
  if @is_turned_over and not turn_block_over(edit output) { return false }

  samples.copy_from(output)
  (@lead, @cascade) = (next_lead, cascade)
  true
}

// Gives each sample the opposite sign, or returns false if that would clip one.
simd fn turn_block_over(edit samples: [i16]) -> Bool {
  claim if result {
    every i in 0..samples.size { Int(samples[i]) == -Int((old samples)[i]) }
  }

  if samples.has(i16.min_value()) { return false }
  for edit sample in samples { sample = -sample }
  true
}

// Filters and marks the next sample of the trace.
pub inline fn Filter.step(edit self, sample: i16) -> Output {
  claim never allocates
  claim never panics except [total_is_full]
  claim @state() == (old self).state().next(sample)
  claim result == (old @tracker).stepped(sample).1

  if @tracker.lead.drops_out_at(sample) { @totals.dropouts = plus(@totals.dropouts, 1) }
  output = @tracker.step(sample)
  @totals.add(output.mark, 1)
  output
}

inline fn Tracker.step(edit self, sample: i16) -> Output {
  before = @lead
  @lead = before.next(sample)

  // A bad sample starts a wait. The sample that ends one is lost too, and restarts the cascade.
  if before.is_waiting() or @lead.is_waiting() {
    if not @lead.is_waiting() {
      @cascade = NeverCleared(@cascade.inner.resting_on(@lead.baseline()))
    }

    return Output { sample: 0, mark: :lost }
  }

  filtered = @cascade.step(sample)
  output = Output {
    sample: filtered.sample,
    mark: if filtered.is_clipped { :clipped } else { unclipped_mark(before) },
  }

  if @is_turned_over { output.turned_over() } else { output }
}

// The lowest sample has no opposite in 16 bits, so turning it over clips it.
inline fn Output.turned_over(self) -> Output {
  if @sample == i16.min_value() { return Output { sample: i16.max_value(), mark: :clipped } }
  Output { sample: -@sample, mark: @mark }
}

fn unclipped_mark(before: Lead) -> Mark {
  if before.is_settled() { :good } else { :settling }
}

inline fn Totals.add(edit self, mark: Mark, count: Size) {
  match mark {
    :lost => @lost = plus(@lost, count)
    :settling => @settling = plus(@settling, count)
    :clipped => @clipped = plus(@clipped, count)
    :good => @good = plus(@good, count)
  }
}

inline fn plus(total: Int, count: Size) -> Int { total.checked_add(count) else total_is_full() }

fn total_is_full() -> never {
  panic("a total takes over 500 million years of trace to fill")
}

// A filter as the claims see it, with totals that have no limit.
internal spec data State { tracker: Tracker, totals: ExactTotals }
internal spec data ExactTotals { lost: Int, settling: Int, clipped: Int, good: Int, dropouts: Int }

internal spec fn Filter.state(self) -> State {
  Totals { lost, settling, clipped, good, dropouts } = @totals
  State { tracker: @tracker, totals: ExactTotals { lost, settling, clipped, good, dropouts } }
}

// Whether two filters differ at most in their switches and their totals.
internal spec fn Filter.is_in_step_with(self, other: Filter) -> Bool {
  @tracker.lead == other.tracker.lead and @tracker.cascade == other.tracker.cascade
}

// `step` as a function of values, since a claim can't make a call that edits.
fn Tracker.stepped(self, sample: i16) -> (Tracker, Output) {
  var next = self
  output = next.step(sample)
  (next, output)
}

// What the cascade alone gives for the sample at position i, with the switch's sign.
spec fn Tracker.signed_output_at(self, samples: [i16], i: Int) -> Int {
  require 0 <= i < samples.size

  sample = Int(@cascade.inner.output_at(samples, i).sample)
  if @is_turned_over { -sample } else { sample }
}

// Each sample adds one to the total for its own mark, and to no other.
spec fn State.next(self, sample: i16) -> State {
  (tracker, output) = @tracker.stepped(sample)
  totals = ExactTotals {
    lost: @totals.lost + Int(output.mark is :lost),
    settling: @totals.settling + Int(output.mark is :settling),
    clipped: @totals.clipped + Int(output.mark is :clipped),
    good: @totals.good + Int(output.mark is :good),
    dropouts: @totals.dropouts + Int(@tracker.lead.drops_out_at(sample)),
  }

  State { tracker, totals }
}

// The filter once it has been given these samples, one at a time.
internal spec fn State.after(self, samples: [i16]) -> State {
  last = samples.last() else return self
  @after(samples[..samples.size - 1]).next(last)
}

// What it gives for the sample at position i.
internal spec fn State.output_at(self, samples: [i16], i: Int) -> Output {
  require 0 <= i < samples.size

  @after(samples[..i]).tracker.stepped(samples[i]).1
}

// Whether `samples` is the input with its first `done` samples filtered, and they leave it as
// `now`.
spec fn State.has_filtered(self, input: [i16], samples: [i16], done: Int, now: State) -> Bool {
  0 <= done <= input.size == samples.size
    and (every i in 0..done { samples[i] == @output_at(input, i).sample })
    and (every i in done..input.size { samples[i] == input[i] })
    and now == @after(input[..done])
}

spec fn State.has_marked(self, input: [i16], marks: [Mark], done: Int) -> Bool {
  0 <= done <= input.size == marks.size
    and every i in 0..done { marks[i] == @output_at(input, i).mark }
}
