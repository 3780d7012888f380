// The supplied filter with a watch on its lead. It marks each sample, gives zeros while the trace
// is lost, and starts again from a new baseline when it's back.

pub module

must only panic explicitly

import ./heart_filter { Cascade, Mains }
import ./lead { Lead, longest_block }

pub type Settings = lead.Settings

pub type Problem = rails_out_of_order | jump_too_small

Problem is Shown {
  fn text(self) -> Text {
    match self {
      :rails_out_of_order => "the low rail has to be below the high rail"
      :jump_too_small => "the largest jump has to be at least 1"
    }
  }
}

pub type Mark = lost | settling | clipped | good

pub data Output { sample: i16, mark: Mark }

// How many samples have had each mark, and how many times a trace that had settled was lost.
pub data Totals {
  lost: Int = 0,
  settling: Int = 0,
  clipped: Int = 0,
  good: Int = 0,
  dropouts: Int = 0,
}

// A watched filter, for one trace. It's a plain value, with nothing on the heap.
pub type Filter { tracker: Tracker, pub readonly totals: Totals }

// All that decides a filter's samples and marks. The cascade is stale while the lead is waiting.
type Tracker { lead: Lead, cascade: Cascade<4> }

// The watched filter for a stable with this mains.
pub fn for_mains(mains: Mains, settings: Settings = Settings {}) -> Filter fails Problem {
  if settings.low_rail >= settings.high_rail { fail Problem.rails_out_of_order }
  if settings.largest_jump < 1 { fail Problem.jump_too_small }

  tracker = Tracker { lead: Lead.new(settings), cascade: heart_filter.for_mains(mains) }
  Filter { tracker, totals: Totals {} }
}

// Whether the input has been stuck for 250 samples, so that the output is zero until it changes.
pub fn Filter.is_at_rest(self) -> Bool { @tracker.lead.is_stuck() }

// Filters the next chunk of the trace in place, for a caller who only wants the totals of its
// marks.
pub fn Filter.process(edit self, edit samples: [i16]) {
  claim never allocates
  claim never panics except [total_is_full]
  claim terminates

  var marks = [Mark.lost; longest_block]
  for at in 0..samples.size by longest_block {
    size = min(samples.size - at, longest_block)
    @process_and_mark(edit samples[at..at + size], edit marks[..size])
  }
}

// Filters the next chunk of the trace in place, and puts each sample's mark in `marks`.
pub fn Filter.process_and_mark(edit self, edit samples: [i16], edit marks: [Mark]) {
  require marks.size == samples.size
  claim never allocates
  claim never panics except [total_is_full]
  claim terminates

  var at: Size = 0
  while at < samples.size {
    decreases samples.size - at

    end = min(at + @tracker.lead.block_room(), samples.size)
    @process_block(edit samples[at..end], edit marks[at..end])
    at = end
  }
}

fn Filter.process_block(edit self, edit samples: [i16], edit marks: [Mark]) {
  require 0 < samples.size <= @tracker.lead.block_room(), marks.size == samples.size

  mark = unclipped_mark(@tracker.lead)
  if @tracker.process_healthy(edit samples) {
    marks.fill(mark)
    @totals.add(mark, samples.size)
    return
  }

  for at, edit sample in samples {
    output = @step(sample)
    (sample, marks[at]) = (output.sample, output.mark)
  }
}

// Gives a whole block to the cascade. That can't say which samples it clipped, so if any is clipped
// or lost, this changes nothing and returns false.
fn Tracker.process_healthy(edit self, edit samples: [i16]) -> Bool {
  require 0 < samples.size <= longest_block

  if @lead.is_waiting() { return false }
  next_lead = @lead.after_healthy(samples) else return false

  var cascade = copy @cascade, buffer = [i16(0); longest_block]
  edit output = buffer[..samples.size]
  output.copy_from(samples)
  if cascade.process(edit output) > 0 { return false }

  samples.copy_from(output)
  self = Tracker { lead: next_lead, cascade }
  true
}

// Filters and marks the next sample of the trace.
pub inline fn Filter.step(edit self, sample: i16) -> Output {
  claim never allocates
  claim never panics except [total_is_full]

  if @tracker.lead.drops_out_at(sample) { @totals.dropouts = plus(@totals.dropouts, 1) }
  output = @tracker.step(sample)
  @totals.add(output.mark, 1)
  output
}

inline fn Tracker.step(edit self, sample: i16) -> Output {
  before = @lead
  @lead = before.next(sample)
  if before.is_waiting() or @lead.is_waiting() {
    if not @lead.is_waiting() { @cascade = @cascade.resting_on(@lead.baseline()) }
    return Output { sample: 0, mark: :lost }
  }

  output = @cascade.step(sample)
  Output {
    sample: output.sample,
    mark: if output.is_clipped { :clipped } else { unclipped_mark(before) },
  }
}

fn unclipped_mark(before: Lead) -> Mark {
  if before.is_settled() { :good } else { :settling }
}

inline fn Totals.add(edit self, mark: Mark, count: Size) {
  match mark {
    :lost => @lost = plus(@lost, count)
    :settling => @settling = plus(@settling, count)
    :clipped => @clipped = plus(@clipped, count)
    :good => @good = plus(@good, count)
  }
}

inline fn plus(total: Int, count: Size) -> Int { total.checked_add(count) else total_is_full() }

fn total_is_full() -> never {
  panic("a total takes over 500 million years of trace to fill")
}
