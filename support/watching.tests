// Ways for a test to put a trace through a watched filter.
import ../heart_filter { Mains }
import ../watched { Filter, Mark, Settings, Totals, for_mains }

pub data Watched { samples: List<i16>, marks: List<Mark>, totals: Totals }

// Each stretch of one mark, with the number of its last sample, counting from 1.
pub fn Watched.stretches(self) -> List<(Mark, Int)> {
  var found = List<(Mark, Int)>()
  for at, mark in @marks {
    if mark is :lost { expect @samples[at] == 0 }
    if @marks.get(at + 1) != mark { found.push((mark, at + 1)) }
  }

  found
}

pub fn new_filter(
  settings: Settings = Settings {},
  mains: Mains = :hz50,
  is_turned_over: Bool = false,
) -> Filter {
  var filter = for_mains(mains, settings)
  if is_turned_over { filter.set_turned_over(true) }
  filter
}

pub fn by_steps(edit filter: Filter, trace: [i16]) -> Watched {
  var samples = List<i16>(), marks = List<Mark>()
  for sample in trace {
    output = filter.step(sample)
    samples.push(output.sample)
    marks.push(output.mark)
  }

  Watched { samples, marks, totals: filter.totals }
}

// What a new filter gives for a trace. That has to be the same by steps as in one chunk.
pub fn watch(
  trace: [i16],
  settings: Settings = Settings {},
  mains: Mains = :hz50,
  is_turned_over: Bool = false,
) -> Watched {
  var stepped = new_filter(settings, mains, is_turned_over)
  var chunked = copy stepped, samples = copy trace
  chunked.process(edit samples)
  expected = by_steps(edit stepped, trace)
  expect samples == expected.samples and chunked == stepped
  expected
}

// Feeds a trace in chunks of these sizes, over and over. After each one, both ways of taking a
// chunk have to agree with `step` on everything.
pub fn expect_same_as_steps(fresh: Filter, trace: [i16], sizes: [Size]) {
  var stepped = copy fresh, marked = copy fresh, unmarked = copy fresh, at = 0
  while at < trace.size {
    for size in sizes {
      input = trace[at..min(at + size, trace.size)]
      at += input.size
      expected = by_steps(edit stepped, input)

      var samples = copy input, marks = List.filled(input.size, Mark.clipped)
      marked.process_and_mark(edit samples, edit marks)
      expect Watched { samples, marks, totals: marked.totals } == expected

      var only_samples = copy input
      unmarked.process(edit only_samples)
      expect only_samples == expected.samples
      expect marked == stepped and unmarked == stepped
    }
  }
}
