// Why the few numbers that a watched filter keeps are enough to follow the rules in rules.stet.

part of watched

import ../rules { baseline, dropouts_before, healthy_before, is_bad_at, is_stuck_at }

// What a new lead knows once it has had t samples.
proof fn lead_follows(settings: Settings, trace: [i16], t: Int) {
  require 0 <= t <= trace.size
  decreases t

  spec now = Lead.new(settings).after(trace[..t])
  spec healthy = healthy_before(settings, trace, t)
  spec run = now.equal_run
  claim now.settings == settings and now.healthy_run == min(healthy, 550)
  claim now.waiting_sum == trace[t - healthy..t - healthy + min(healthy, 50)].sum()
  claim if t == 0 { run == 0 } else { 0 < run <= t and now.last == trace[t - 1] }
  claim every i in t - run..t { trace[i] == now.last }
  claim run == t or run == 250 or trace[t - 1 - run] != now.last
  claim now.is_stuck() == is_stuck_at(trace, t - 1)
  claim if t < trace.size { now.is_bad(trace[t]) == is_bad_at(settings, trace, t) }

  if t > 0 { lead_follows(settings, trace, t - 1) }
}

internal spec fn State.is_new(self, supplied: Cascade<4>, settings: Settings) -> Bool {
  @tracker == Tracker { lead: Lead.new(settings), cascade: NeverCleared(supplied) }
    and @totals == ExactTotals { lost: 0, settling: 0, clipped: 0, good: 0, dropouts: 0 }
}

proof fn tracker_follows(
  start: State,
  supplied: Cascade<4>,
  settings: Settings,
  trace: [i16],
  t: Int,
) {
  require start.is_new(supplied, settings), 0 <= t <= trace.size
  decreases t

  spec now = start.after(trace[..t])
  spec first = t - healthy_before(settings, trace, t)
  claim now.tracker.lead == Lead.new(settings).after(trace[..t])
  claim now.tracker.cascade.inner.taps == supplied.taps and not now.tracker.is_turned_over
  claim now.totals.dropouts == dropouts_before(settings, trace, t)

  // The rules' filter only counts samples of the lead's equal run, so it's never cleared.
  claim if first + 50 <= t {
    counting = supplied.resting_on(baseline(trace, first)).after(trace[first + 50..t])
    now.tracker.cascade == NeverCleared(counting)
      and counting.has_counted_at_most(now.tracker.lead.equal_run, now.tracker.lead.last)
  }

  if t > 0 {
    tracker_follows(start, supplied, settings, trace, t - 1)
    lead_follows(settings, trace, t - 1)
    if first + 50 < t {
      restarted = supplied.resting_on(baseline(trace, first))
      heart_filter.step_ignores_count(restarted.after(trace[first + 50..t - 1]), trace[t - 1])
    }
  }
}

internal proof fn follows_rules(
  start: State,
  supplied: Cascade<4>,
  settings: Settings,
  trace: [i16],
  t: Int,
) {
  require start.is_new(supplied, settings), 0 <= t <= trace.size

  spec now = start.after(trace[..t])
  claim if t < trace.size {
    start.output_at(trace, t) == rules.output_at(supplied, settings, trace, t)
  }

  claim now.totals.dropouts == dropouts_before(settings, trace, t)
  claim now.tracker.lead.is_stuck() == is_stuck_at(trace, t - 1)

  tracker_follows(start, supplied, settings, trace, t)
  lead_follows(settings, trace, t)

  first = t - healthy_before(settings, trace, t)
  if first + 50 <= t < trace.size {
    restarted = supplied.resting_on(baseline(trace, first))
    heart_filter.step_ignores_count(restarted.after(trace[first + 50..t]), trace[t])
  }
}

internal proof fn marks_add_up(start: State, trace: [i16], marks: [Mark], t: Int) {
  require 0 <= t <= trace.size, start.has_marked(trace, marks, trace.size)
  decreases t

  spec totals = start.after(trace[..t]).totals
  claim totals.lost == start.totals.lost + marks[..t].count(mark => mark is :lost)
  claim totals.settling == start.totals.settling + marks[..t].count(mark => mark is :settling)
  claim totals.clipped == start.totals.clipped + marks[..t].count(mark => mark is :clipped)
  claim totals.good == start.totals.good + marks[..t].count(mark => mark is :good)

  if t > 0 { marks_add_up(start, trace, marks, t - 1) }
}
