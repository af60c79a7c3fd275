part of timeline

// The day on which the first `count` stretches end.
spec fn Timeline.boundary(self, count: Int) -> Int {
  if 0 <= count < @starts.size { @starts[count].day() } else { @term.end.day_number() }
}

// Within one stretch, adding up the days is the same as multiplying by them.
proof fn stretch_accrues(timeline: Timeline, at: Int, from: Int, to: Int) {
  require 0 <= at < timeline.starts.size
  require timeline.boundary(at) <= from <= to <= timeline.boundary(at + 1)
  claim timeline.accrued(to)
    == timeline.accrued(from) + timeline.starts[at].rate.units * (to - from)
  decreases to - from

  if from < to { stretch_accrues(timeline, at, from, to - 1) }
}

// Each total is rounded by at most half a cent, and only one way at exactly half.
proof fn rounding_is_close(before: Int, after: Int, days: Int) {
  require before >= 0 and after >= 0 and days > 0
  claim -days < (rounded(after, days) - rounded(before, days)) * days - (after - before) < days
}

// Timelines that have the same rate on each day cost the same, wherever their stretches start.
pub proof fn same_rates_accrue(first: Timeline, second: Timeline, until: Int) {
  require first.term == second.term
  require every day in first.term.start.day_number()..until {
    first.rate_on(day) == second.rate_on(day)
  }

  claim first.accrued(until) == second.accrued(until)
  decreases until - first.term.start.day_number()

  if until > first.term.start.day_number() { same_rates_accrue(first, second, until - 1) }
}
