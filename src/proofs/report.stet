part of report

proof fn same_periods(stretches: [Stretch], timeline: [ListedStretch]) {
  require timeline.size == stretches.size
  require every at, stretch in stretches { timeline[at].period == stretch.period }
  claim every date: Date {
    timeline.count(stretch => stretch.period.has(date))
      == stretches.count(stretch => stretch.period.has(date))
  }

  if stretches.size > 0 {
    same_periods(stretches[..stretches.size - 1], timeline[..stretches.size - 1])
  }
}
