import ./tests/samples { car_and_van, day, year }

fn Timeline.summary(self) -> List<Text> {
  @stretches().map(stretch => "{stretch.period.start} {stretch.period.end} {stretch.price}")
}

// The rate is 1.00 a day, then 2.00 from March and 3.00 from May.
fn rising() -> Timeline {
  var timeline = Timeline.new(year(), car_and_van(), 365)
  timeline.change_from(day("03-01"), Version.empty(), 730)
  timeline.change_from(day("05-01"), car_and_van(), 1095)
  timeline
}

test "each stretch is priced by its days" {
  expect rising().summary() == [
    "2026-01-01 2026-03-01 59.00",
    "2026-03-01 2026-05-01 122.00",
    "2026-05-01 2027-01-01 735.00",
  ]
  expect rising().price() == 916
}

test "a version is in force from its own date, and only within the term" {
  timeline = rising()
  expect timeline.version_on(day("02-28")) == car_and_van()
  expect timeline.version_on(day("03-01")) == Version.empty()
  expect timeline.version_on(day("12-31")) == car_and_van()
  expect timeline.version_on(year().end) is none
  expect timeline.version_on(Date { year: 2025, month: 12, day: 31 }) is none
}

test "lifting keeps a version that starts on that very date" {
  var timeline = rising()
  timeline.lift_after(day("03-01"))
  expect timeline.summary() == ["2026-01-01 2026-03-01 59.00", "2026-03-01 2027-01-01 612.00"]
  expect timeline.latest() == Version.empty()
}

test "a change on the first day leaves no empty stretch" {
  var timeline = rising()
  timeline.change_from(day("01-01"), Version.empty(), 0)
  expect timeline.summary() == ["2026-01-01 2027-01-01 0.00"]
}

test "cutting the term into single days doesn't change its price" (rate: Rate) {
  var timeline = Timeline.new(year(), Version.empty(), rate)
  for date in day("01-01").through(day("12-31")) {
    timeline.change_from(date, Version.empty(), rate)
  }

  expect timeline.price() == rate
  expect timeline.stretches().sum(stretch => stretch.price) == rate
}

test "a leap year has 366 days to share" {
  term = Period {
    start: Date { year: 2028, month: 1, day: 1 },
    end: Date { year: 2029, month: 1, day: 1 },
  }

  var timeline = Timeline.new(term, car_and_van(), 366)
  timeline.change_from(Date { year: 2028, month: 3, day: 1 }, Version.empty(), 0)
  expect timeline.price() == 60
}

test "half a cent goes up" {
  var timeline =
    Timeline.new(Period { start: day("01-01"), end: day("01-03") }, car_and_van(), 0.01)
  timeline.change_from(day("01-02"), Version.empty(), 0)
  expect timeline.price() == 0.01
}

test "the highest rate over the longest term has a price" {
  term = Period {
    start: Date { year: 0, month: 1, day: 1 },
    end: Date { year: 9999, month: 12, day: 31 },
  }

  expect Timeline.new(term, car_and_van(), 10_000_000_000).price() == 10_000_000_000
}

test "repricing covers just the days whose rate changed" {
  var corrected = Timeline.new(year(), car_and_van(), 365)
  corrected.change_from(day("02-01"), Version.empty(), 0)
  corrected.change_from(day("04-01"), Version.empty(), 730)
  corrected.change_from(day("12-01"), Version.empty(), 1460)
  lines = rising().repricings(corrected).map(line => {
    "{line.period.start} {line.period.end} {line.old_rate} {line.new_rate} {line.amount}"
  })

  expect lines == [
    "2026-02-01 2026-03-01 365.00 0.00 -28.00",
    "2026-03-01 2026-04-01 730.00 0.00 -62.00",
    "2026-05-01 2026-12-01 1095.00 730.00 -214.00",
    "2026-12-01 2027-01-01 1095.00 1460.00 31.00",
  ]

  expect rising().repricings(rising()).is_empty()
}

type DayOfYear = Int where 0 <= it < 365

fn timeline_of(changes: [(DayOfYear, Rate)]) -> Timeline {
  var timeline = Timeline.new(year(), Version.empty(), 0)
  for (offset, rate) in changes.sorted_by(change => change.0) {
    date = year().start.plus_days(offset) else panic("it's within the year")
    timeline.change_from(date, Version.empty(), rate)
  }

  timeline
}

test "repricings add up to the difference, and a lower rate is never a charge" (
  first: List<(DayOfYear, Rate)>,
  second: List<(DayOfYear, Rate)>,
) {
  (billed, corrected) = (timeline_of(first), timeline_of(second))
  repricings = billed.repricings(corrected)
  expect billed.price() + repricings.sum(line => line.amount) == corrected.price()
  for line in repricings {
    expect if line.new_rate < line.old_rate { line.amount <= 0 } else { line.amount >= 0 }
  }
}
