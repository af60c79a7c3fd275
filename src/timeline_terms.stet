// What a timeline covers and costs, in the terms that claims use. The program calls none of these.
part of timeline

// The rate that is in force on a day, in cents.
pub spec fn Timeline.rate_on(self, day: Int) -> Int {
  at = @starts.find_last_where(start => start.day() <= day) else return 0
  @starts[at].rate.units
}

// The version that is in force on a day.
pub spec fn Timeline.in_force(self, day: Int) -> Version? {
  at = try @starts.find_last_where(start => start.day() <= day)
  @starts[at].version.value
}

// The sum of the rates on each of the term's days before this one.
pub spec fn Timeline.accrued(self, day: Int) -> Int {
  claim result >= 0
  decreases day - @term.start.day_number()

  if day <= @term.start.day_number() { 0 } else { @accrued(day - 1) + @rate_on(day - 1) }
}

// The price in cents, worked out a day at a time. It's the mean of the days' rates, rounded.
pub spec fn Timeline.cents_due(self) -> Int {
  rounded(@accrued(@term.end.day_number()), @term.days())
}

// The sum of the rates on the period's days. Its exact share of the price is that over the term's
// days.
pub spec fn Timeline.accrued_in(self, period: Period) -> Int {
  @accrued(period.end.day_number()) - @accrued(period.start.day_number())
}

// The amount is less than a cent from `cent_days` divided by the term's days.
pub spec fn is_within_a_cent(amount: Money, cent_days: Int, term: Period) -> Bool {
  -term.days() < amount.units * term.days() - cent_days < term.days()
}

// The line has the old and new rates of each of its days, and charges their share of the
// difference.
pub spec fn is_its_own_share(line: Repricing, billed: Timeline, corrected: Timeline) -> Bool {
  difference = corrected.accrued_in(line.period) - billed.accrued_in(line.period)
  is_within_a_cent(line.amount, difference, billed.term)
    and every day in line.period.start.day_number()..line.period.end.day_number() {
      line.old_rate.units == billed.rate_on(day) and line.new_rate.units == corrected.rate_on(day)
    }
}

// Each day before `end` whose rate has changed is on one line, and no other day is on any.
pub spec fn cover_changed_days(
  lines: [Repricing],
  billed: Timeline,
  corrected: Timeline,
  end: Date,
) -> Bool {
  every date: Date {
    lines.count(line => line.period.has(date))
      == if is_repriced(billed, corrected, date.day_number())
          and date.day_number() < end.day_number() {
            1
          } else {
            0
          }
  }
}

spec fn is_repriced(billed: Timeline, corrected: Timeline, day: Int) -> Bool {
  day >= billed.term.start.day_number() and billed.rate_on(day) != corrected.rate_on(day)
}

spec fn rounded(total: Int, days: Int) -> Int {
  if days <= 0 {
    0
  } else {
    total / days + if 2 * (total % days) >= days { 1 } else { 0 }
  }
}
