// Which version of a policy is in force on each day of its term, and what that costs.
import time { Date }
import ./period { Period }
import ./policy { Version }
import ./rating { Money, Rate }

part timeline_terms, proofs/timeline

// A version comes into force on this date, and stays until the next one does. Keeping only the
// starts leaves no way to write a gap or an overlap.
type Start { date: Date, version: Frozen<Version>, rate: Rate }

fn Start.day(self) -> Int { @date.day_number() }

pub type Timeline { pub readonly term: Period, starts: List<Start> }
  claim @starts.size > 0 and @starts[0].day() == @term.start.day_number()
  claim every start in @starts { @term.has(start.date) }
  claim every i in 0..@starts.size {
    every j in 0..i { @starts[j].day() < @starts[i].day() }
  }

pub data Stretch { period: Period, version: Frozen<Version>, rate: Rate, price: Money }

// Days whose rate has changed. A negative amount is a refund.
pub data Repricing { period: Period, old_rate: Rate, new_rate: Rate, amount: Money }

pub fn Timeline.new(term: Period, take version: Version, rate: Rate) -> Timeline {
  claim result.term == term and result.cents_due() == rate.units
  claim every day: Int {
    if day >= term.start.day_number() {
      identical(result.in_force(day), some(old version)) and result.rate_on(day) == rate.units
    }
  }

  timeline = Timeline {
    term,
    starts: [Start { date: term.start, version: Frozen.of(version), rate }],
  }

  proof stretch_accrues(timeline, 0, term.start.day_number(), term.end.day_number())
  timeline
}

// The version that is in force on the term's last day.
pub fn Timeline.latest(self) -> read Version {
  claim identical(some(result), @in_force(@term.end.day_number() - 1))

  @starts[@starts.size - 1].version.value
}

pub fn Timeline.version_on(self, date: Date) -> read Version? {
  claim identical(result, if @term.has(date) { @in_force(date.day_number()) } else { none })

  if not @term.has(date) { return none }
  @starts[@position_on(date)].version.value
}

// Lets the version that is in force on this date run to the end of the term.
pub fn Timeline.lift_after(edit self, date: Date) {
  require @term.has(date)
  claim @term == old @term
  claim every day: Int {
    identical(@in_force(day), (old self).in_force(min(day, date.day_number())))
  }

  claim every day: Int {
    @rate_on(day) == (old self).rate_on(min(day, date.day_number()))
  }

  @starts.truncate(@position_on(date) + 1)
}

// Puts this version in force from the date to the end of the term.
pub fn Timeline.change_from(edit self, date: Date, take version: Version, rate: Rate) {
  require @term.has(date)
  claim @term == old @term
  claim every day: Int {
    identical(
      @in_force(day),
      if day < date.day_number() { (old self).in_force(day) } else { some(old version) },
    )
  }

  claim every day: Int {
    @rate_on(day) == if day < date.day_number() { (old self).rate_on(day) } else { rate.units }
  }

  @starts.truncate(@starts.partition_point(start => start.day() < date.day_number()))
  @starts.push(Start { date, version: Frozen.of(version), rate })
}

// Each day costs its share of the rate that is in force. The shares are added up exactly and
// rounded once, so the price doesn't depend on how the term is cut into stretches.
pub fn Timeline.price(self) -> Money {
  claim result.units == @cents_due()

  to_money(@cent_days(), @term)
}

// A stretch's price is what it adds to the rounded running total, so no cent is lost between them.
pub fn Timeline.stretches(self) -> List<Stretch> {
  // Each day of the term is in exactly one stretch, and no other day is in any.
  claim every date: Date {
    result.count(stretch => stretch.period.has(date)) == if @term.has(date) { 1 } else { 0 }
  }

  claim every stretch in result {
    every day in stretch.period.start.day_number()..stretch.period.end.day_number() {
      identical(some(stretch.version.value), @in_force(day)) and stretch.rate.units == @rate_on(day)
    }
  }

  claim result.sum(stretch => stretch.price.units) == @cents_due()

  claim every stretch in result {
    is_within_a_cent(stretch.price, @accrued_in(stretch.period), @term)
  }

  var stretches = List<Stretch>(), total = 0
  for at, start in @starts {
    invariant every date: Date {
      stretches.count(stretch => stretch.period.has(date))
        == if @term.start.day_number() <= date.day_number() < @boundary(at) { 1 } else { 0 }
    }

    invariant total == @accrued(@boundary(at))
    invariant stretches.sum(stretch => stretch.price.units) == rounded(total, @term.days())

    proof stretch_accrues(self, at, start.day(), @boundary(at + 1))
    period = @period_at(at)
    earlier = to_money(total, @term)
    total += start.rate.units * period.days()
    price = to_money(total, @term) - earlier
    proof rounding_is_close(@accrued(start.day()), total, @term.days())
    prove is_within_a_cent(price, @accrued_in(period), @term)
    stretches.push(Stretch { period, version: start.version, rate: start.rate, price })
  }

  stretches
}

// What to charge or refund to get from this timeline's price to the corrected one's. It starts from
// this one's exact price and corrects it a period at a time, so that rounding never moves a cent on
// days whose rate is unchanged.
pub fn Timeline.repricings(self, corrected: Timeline) -> List<Repricing> {
  require corrected.term == @term
  claim @cents_due() + result.sum(repricing => repricing.amount.units) == corrected.cents_due()

  // Nobody is charged for a rate that fell, or refunded for one that rose.
  claim every repricing in result {
    if repricing.new_rate < repricing.old_rate {
      repricing.amount <= 0
    } else {
      repricing.amount >= 0
    }
  }

  claim every line in result { is_its_own_share(line, self, corrected) }
  claim cover_changed_days(result, self, corrected, @term.end)

  var repricings = List<Repricing>(), total = @cent_days(), date = @term.start
  while @term.has(date) {
    invariant @term.start.day_number() <= date.day_number() <= @term.end.day_number()
    invariant total
      == corrected.accrued(date.day_number())
        + @accrued(@term.end.day_number())
        - @accrued(date.day_number())
    invariant @cents_due() + repricings.sum(repricing => repricing.amount.units)
      == rounded(total, @term.days())
    invariant every repricing in repricings {
      if repricing.new_rate < repricing.old_rate {
        repricing.amount <= 0
      } else {
        repricing.amount >= 0
      }
    }

    invariant every line in repricings { is_its_own_share(line, self, corrected) }
    invariant cover_changed_days(repricings, self, corrected, date)

    (old_rate, old_end) = @rate_from(date)
    (new_rate, new_end) = corrected.rate_from(date)
    period = Period { start: date, end: if old_end.is_before(new_end) { old_end } else { new_end } }
    proof stretch_accrues(self, @position_on(date), date.day_number(), period.end.day_number())
    proof stretch_accrues(
      corrected,
      corrected.position_on(date),
      date.day_number(),
      period.end.day_number(),
    )
    prove every day in date.day_number()..period.end.day_number() {
      @rate_on(day) == old_rate.units and corrected.rate_on(day) == new_rate.units
    }

    if new_rate != old_rate {
      earlier = to_money(total, @term)
      spec before = total
      total += (new_rate.units - old_rate.units) * period.days()
      amount = to_money(total, @term) - earlier
      proof rounding_is_close(before, total, @term.days())
      prove total - before == corrected.accrued_in(period) - @accrued_in(period)
      prove is_within_a_cent(amount, total - before, @term)
      repricings.push(Repricing { period, old_rate, new_rate, amount })
    }

    date = period.end
  }

  repricings
}

// The rate on this date, and the end of its stretch.
fn Timeline.rate_from(self, date: Date) -> (Rate, Date) {
  at = @position_on(date)
  (@starts[at].rate, @period_at(at).end)
}

// The exact price, as the sum of each day's rate in cents.
fn Timeline.cent_days(self) -> Int {
  claim result == @accrued(@term.end.day_number())

  var total = 0
  for at, start in @starts {
    invariant total == @accrued(@boundary(at))

    proof stretch_accrues(self, at, start.day(), @boundary(at + 1))
    total += start.rate.units * @period_at(at).days()
  }

  total
}

// Half a cent goes up.
fn to_money(cent_days: Int, term: Period) -> Money {
  require cent_days >= 0
  claim result.units == rounded(cent_days, term.days())

  Money.units((2 * cent_days + term.days()) / (2 * term.days()))
}

fn Timeline.position_on(self, date: Date) -> Int {
  @starts.partition_point(start => start.day() <= date.day_number()) - 1
}

fn Timeline.period_at(self, at: Int) -> Period {
  end = if at + 1 < @starts.size { @starts[at + 1].date } else { @term.end }
  Period { start: @starts[at].date, end }
}
