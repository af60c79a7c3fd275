// A run of whole days.
import time { Date }

// As on a policy's declarations page, it includes its start and stops short of its end.
pub data Period { start: Date, end: Date }
  where start.day_number() < end.day_number(), "must end after it starts"

pub fn Period.days(self) -> Int {
  claim @start.plus_days(result) == @end

  @end.day_number() - @start.day_number()
}

pub fn Period.has(self, date: Date) -> Bool {
  claim result == (not date.is_before(@start) and date.is_before(@end))

  @start.day_number() <= date.day_number() < @end.day_number()
}
