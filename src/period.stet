// "Last month" is today so far and the 30 days before it, in UTC.
import json { Json }
import time

pub const day_count = 31

// A period has no upper bound, since a post that's dated ahead of the clock counts on its last day.
// `as_of` is the clock's time, which is only there for replies to show.
pub data Period { start: Moment, as_of: Moment }

pub Period is Json { as_of as "end" }

pub fn last_month(now: Moment) -> Period {
  // It starts at a UTC midnight, and now is on its last day.
  claim if Moment.epoch() <= now {
    result.start.micros() % day_micros == 0
      and 30 * day_micros <= (result.as_of - result.start).micros() < 31 * day_micros
      and result.as_of.ms() == now.ms()
  }

  Period { start: now.round_down(24h) - 24h * (day_count - 1), as_of: now.round_down(1ms) }
}

// Counts from 0, and returns none for a time before the period.
pub fn Period.day_of(self, at: Moment) -> Size? {
  claim (result is not none) == (@start <= at)
  claim every day in 0..day_count { (result == day) == @is_on_day(at, day) }

  if at < @start { none } else { min((at - @start).ms() / 24h.ms(), day_count - 1) }
}

const day_micros = 86_400_000_000

pub spec fn Period.is_on_day(self, at: Moment, day: Int) -> Bool {
  since = (at - @start).micros()
  @start <= at and day * day_micros <= since and (day == 30 or since < (day + 1) * day_micros)
}

test "last month starts at midnight" {
  period = last_month(time.parse("2027-03-31T23:59:59Z") else panic("bad time"))
  expect "{period.start}" == "2027-03-01T00:00:00.000Z"
  expect period.day_of(period.start) == 0 and period.day_of(period.as_of) == day_count - 1
  expect period.day_of(period.start - 1ms) is none
  expect period.day_of(period.as_of + each(1ms, 1s, 24h * 365)) == day_count - 1
}
