// Counts time in the whole hours of the pipeline's clock, which is how rectifiers log it.

import time { Date, YearMonth }

// How far the pipeline's clock is ahead of UTC. It's fixed, so every day has 24 hours.
pub type UtcOffset = Duration where -24h < it < 24h

// An hour of the pipeline's clock, counted from the start of 1970. Any Moment is in one.
pub type Hour = Int where -200_000_000 <= it <= 200_000_000

// The hours from `start` up to, but not including, `end`.
pub data Span { start: Hour, end: Hour } where start < end

const micros_per_hour = 3_600_000_000

pub fn Span.hours(self) -> Int { @end - @start }

pub fn Span.has(self, hour: Int) -> Bool { @start <= hour < @end }

pub fn Span.overlaps(self, other: Span) -> Bool { @start < other.end and other.start < @end }

pub spec fn Span.covers(self, other: Span) -> Bool { @start <= other.start and other.end <= @end }

pub fn hour_of(moment: Moment, offset: UtcOffset) -> Hour {
  (moment.micros() + offset.micros()).floor_div(micros_per_hour)
}

pub fn start_of(hour: Hour, offset: UtcOffset) -> Moment { Moment.epoch() + (1h * hour - offset) }

pub fn span_of(month: YearMonth) -> Span {
  claim result.hours() == 24 * time.days_in_month(month.year, month.month)
  claim every moment: Moment, offset: UtcOffset {
    if result.has(hour_of(moment, offset)) { time.date(moment + offset).year_month() == month }
  }

  start = 24 * month.first_day().day_number()
  Span { start, end: start + 24 * time.days_in_month(month.year, month.month) }
}

pub fn span_of_day(day: Date) -> Span {
  start = 24 * day.day_number()
  Span { start, end: start + 24 }
}
