// The days on which a rectifier was in service.

import time { Date }
import ./calendar { Hour, Span }

// These are whole days by the audit's clock, and both are included. Without one of them, the
// service has no limit on that side.
pub data Service { first_day: Date? = none, last_day: Date? = none }
  where are_in_order(first_day, last_day)

fn are_in_order(first_day: Date?, last_day: Date?) -> Bool {
  not (first_day is some(first) and last_day is some(last) and last < first)
}

// Returns its first hour.
internal fn Service.start(self) -> Hour? { @first_day.map(day => calendar.span_of_day(day).start) }

// Returns the hour after its last.
internal fn Service.end(self) -> Hour? { @last_day.map(day => calendar.span_of_day(day).end) }

internal fn Service.has(self, hour: Int) -> Bool {
  not (@start() is some(start) and hour < start) and not (@end() is some(end) and end <= hour)
}

// Returns the part of the span that's in service, if there is one.
internal fn Service.cut(self, span: Span) -> Span? {
  start = max(span.start, @start() else span.start)
  end = min(span.end, @end() else span.end)
  if start < end { Span { start, end } } else { none }
}

internal fn Service.hours_in(self, span: Span) -> Int { @cut(span)?.hours() else 0 }
