// The days on which a rectifier was in service.

import time { Date }
import ./calendar { Hour, Span, UtcOffset }

// These are whole days by the audit's clock, and both are included. Without one of them, the
// service has no limit on that side.
pub data Service { first_day: Date? = none, last_day: Date? = none }
  where are_in_order(first_day, last_day)

fn are_in_order(first_day: Date?, last_day: Date?) -> Bool {
  not (first_day is some(first) and last_day is some(last) and last < first)
}

// Returns its first hour.
internal fn Service.start(self) -> Hour? { @first_day.map(day => calendar.span_of_day(day).start) }

// Returns the hour after its last.
internal fn Service.end(self) -> Hour? { @last_day.map(day => calendar.span_of_day(day).end) }

internal fn Service.has(self, hour: Int) -> Bool {
  // It runs from the midnight that begins its first day to the one that ends its last.
  claim every moment: Moment, offset: UtcOffset {
    if calendar.hour_of(moment, offset) == hour {
      result
        == ((if @first_day is some(first) { first.start_of_day() - offset <= moment })
          and if @last_day is some(last) { moment < last.start_of_day() + 24h - offset })
    }
  }

  not (@start() is some(start) and hour < start) and not (@end() is some(end) and end <= hour)
}

// Returns the part of the span that's in service, if there is one.
internal fn Service.cut(self, span: Span) -> Span? {
  claim every hour: Int {
    (result is some(part) and part.has(hour)) == (span.has(hour) and @has(hour))
  }

  start = max(span.start, @start() else span.start)
  end = min(span.end, @end() else span.end)
  if start < end { Span { start, end } } else { none }
}

internal fn Service.hours_in(self, span: Span) -> Int {
  claim result == @count_hours(span)

  proof count_is_of_the_cut(self, span, span.hours())
  @cut(span)?.hours() else 0
}

internal spec fn Service.includes(self, hour: Int) -> Bool {
  Hour.of(hour) is some(in_range) and @has(in_range)
}

internal spec fn Service.count_hours(self, span: Span) -> Int {
  range_list(0, span.hours()).count(index => @includes(span.start + index))
}

internal spec fn Service.covers(self, span: Span) -> Bool {
  every hour: Hour {
    if span.has(hour) { @has(hour) }
  }
}

proof fn count_is_of_the_cut(service: Service, span: Span, hours: Int) {
  require 0 <= hours <= span.hours()
  claim range_list(0, hours).count(index => service.includes(span.start + index))
    == if service.cut(span) is some(part) {
      max(0, min(part.end, span.start + hours) - part.start)
    } else {
      0
    }

  if hours > 0 { count_is_of_the_cut(service, span, hours - 1) }
}
