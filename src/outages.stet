// Finds a rectifier's outages: the stretches of its service in which its logs don't show it
// running.

import time
import ./audit { Audit }
import ./calendar { Hour, Span }
import ./logged_hours { is_logged_running, was_idle }
import ./logs { History, Logs }
import ./service { Service }

pub type Outage {
  pub readonly rectifier: Text,
  pub readonly start: Moment,
  // How many of its hours have no log row, or only rows that are too high to believe. The rest were
  // logged as off.
  pub readonly unlogged_hours: Int,
  // These are false if no running hour was logged before it, or after it, unless its rectifier's
  // service began or ended with it. It may then have begun earlier than `start`, or lasted longer
  // than `hours()`.
  pub readonly is_start_known: Bool,
  pub readonly is_end_known: Bool,
  internal span: Span,
}

Outage is Equal

Outage is Shown {
  fn text(self) -> Text {
    bound = if @is_length_known() { "" } else { "at least " }
    length = "{bound}{@hours().with_noun("hour")}"
    unlogged = if @unlogged_hours > 0 { " ({@unlogged_hours.with_commas()} unlogged)" } else { "" }
    "{@rectifier} was out for {length}{unlogged} from {time.Timestamp.of(@start)}"
  }
}

pub fn Outage.hours(self) -> Int {
  claim result == @span.end - @span.start

  @span.hours()
}

pub fn Outage.is_length_known(self) -> Bool { @is_start_known and @is_end_known }

pub spec fn was_out(audit: Audit, rectifier: Str, history: History, stretch: Span) -> Bool {
  every hour: Hour {
    if stretch.has(hour) { was_idle(audit, rectifier, history, hour) }
  }
}

// Says that in each hour of the audit, a stretch of service without current shows up as an outage
// of that rectifier that's at least as long, or whose length is unknown.
pub spec fn accounts_for(
  outages: [Outage],
  audit: Audit,
  rectifier: Str,
  history: History,
) -> Bool {
  every stretch: Span, hour: Hour {
    if audit.period().has(hour)
        and stretch.has(hour)
        and was_out(audit, rectifier, history, stretch) {
      any outage in outages {
        outage.rectifier == rectifier
          and outage.span.has(hour)
          and (outage.hours() >= stretch.hours() or not outage.is_length_known())
      }
    }
  }
}

// Says that these are the outages of the audit's rectifiers, with none missed or made up.
pub spec fn are_found(outages: [Outage], audit: Audit, logs: Logs) -> Bool {
  (every outage in outages {
    audit.targets.has(outage.rectifier)
      and was_out(audit, outage.rectifier, logs.history(outage.rectifier), outage.span)
  })
    and every rectifier, _ in audit.targets {
      accounts_for(outages, audit, rectifier, logs.history(rectifier))
    }
}

// Says that `start` is right, and that each end is known just when a running hour was logged next
// to it or the service ends there too. An unknown end is where both the logs and the audit stop,
// and no end is beyond that.
pub spec fn is_described_truly(outage: Outage, audit: Audit, history: History) -> Bool {
  service = audit.service_of(outage.rectifier)
  span = outage.span
  outage.start == calendar.start_of(span.start, audit.utc_offset)
    and outage.is_start_known
      == (service.start() == span.start or any hour: Hour {
        hour + 1 == span.start and is_logged_running(audit, outage.rectifier, history, hour)
      })
    and outage.is_end_known
      == (service.end() == span.end
        or is_logged_running(audit, outage.rectifier, history, span.end))
    and (audit.period().start <= span.start
      or any hour: Hour { history.has(hour) and hour <= span.start })
    and (span.end <= audit.period().end
      or any hour: Hour { history.has(hour) and span.end <= hour + 1 })
    and (outage.is_start_known or span.start <= audit.period().start)
    and (outage.is_end_known or audit.period().end <= span.end)
    and every hour: Hour {
      if history.has(hour) {
        (outage.is_start_known or hour >= span.start) and (outage.is_end_known or hour < span.end)
      }
    }
}

proof fn outage_takes_in_the_stretch(
  outage: Outage,
  audit: Audit,
  history: History,
  stretch: Span,
) {
  require is_described_truly(outage, audit, history), outage.span.overlaps(stretch)
  require was_out(audit, outage.rectifier, history, stretch)
  claim if outage.is_start_known { outage.span.start <= stretch.start }
  claim if outage.is_end_known { stretch.end <= outage.span.end }
}

// A rectifier has the same outages under two audits that only differ in the dates of others.
pub proof fn outage_ignores_other_dates(
  outage: Outage,
  audit: Audit,
  other_audit: Audit,
  history: History,
  others: [Outage],
) {
  require audit.treats_alike(other_audit, outage.rectifier), outage.span.overlaps(audit.period())
  require was_out(audit, outage.rectifier, history, outage.span),
    is_described_truly(outage, audit, history)
  require accounts_for(others, other_audit, outage.rectifier, history)
  require every other in others {
    if other.rectifier == outage.rectifier {
      was_out(other_audit, other.rectifier, history, other.span)
        and is_described_truly(other, other_audit, history)
    }
  }

  claim any other in others {
    other.rectifier == outage.rectifier
      and other.span == outage.span
      and other.is_start_known == outage.is_start_known
      and other.is_end_known == outage.is_end_known
  }

  hour = max(outage.span.start, audit.period().start)
  prove was_out(other_audit, outage.rectifier, history, outage.span)
  prove is_described_truly(outage, other_audit, history)
  prove any other in others { other.rectifier == outage.rectifier and other.span.has(hour) }
  prove every other in others {
    if other.rectifier == outage.rectifier and other.span.has(hour) { other.span == outage.span }
  } by {
    outage_takes_in_the_stretch(outage, other_audit, history, other.span)
    outage_takes_in_the_stretch(other, other_audit, history, outage.span)
  }
}

// Returns the outages of all the audit's rectifiers, in order of their starts.
pub fn find_all(audit: Audit, logs: Logs) -> List<Outage> {
  claim are_found(result, audit, logs)
  claim every outage in result {
    is_described_truly(outage, audit, logs.history(outage.rectifier))
  }

  var found = List<Outage>()
  for rectifier, _ in audit.targets {
    found.append(find(audit, rectifier, logs.history(rectifier)))
  }

  found.sort_by_int(outage => outage.span.start)
  found
}

// Returns the outages that touch the audit's months, earliest first. Each has its whole length in
// service, even where that reaches outside them.
fn find(audit: Audit, rectifier: Str, history: History) -> List<Outage> {
  // No outage is made up.
  claim every outage in result {
    outage.rectifier == rectifier and was_out(audit, rectifier, history, outage.span)
  }

  // None is cut short or split in two.
  claim every outage in result { is_described_truly(outage, audit, history) }

  // None is missed.
  claim accounts_for(result, audit, rectifier, history) by {
    prove every outage in result {
      every stretch: Span {
        if outage.span.overlaps(stretch)
            and outage.is_length_known()
            and was_out(audit, rectifier, history, stretch) {
          outage.span.covers(stretch)
        }
      }
    } by {
      outage_takes_in_the_stretch(outage, audit, history, stretch)
    }
  }

  period = audit.period()
  (running, off) = logged_hours.running_and_off(audit, rectifier, history)
  extent = extend_to(period, history.hours())

  // The extent only reaches beyond the period to take in an hour that was logged.
  prove extent.start == period.start or history.has(extent.start)
  prove extent.end == period.end or history.has(Hour(extent.end - 1))

  service = audit.service_of(rectifier)
  idle = gaps_in_service(running, extent, service)

  // A gap that stops short of the extent does so at a running hour, or where the service does.
  prove every gap in idle {
    (gap.start > extent.start or service.start() == gap.start)
      == (service.start() == gap.start or any hour: Hour {
        hour + 1 == gap.start and is_logged_running(audit, rectifier, history, hour)
      })
  }

  prove every gap in idle {
    (gap.end < extent.end or service.end() == gap.end)
      == (service.end() == gap.end or is_logged_running(audit, rectifier, history, gap.end))
  }

  idle.filter(gap => gap.overlaps(period)).map(gap => Outage {
    rectifier,
    start: calendar.start_of(gap.start, audit.utc_offset),
    unlogged_hours: gap.hours() - count_within(off, gap),
    is_start_known: gap.start > extent.start or service.start() == gap.start,
    is_end_known: gap.end < extent.end or service.end() == gap.end,
    span: gap,
  })
}

// Widens the period to take in every hour that was logged.
fn extend_to(period: Span, logged: [Hour]) -> Span {
  claim result.start <= period.start and period.end <= result.end
  claim every hour in logged { result.has(hour) }
  claim result.start == period.start or logged.has(result.start)
  claim result.end == period.end or any hour in logged { hour + 1 == result.end }

  var start = period.start, end = period.end
  for hour in logged {
    start = min(start, hour)
    end = max(end, hour + 1)
  }

  Span { start, end }
}

fn gaps_in_service(hours: [Hour], extent: Span, service: Service) -> List<Span> {
  proved require hours.is_sorted(), every hour in hours { extent.has(hour) }
  claim every hour: Hour {
    if extent.has(hour) and service.has(hour) {
      hours.has(hour) or any gap in result { gap.has(hour) }
    }
  }

  claim every gap in result {
    extent.covers(gap) and service.covers(gap) and every hour in hours { not gap.has(hour) }
  }

  claim every gap in result {
    service.start() == gap.start
      or gap.start == extent.start
      or any hour in hours { hour + 1 == gap.start and service.has(hour) }
  }

  claim every gap in result {
    service.end() == gap.end
      or gap.end == extent.end
      or (hours.has(gap.end) and service.has(gap.end))
  }

  gaps(hours, extent).filter_map(gap => service.cut(gap))
}

// Returns the stretches of `extent` that lie between the given hours.
fn gaps(hours: [Hour], extent: Span) -> List<Span> {
  proved require hours.is_sorted(), every hour in hours { extent.has(hour) }
  claim every hour: Hour {
    if extent.has(hour) {
      hours.has(hour) or any gap in result { gap.has(hour) }
    }
  }

  claim every gap in result {
    extent.covers(gap) and every hour in hours { not gap.has(hour) }
  }

  claim every gap in result {
    gap.start == extent.start or any hour in hours { hour + 1 == gap.start }
  }

  claim every gap in result { gap.end == extent.end or hours.has(gap.end) }

  var found = List<Span>(), start = extent.start
  for at, hour in hours {
    invariant start == if at == 0 { extent.start } else { hours[at - 1] + 1 }

    if start < hour { found.push(Span { start, end: hour }) }
    start = hour + 1
  }

  if start < extent.end { found.push(Span { start, end: extent.end }) }
  found
}

fn count_within(sorted_hours: [Hour], span: Span) -> Int {
  sorted_hours.partition_point(hour => hour < span.end)
    - sorted_hours.partition_point(hour => hour < span.start)
}
