// Gives a month its verdict, for the whole pipeline.

import time { YearMonth }
import ./audit { Audit }
import ./calendar { Hour, Span }
import ./coupons { CouponResult }
import ./logs { Logs }
import ./outages { Outage }
import ./reason_endings { Ending }

pub data Month {
  month: YearMonth,
  hours: Int,
  // The hours of this month in which at least one rectifier was out.
  outage_hours: Int,
  is_protected: Bool,
  // There's always at least one.
  reasons: List<Reason>,
}

pub type Reason =
  // Why a month or a record is protected. The number is the length of its longest outage, in hours.
  | no_outage
  | outages_within_allowance(Int)
  // Why it isn't. The number is how many of the month's hours had no rectifier in service.
  | no_rectifier_in_service(Int)
  | outage_too_long(Outage)
  | outage_of_unknown_length(Outage)
  | unlisted_rectifier(Text)
  | coupon_failed(CouponResult)

// Each has to end with an `Ending`, or a saved summary that gives it won't be recognized.
Reason is Shown {
  fn text(self) -> Text {
    match self {
      :no_outage => Ending.no_outage.words
      :outages_within_allowance(hours) =>
        "the longest outage was {hours.with_noun("hour")}, {Ending.allowed.words}"
      :no_rectifier_in_service(hours) =>
        "no rectifier was in service for {hours} {Ending.hours_of_month.words}"
      :outage_too_long(outage) => "{outage}, which is {Ending.too_long.words}"
      :outage_of_unknown_length(outage) =>
        "{outage}, and the logs don't show {Ending.unknown_length.words}"
      :unlisted_rectifier(name) => "{name} has logs, but isn't among {Ending.unlisted.words}"
      :coupon_failed(failure) => "{failure}"
    }
  }
}

pub spec fn Month.is_within_its_hours(self) -> Bool {
  0 <= @outage_hours <= @hours and @hours == 24 * time.days_in_month(@month.year, @month.month)
}

// The rule, in terms of the outages that were found.
pub spec fn meets_rule(audit: Audit, logs: Logs, outages: [Outage], month: Span) -> Bool {
  is_served(audit, month)
    and (every outage in outages {
      if outage.span.overlaps(month) { is_allowed(outage, audit) }
    })
    and not has_unlisted_rectifier(audit, logs, month)
}

// Says that some listed rectifier is in service in each of the month's hours.
pub spec fn is_served(audit: Audit, month: Span) -> Bool {
  every index in 0..month.hours() { audit.has_service_in(month.start + index) }
}

pub spec fn is_allowed(outage: Outage, audit: Audit) -> Bool {
  outage.is_start_known and outage.is_end_known and outage.hours() <= audit.allowed_hours
}

pub spec fn is_unlisted_in(audit: Audit, logs: Logs, rectifier: Str, month: Span) -> Bool {
  not audit.targets.has(rectifier)
    and logs.histories.get(rectifier) is some(history)
    and any hour: Hour { history.has(hour) and month.has(hour) }
}

spec fn has_unlisted_rectifier(audit: Audit, logs: Logs, month: Span) -> Bool {
  any name, history in logs.histories {
    not audit.targets.has(name) and any hour: Hour { history.has(hour) and month.has(hour) }
  }
}

// Counts the hours of the month that are in at least one of the outages.
pub spec fn hours_covered(outages: [Outage], month: Span) -> Int {
  range_list(0, month.hours()).count(index => is_covered(outages, month.start + index))
}

pub spec fn is_covered(outages: [Outage], hour: Int) -> Bool {
  any outage in outages { outage.span.start <= hour < outage.span.end }
}

// `all_outages` are those of every rectifier, in any month, and `results` are this month's.
pub fn judge(
  audit: Audit,
  logs: Logs,
  all_outages: [Outage],
  results: [CouponResult],
  month: YearMonth,
) -> Month {
  claim result.month == month and result.reasons.size > 0
  claim result.is_protected
    == (meets_rule(audit, logs, all_outages, calendar.span_of(month))
      and every judged in results { not judged.has_failed })
  claim result.is_within_its_hours()
  claim result.outage_hours == hours_covered(all_outages, calendar.span_of(month))

  span = calendar.span_of(month)
  outages = all_outages.filter(outage => outage.span.overlaps(span))
  objections = lack_of_service(audit, span)
    + outages.filter_map(outage => objection_to(outage, audit.allowed_hours))
    + unlisted_rectifiers(audit, logs, span).map(name => Reason.unlisted_rectifier(name))
    + failures_in(results)
  is_protected = objections.is_empty()
  Month {
    month,
    hours: span.hours(),
    outage_hours: count_outage_hours(outages, span),
    is_protected,
    reasons: if is_protected { [approval_of(outages)] } else { objections },
  }
}

// Such hours are nobody's outage, so no record objects to them, and the allowed hours don't apply.
fn lack_of_service(audit: Audit, span: Span) -> List<Reason> {
  claim result.is_empty() == is_served(audit, span)

  hours = audit.hours_without_service(span)
  if hours == 0 { [] } else { [:no_rectifier_in_service(hours)] }
}

pub fn objection_to(outage: Outage, allowed_hours: Size) -> Reason? {
  if outage.hours() > allowed_hours { return :outage_too_long(outage) }
  if not outage.is_length_known() { return :outage_of_unknown_length(outage) }
  none
}

pub fn failures_in(results: [CouponResult]) -> List<Reason> {
  claim result.is_empty() == every judged in results { not judged.has_failed }

  results.filter(judged => judged.has_failed).map(failure => Reason.coupon_failed(failure))
}

pub fn approval_of(outages: [Outage]) -> Reason {
  longest = outages.map(outage => outage.hours()).max() else return :no_outage
  :outages_within_allowance(longest)
}

// If these were passed over, leaving a dead rectifier out of the audit would protect the month.
pub fn unlisted_rectifiers(audit: Audit, logs: Logs, span: Span) -> List<Text> {
  claim result.is_empty() == not has_unlisted_rectifier(audit, logs, span)
  claim every name: Text { result.has(name) == is_unlisted_in(audit, logs, name, span) }

  var names = List<Text>()
  for name, history in logs.histories {
    if not audit.targets.has(name) and history.has_hour_in(span) { names.push(name) }
  }

  names.sorted()
}

// An hour counts once, however many rectifiers were out in it.
pub fn count_outage_hours(outages: [Outage], span: Span) -> Int {
  claim 0 <= result <= span.hours()
  claim result == hours_covered(outages, span)

  var is_out = List.filled(span.hours(), false)
  for at, outage in outages {
    invariant every index, was_out in is_out {
      was_out == is_covered(outages[..at], span.start + index)
    }

    for hour in max(outage.span.start, span.start)..min(outage.span.end, span.end) {
      is_out[hour - span.start] = true
    }
  }

  is_out.count(was_out => was_out)
}
