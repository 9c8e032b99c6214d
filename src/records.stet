// Gives each rectifier its own record of a month.

import time { YearMonth }
import ./audit { Audit, Coupon, TargetAmps }
import ./calendar { Hour, Span }
import ./coupons { CouponResult }
import ./logged_hours
import ./logs { History, Logs }
import ./months { Reason }
import ./outages { Outage }
import ./readings { Entry, Reading }

pub data Record {
  month: YearMonth,
  rectifier: Text,
  // How many of this month's hours it was in service for. Without dates, that's all of them.
  hours_in_service: Int,
  // These count only those hours, and no hour is in both.
  outage_hours: Int,
  drifting_hours: Int,
  // In order of name. There are none if the audit has no criterion.
  coupons: List<CouponResult>,
  is_protected: Bool,
  // There's always at least one.
  reasons: List<Reason>,
}

// Returns the month's records, in order of name. `all_outages` are those of every rectifier, in any
// month, and `results` are this month's.
pub fn judge_all(
  audit: Audit,
  logs: Logs,
  all_outages: [Outage],
  results: [CouponResult],
  month: YearMonth,
) -> List<Record> {
  claim every record in result {
    record.month == month
      and follows_from(
        record,
        audit,
        logs,
        outages_of(all_outages, record.rectifier, calendar.span_of(month)),
        results.filter(judged => judged.coupon.rectifier == record.rectifier),
      )
  }

  claim every name: Text {
    is_due(audit, logs, name, month) == any record in result { record.rectifier == name }
  }

  span = calendar.span_of(month)
  outages_by_name =
    all_outages.filter(outage => outage.span.overlaps(span)).group_by(outage => outage.rectifier)
  results_by_name = results.group_by(judged => judged.coupon.rectifier)
  in_service = audit.targets.keys().filter(name => audit.is_in_service(name, month))
  names = in_service + months.unlisted_rectifiers(audit, logs, span)
  prove every name: Text { names.has(name) == is_due(audit, logs, name, month) }
  prove every name: Text {
    (outages_by_name.get(name) else []) == outages_of(all_outages, name, span)
  }

  prove every name: Text {
    (results_by_name.get(name) else []) == results.filter(judged => judged.coupon.rectifier == name)
  }

  names.sorted().map(name => {
    own_outages = outages_by_name.get(name) else []
    judge(audit, logs, name, own_outages, results_by_name.get(name) else [], month)
  })
}

// `own_outages` are the rectifier's that touch the month.
fn judge(
  audit: Audit,
  logs: Logs,
  rectifier: Str,
  own_outages: [Outage],
  own_results: [CouponResult],
  month: YearMonth,
) -> Record {
  claim result.month == month and result.rectifier == rectifier
  claim follows_from(result, audit, logs, own_outages, own_results)

  target = audit.targets.get(rectifier) else return record_of_unlisted(rectifier, month)
  span = calendar.span_of(month)
  objections = own_outages.filter_map(outage => months.objection_to(outage, audit.allowed_hours))
    + months.failures_in(own_results)
  is_protected = objections.is_empty()
  Record {
    month,
    rectifier,
    hours_in_service: audit.service_of(rectifier).hours_in(span),
    outage_hours: months.count_outage_hours(own_outages, span),
    drifting_hours: count_drifting_hours(audit, logs, rectifier, target, span),
    coupons: own_results,
    is_protected,
    reasons: if is_protected { [months.approval_of(own_outages)] } else { objections },
  }
}

fn record_of_unlisted(rectifier: Str, month: YearMonth) -> Record {
  Record {
    month,
    rectifier,
    hours_in_service: calendar.span_of(month).hours(),
    outage_hours: 0,
    drifting_hours: 0,
    coupons: [],
    is_protected: false,
    reasons: [:unlisted_rectifier(rectifier)],
  }
}

fn count_drifting_hours(
  audit: Audit,
  logs: Logs,
  rectifier: Str,
  target: TargetAmps,
  span: Span,
) -> Int {
  proved require audit.targets.get(rectifier) == target
  claim result == hours_drifting(audit, logs, rectifier, span)

  history = logs.histories.get(rectifier) else return 0
  var count = 0
  for index in 0..span.hours() {
    invariant count
      == range_list(0, index).count(done => was_drifting(audit, logs, rectifier, span.start + done))

    hour = span.start + index
    standing = logged_hours.in_history(history, hour).standing(audit, target) else continue
    if standing.state == :drifting and logged_hours.is_running(audit, logs, rectifier, hour) {
      count += 1
    }
  }

  count
}

// What a record should say, in the terms that claims use.

pub spec fn is_due(audit: Audit, logs: Logs, rectifier: Str, month: YearMonth) -> Bool {
  (audit.targets.has(rectifier) and audit.is_in_service(rectifier, month))
    or months.is_unlisted_in(audit, logs, rectifier, calendar.span_of(month))
}

pub spec fn Record.is_within_its_hours(self) -> Bool {
  0 <= @outage_hours
    and 0 <= @drifting_hours
    and @outage_hours + @drifting_hours
      <= @hours_in_service
      <= 24 * time.days_in_month(@month.year, @month.month)
}

spec fn outages_of(all_outages: [Outage], rectifier: Str, month: Span) -> [Outage] {
  all_outages
    .filter(outage => outage.span.overlaps(month))
    .filter(outage => outage.rectifier == rectifier)
}

spec fn was_running(audit: Audit, logs: Logs, rectifier: Str, hour: Int) -> Bool {
  Hour.of(hour) is some(logged)
    and logged_hours.was_running(audit, rectifier, logs.history(rectifier), logged)
}

spec fn was_idle(audit: Audit, logs: Logs, rectifier: Str, hour: Int) -> Bool {
  Hour.of(hour) is some(logged)
    and logged_hours.was_idle(audit, rectifier, logs.history(rectifier), logged)
}

spec fn was_drifting(audit: Audit, logs: Logs, rectifier: Str, hour: Int) -> Bool {
  was_running(audit, logs, rectifier, hour)
    and Hour.of(hour) is some(logged)
    and audit.targets.get(rectifier) is some(target)
    and logs.extremes(rectifier, logged) is some(extremes)
    and (audit.state_of(target, extremes.lowest.amps) == :drifting
      or audit.state_of(target, extremes.highest.amps) == :drifting)
}

spec fn hours_out(audit: Audit, logs: Logs, rectifier: Str, month: Span) -> Int {
  range_list(0, month.hours()).count(index => was_idle(audit, logs, rectifier, month.start + index))
}

spec fn hours_drifting(audit: Audit, logs: Logs, rectifier: Str, month: Span) -> Int {
  range_list(0, month.hours())
    .count(index => was_drifting(audit, logs, rectifier, month.start + index))
}

spec fn is_unlisted_record(record: Record) -> Bool {
  not record.is_protected
    and record.hours_in_service == calendar.span_of(record.month).hours()
    and record.outage_hours == 0
    and record.drifting_hours == 0
    and record.coupons.size == 0
}

// Says that a record is right, if its rectifier's outages and results are.
spec fn follows_from(
  record: Record,
  audit: Audit,
  logs: Logs,
  own_outages: [Outage],
  own_results: [CouponResult],
) -> Bool {
  span = calendar.span_of(record.month)
  record.reasons.size > 0
    and if audit.targets.has(record.rectifier) {
      record.hours_in_service == audit.service_of(record.rectifier).count_hours(span)
        and record.outage_hours == months.hours_covered(own_outages, span)
        and record.drifting_hours == hours_drifting(audit, logs, record.rectifier, span)
        and record.coupons == own_results
        and record.is_protected
          == ((every outage in own_outages { months.is_allowed(outage, audit) })
            and every judged in own_results { not judged.has_failed })
    } else {
      is_unlisted_record(record)
    }
}

// Says that a record is the one that the logs give, along with the readings that count in its
// month.
pub spec fn is_settled_from(record: Record, audit: Audit, logs: Logs, counting: [Reading]) -> Bool {
  opaque
  span = calendar.span_of(record.month)
  record.reasons.size > 0
    and if audit.targets.has(record.rectifier) {
      record.hours_in_service == audit.service_of(record.rectifier).count_hours(span)
        and record.outage_hours == hours_out(audit, logs, record.rectifier, span)
        and record.drifting_hours == hours_drifting(audit, logs, record.rectifier, span)
        and (every judged in record.coupons {
          judged.coupon.rectifier == record.rectifier
            and coupons.is_result(judged, audit, record.month, counting)
        })
        and (every coupon: Coupon {
          if coupon.rectifier == record.rectifier
              and coupons.is_due(coupon, audit, record.month, counting) {
            any judged in record.coupons { judged.coupon == coupon }
          }
        })
    } else {
      is_unlisted_record(record)
    }
}

pub spec fn meets_rule(
  audit: Audit,
  all_outages: [Outage],
  counting: [Reading],
  rectifier: Str,
  month: YearMonth,
) -> Bool {
  audit.targets.has(rectifier)
    and (every outage in all_outages {
      if outage.rectifier == rectifier and outage.span.overlaps(calendar.span_of(month)) {
        months.is_allowed(outage, audit)
      }
    })
    and every coupon: Coupon {
      if coupon.rectifier == rectifier { not coupons.is_failing(coupon, audit, month, counting) }
    }
}

// Says what has to hold of any record, whatever the files say.
pub spec fn Record.is_sound(self) -> Bool {
  @is_within_its_hours() and every judged in @coupons { not (judged.has_failed and @is_protected) }
}

pub proof fn judged_record_is_settled(
  record: Record,
  audit: Audit,
  logs: Logs,
  all_outages: [Outage],
  results: [CouponResult],
  counting: [Reading],
) {
  spec span = calendar.span_of(record.month)
  spec own_outages = outages_of(all_outages, record.rectifier, span)

  require audit.period().covers(span)
  require outages.are_found(all_outages, audit, logs)
  require coupons.are_results(results, audit, record.month, counting)
  require follows_from(
    record,
    audit,
    logs,
    own_outages,
    results.filter(judged => judged.coupon.rectifier == record.rectifier),
  )

  claim is_settled_from(record, audit, logs, counting)
  claim record.is_protected
    == meets_rule(audit, all_outages, counting, record.rectifier, record.month)
  claim record.is_sound()

  coupons.results_show_failures(results, audit, record.month, counting)
  if audit.targets.has(record.rectifier) {
    outages_cover_idle_hours(audit, logs, all_outages, record.rectifier, span)
    counts_fit_within(
      range_list(0, span.hours()),
      index => was_idle(audit, logs, record.rectifier, span.start + index),
      index => was_drifting(audit, logs, record.rectifier, span.start + index),
      index => audit.service_of(record.rectifier).includes(span.start + index),
    )
  }
}

proof fn counts_fit_within(
  items: [Int],
  first: fn(Int) -> Bool,
  second: fn(Int) -> Bool,
  whole: fn(Int) -> Bool,
) {
  require every item in items {
    not (first(item) and second(item)) and if first(item) or second(item) { whole(item) }
  }

  claim items.count(first) + items.count(second) <= items.count(whole)

  if items.size > 0 {
    counts_fit_within(items[..items.size - 1], first, second, whole)
  }
}

proof fn outages_cover_idle_hours(
  audit: Audit,
  logs: Logs,
  all_outages: [Outage],
  rectifier: Text,
  month: Span,
) {
  spec own = outages_of(all_outages, rectifier, month)

  require audit.period().covers(month), audit.targets.has(rectifier)
  require outages.are_found(all_outages, audit, logs)

  claim months.hours_covered(own, month) == hours_out(audit, logs, rectifier, month)

  prove every index in 0..month.hours() {
    months.is_covered(own, month.start + index)
      == was_idle(audit, logs, rectifier, month.start + index)
  } by {
    hour = Hour(month.start + index)
    prove not was_idle(audit, logs, rectifier, hour)
      or outages.was_out(audit, rectifier, logs.history(rectifier), Span {
        start: hour,
        end: hour + 1,
      })
  }
}

pub spec fn have_same_figures(record: Record, other: Record) -> Bool {
  record.hours_in_service == other.hours_in_service
    and record.outage_hours == other.outage_hours
    and record.drifting_hours == other.drifting_hours
    and (every judged in record.coupons { other.coupons.has(judged) })
    and every judged in other.coupons { record.coupons.has(judged) }
}

pub proof fn figures_ignore_other_dates(
  record: Record,
  other: Record,
  audit: Audit,
  other_audit: Audit,
  logs: Logs,
  entries: [Entry],
) {
  spec span = calendar.span_of(record.month)

  require audit.treats_alike(other_audit, record.rectifier)
  require other.month == record.month, other.rectifier == record.rectifier
  require is_settled_from(
    record,
    audit,
    logs,
    coupons.counting_in(audit, logs, entries, record.month),
  )
  require is_settled_from(
    other,
    other_audit,
    logs,
    coupons.counting_in(other_audit, logs, entries, record.month),
  )

  claim have_same_figures(record, other)

  prove hours_out(audit, logs, record.rectifier, span)
    == hours_out(other_audit, logs, record.rectifier, span)
  prove hours_drifting(audit, logs, record.rectifier, span)
    == hours_drifting(other_audit, logs, record.rectifier, span)
  prove every judged in record.coupons { other.coupons.has(judged) } by {
    coupons.result_ignores_other_dates(
      audit, other_audit, logs, record.month, entries, judged.coupon,
    )
  }

  prove every judged in other.coupons { record.coupons.has(judged) } by {
    coupons.result_ignores_other_dates(
      audit, other_audit, logs, record.month, entries, judged.coupon,
    )
  }
}

// A drifting hour is a running one in which a reading is flagged as drifting.
pub proof fn drift_agrees_with_flags(audit: Audit, logs: Logs, entry: Entry) {
  require readings.follows_from(entry.outcome, audit, logs)
  claim if entry.outcome is :paired(reading, interval) {
    hour = calendar.hour_of(reading.time, audit.utc_offset)
    was_drifting(audit, logs, reading.rectifier, hour)
      == (was_running(audit, logs, reading.rectifier, hour) and interval.state == :drifting)
  }
}
