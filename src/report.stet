// All that an audit settles.

import time { YearMonth }
import ./audit { Audit, Coupon }
import ./calendar { Span }
import ./coupons
import ./logged_hours
import ./logs { History, LogProblem, Logs }
import ./months { Month }
import ./outages { Outage }
import ./readings { Entry }
import ./records { Record }

pub data Report {
  audit: Audit,
  // One for each month of the audit, in order.
  months: List<Month>,
  // One for each of those months and each listed rectifier with a day in service in it, and one for
  // each unlisted rectifier that counts against a month. They're in order of month, and then of
  // name.
  records: List<Record>,
  // Every outage that touches those months, in order of their starts.
  outages: List<Outage>,
  // Every reading in the monitors' files, whatever its month, in order of file and line.
  readings: List<Entry>,
  log_problems: List<LogProblem>,
}

pub fn settle(audit: Audit, logs: Logs, take readings: List<Entry>) -> Report {
  proved require audit.lists_required_coupons(), are_paired_with(readings, audit, logs)
  claim result.readings == old readings and result.log_problems == logs.problems
  claim is_settled_from(result, audit, logs)
  claim has_records_from(result, audit, logs)

  // The harm, in terms of the logs alone: no rectifier went without current for more than the
  // allowed hours in a stretch of its service that touches a protected month, wherever that began
  // or ended.
  claim every month in result.months {
    every rectifier, _ in audit.targets {
      if month.is_protected {
        is_never_out_too_long(
          audit,
          rectifier,
          logs.history(rectifier),
          calendar.span_of(month.month),
        )
      }
    }
  }

  claim every month in result.months { month.is_within_its_hours() }
  claim every record in result.records { record.is_sound() }
  claim every month in result.months { agrees_with(month, result.records, audit) }

  found = outages.find_all(audit, logs)
  counting = coupons.counting_readings(audit, logs, readings)
  var verdicts = List<Month>(), by_rectifier = List<Record>()
  all_months = audit.months()
  for at, month in all_months {
    invariant verdicts.size == at and every done, verdict in verdicts {
      verdict.month == all_months[done] and is_month_settled(verdict, audit, logs, found, readings)
    }

    invariant every record in by_rectifier {
      all_months.has(record.month) and is_record_settled(record, audit, logs, found, readings)
    }

    invariant every done in 0..at { has_records_for(by_rectifier, audit, logs, all_months[done]) }

    results = coupons.results_of(audit, month, counting.get(month) else [])
    verdict = months.judge(audit, logs, found, results, month)
    own_records = records.judge_all(audit, logs, found, results, month)

    spec counted = coupons.counting_in(audit, logs, readings, month)
    prove coupons.are_results(results, audit, month, counted)
    proof coupons.results_show_failures(results, audit, month, counted)
    prove is_month_settled(verdict, audit, logs, found, readings)
    prove every record in own_records {
      is_record_settled(record, audit, logs, found, readings)
    } by {
      records.judged_record_is_settled(record, audit, logs, found, results, counted)
    }

    verdicts.push(verdict)
    by_rectifier.append(own_records)
  }

  prove every verdict in verdicts { agrees_with(verdict, by_rectifier, audit) } by {
    month_agrees_with_records(verdict, by_rectifier, audit, logs, found, readings)
  }

  Report {
    audit,
    months: verdicts,
    records: by_rectifier,
    outages: found,
    readings,
    log_problems: logs.problems,
  }
}

// Says that the report's months and outages are the ones that the logs give.
pub spec fn is_settled_from(report: Report, audit: Audit, logs: Logs) -> Bool {
  identical(report.audit, audit)
    and report.months.map(month => month.month) == audit.months()
    and outages.are_found(report.outages, audit, logs)
    and (every outage in report.outages {
      outages.is_described_truly(outage, audit, logs.history(outage.rectifier))
    })
    and every month in report.months {
      is_month_settled(month, audit, logs, report.outages, report.readings)
    }
}

spec fn is_month_settled(
  month: Month,
  audit: Audit,
  logs: Logs,
  found: [Outage],
  entries: [Entry],
) -> Bool {
  span = calendar.span_of(month.month)
  counting = coupons.counting_in(audit, logs, entries, month.month)
  month.is_within_its_hours()
    and month.outage_hours == months.hours_covered(found, span)
    and month.reasons.size > 0
    and month.is_protected
      == (months.meets_rule(audit, logs, found, span)
        and every coupon: Coupon { not coupons.is_failing(coupon, audit, month.month, counting) })
}

// Says that the report's records are the ones that the logs and its readings give.
pub spec fn has_records_from(report: Report, audit: Audit, logs: Logs) -> Bool {
  (every record in report.records {
    audit.months().has(record.month)
      and is_record_settled(record, audit, logs, report.outages, report.readings)
  }) and every month in report.months { has_records_for(report.records, audit, logs, month.month) }
}

spec fn is_record_settled(
  record: Record,
  audit: Audit,
  logs: Logs,
  found: [Outage],
  entries: [Entry],
) -> Bool {
  span = calendar.span_of(record.month)
  counting = coupons.counting_in(audit, logs, entries, record.month)
  audit.period().covers(span)
    and record.is_sound()
    and records.is_due(audit, logs, record.rectifier, record.month)
    and records.is_settled_from(record, audit, logs, counting)
    and record.is_protected
      == records.meets_rule(audit, found, counting, record.rectifier, record.month)
}

spec fn has_records_for(all_records: [Record], audit: Audit, logs: Logs, month: YearMonth) -> Bool {
  every name: Text {
    if records.is_due(audit, logs, name, month) {
      any record in all_records { record.month == month and record.rectifier == name }
    }
  }
}

pub spec fn agrees_with(month: Month, all_records: [Record], audit: Audit) -> Bool {
  month.is_protected
    == (months.is_served(audit, calendar.span_of(month.month)) and every record in all_records {
      if record.month == month.month { record.is_protected }
    })
}

spec fn are_paired_with(entries: [Entry], audit: Audit, logs: Logs) -> Bool {
  every entry in entries { readings.follows_from(entry.outcome, audit, logs) }
}

proof fn month_agrees_with_records(
  month: Month,
  all_records: [Record],
  audit: Audit,
  logs: Logs,
  found: [Outage],
  entries: [Entry],
) {
  require audit.lists_required_coupons(), are_paired_with(entries, audit, logs)
  require outages.are_found(found, audit, logs)
  require is_month_settled(month, audit, logs, found, entries)
  require every record in all_records { is_record_settled(record, audit, logs, found, entries) }
  require has_records_for(all_records, audit, logs, month.month)
  claim agrees_with(month, all_records, audit)

  coupons.failing_coupons_are_listed(audit, logs, entries, month.month)
}

pub spec fn is_never_out_too_long(
  audit: Audit,
  rectifier: Str,
  history: History,
  month: Span,
) -> Bool {
  every stretch: Span {
    if stretch.overlaps(month) and outages.was_out(audit, rectifier, history, stretch) {
      stretch.hours() <= audit.allowed_hours
    }
  }
}

// The harm, for one rectifier: its record is protected although it went without current for too
// long, or although a coupon read badly while it ran and nothing was to be tolerated.
pub proof fn protected_record_hides_nothing(
  report: Report,
  audit: Audit,
  logs: Logs,
  record: Record,
) {
  spec history = logs.history(record.rectifier)
  spec span = calendar.span_of(record.month)

  require is_settled_from(report, audit, logs), has_records_from(report, audit, logs)
  require report.records.has(record), record.is_protected

  claim is_never_out_too_long(audit, record.rectifier, history, span)
  claim every entry in report.readings {
    if audit.criterion is some(criterion)
        and criterion.tolerance_percent == 0
        and entry.outcome is :paired(reading, _)
        and reading.rectifier == record.rectifier
        and span.has(calendar.hour_of(reading.time, audit.utc_offset))
        and logged_hours.was_running(
          audit,
          record.rectifier,
          history,
          calendar.hour_of(reading.time, audit.utc_offset),
        ) {
      reading.potential <= criterion.millivolts or reading.potential.units < -5_000_000
    }
  }

  counting = coupons.counting_in(audit, logs, report.readings, record.month)
  prove records.meets_rule(audit, report.outages, counting, record.rectifier, record.month)
  allowed_outages_are_short(audit, record.rectifier, history, report.outages, span)
  prove every reading in counting {
    if audit.criterion is some(criterion)
        and criterion.tolerance_percent == 0
        and reading.rectifier == record.rectifier {
      reading.potential <= criterion.millivolts
    }
  } by {
    coupons.one_miss_fails(audit, record.month, counting, reading)
  }
}

proof fn allowed_outages_are_short(
  audit: Audit,
  rectifier: Text,
  history: History,
  found: [Outage],
  month: Span,
) {
  require audit.period().covers(month), outages.accounts_for(found, audit, rectifier, history)
  require every outage in found {
    if outage.rectifier == rectifier and outage.span.overlaps(month) {
      months.is_allowed(outage, audit)
    }
  }

  claim is_never_out_too_long(audit, rectifier, history, month)
}

// One rectifier's dates never change another's record.
pub proof fn record_ignores_other_dates(report: Report, other: Report, logs: Logs, record: Record) {
  require is_settled_from(report, report.audit, logs), has_records_from(report, report.audit, logs)
  require is_settled_from(other, other.audit, logs), has_records_from(other, other.audit, logs)
  require report.audit.treats_alike(other.audit, record.rectifier),
    report.readings == other.readings
  require report.records.has(record)

  claim any twin in other.records {
    twin.month == record.month and twin.rectifier == record.rectifier
  } by {
    prove other.audit.months() == report.audit.months()
    prove other.months.map(month => month.month).has(record.month)
    prove any month in other.months { month.month == record.month }
    prove has_records_for(other.records, other.audit, logs, record.month)
    prove records.is_due(other.audit, logs, record.rectifier, record.month)
  }

  claim every twin in other.records {
    if twin.month == record.month and twin.rectifier == record.rectifier {
      twin.is_protected == record.is_protected and records.have_same_figures(record, twin)
    }
  } by {
    records.figures_ignore_other_dates(
      record, twin, report.audit, other.audit, logs, report.readings,
    )
    verdict_ignores_other_dates(report, other, logs, record.rectifier, record.month)
    verdict_ignores_other_dates(other, report, logs, record.rectifier, record.month)
  }
}

proof fn verdict_ignores_other_dates(
  report: Report,
  other: Report,
  logs: Logs,
  rectifier: Text,
  month: YearMonth,
) {
  spec counting = coupons.counting_in(report.audit, logs, report.readings, month)
  spec other_counting = coupons.counting_in(other.audit, logs, other.readings, month)

  require is_settled_from(report, report.audit, logs), is_settled_from(other, other.audit, logs)
  require report.audit.treats_alike(other.audit, rectifier), report.readings == other.readings
  require report.audit.period().covers(calendar.span_of(month))

  claim if records.meets_rule(other.audit, other.outages, other_counting, rectifier, month) {
    records.meets_rule(report.audit, report.outages, counting, rectifier, month)
  }

  if records.meets_rule(other.audit, other.outages, other_counting, rectifier, month) {
    prove every outage in report.outages {
      if outage.rectifier == rectifier and outage.span.overlaps(calendar.span_of(month)) {
        months.is_allowed(outage, report.audit)
      }
    } by {
      outages.outage_ignores_other_dates(
        outage,
        report.audit,
        other.audit,
        logs.history(rectifier),
        other.outages,
      )
    }

    prove every coupon: Coupon {
      if coupon.rectifier == rectifier {
        not coupons.is_failing(coupon, report.audit, month, counting)
      }
    } by {
      coupons.result_ignores_other_dates(
        report.audit, other.audit, logs, month, report.readings, coupon,
      )
    }
  }
}
