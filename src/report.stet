// The settled record of an audit.

import ./audit { Audit }
import ./calendar { Span }
import ./coupons
import ./logs { History, LogProblem, Logs }
import ./months { Month }
import ./outages { Outage }
import ./readings { Entry }
import ./records { Record }

pub data Report {
  audit: Audit,
  // One for each month of the audit, in order.
  months: List<Month>,
  // One for each of those months and each listed rectifier, and one for each unlisted rectifier
  // that counts against a month. They're in order of month, and then of name.
  records: List<Record>,
  // Every outage that touches those months, in order of their starts.
  outages: List<Outage>,
  // Every reading in the monitors' files, whatever its month, in order of file and line.
  readings: List<Entry>,
  log_problems: List<LogProblem>,
}

pub fn settle(audit: Audit, logs: Logs, take readings: List<Entry>) -> Report {
  claim result.readings == old readings and result.log_problems == logs.problems
  claim is_settled_from(result, audit, logs)

  // The harm, in terms of the logs alone: no rectifier went without current for more than the
  // allowed hours in a stretch that touches a protected month, wherever that began or ended.
  claim every month in result.months {
    every rectifier, _ in audit.targets {
      if month.is_protected {
        is_never_out_too_long(
          audit,
          rectifier,
          logs.history(rectifier),
          calendar.span_of(month.month),
        )
      }
    }
  }

  claim every month in result.months { month.is_within_its_hours() }

  found = outages.find_all(audit, logs)
  counting = coupons.counting_readings(audit, logs, readings)
  var verdicts = List<Month>(), by_rectifier = List<Record>()
  for month in audit.months() {
    results = coupons.results_of(audit, counting.get(month) else [])
    verdicts.push(months.judge(audit, logs, found, results, month))
    by_rectifier.append(records.judge_all(audit, logs, found, results, month))
  }

  Report {
    audit,
    months: verdicts,
    records: by_rectifier,
    outages: found,
    readings,
    log_problems: logs.problems,
  }
}

// Says that the report's months and outages are the ones that the logs give.
pub spec fn is_settled_from(report: Report, audit: Audit, logs: Logs) -> Bool {
  identical(report.audit, audit)
    and report.months.map(month => month.month) == audit.months()
    and (every outage in report.outages {
      audit.targets.has(outage.rectifier)
        and outages.was_out(audit, outage.rectifier, logs.history(outage.rectifier), outage.span)
        and outages.is_described_truly(outage, audit, logs.history(outage.rectifier))
    })
    and (every rectifier, _ in audit.targets {
      outages.accounts_for(report.outages, audit, rectifier, logs.history(rectifier))
    })
    and every month in report.months {
      month.outage_hours == months.hours_covered(report.outages, calendar.span_of(month.month))
        and month.reasons.size > 0
        and month.is_protected
          == months.meets_rule(audit, logs, report.outages, calendar.span_of(month.month))
    }
}

pub spec fn is_never_out_too_long(
  audit: Audit,
  rectifier: Str,
  history: History,
  month: Span,
) -> Bool {
  every stretch: Span {
    if stretch.overlaps(month) and outages.was_out(audit, rectifier, history, stretch) {
      stretch.hours() <= audit.allowed_hours
    }
  }
}
