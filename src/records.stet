// Gives each rectifier its own record of a month.

import time { YearMonth }
import ./audit { Audit, TargetAmps }
import ./calendar { Hour, Span }
import ./coupons { CouponResult }
import ./logs { History, Logs }
import ./months { Reason }
import ./outages { Outage }

pub data Record {
  month: YearMonth,
  rectifier: Text,
  // These count only this month's hours, and no hour is in both.
  outage_hours: Int,
  drifting_hours: Int,
  // In order of name. There are none if the audit has no criterion.
  coupons: List<CouponResult>,
  is_protected: Bool,
  // There's always at least one.
  reasons: List<Reason>,
}

// Returns the month's records, in order of name. `all_outages` are those of every rectifier, in any
// month, and `results` are this month's.
pub fn judge_all(
  audit: Audit,
  logs: Logs,
  all_outages: [Outage],
  results: [CouponResult],
  month: YearMonth,
) -> List<Record> {
  span = calendar.span_of(month)
  outages_by_name =
    all_outages.filter(outage => outage.span.overlaps(span)).group_by(outage => outage.rectifier)
  results_by_name = results.group_by(judged => judged.coupon.rectifier)
  names = audit.targets.keys() + months.unlisted_rectifiers(audit, logs, span)
  names.sorted().map(name => {
    own_outages = outages_by_name.get(name) else []
    judge(audit, logs, name, own_outages, results_by_name.get(name) else [], month)
  })
}

// `own_outages` are the rectifier's that touch the month.
fn judge(
  audit: Audit,
  logs: Logs,
  rectifier: Str,
  own_outages: [Outage],
  own_results: [CouponResult],
  month: YearMonth,
) -> Record {
  target = audit.targets.get(rectifier) else return record_of_unlisted(rectifier, month)
  span = calendar.span_of(month)
  objections = own_outages.filter_map(outage => months.objection_to(outage, audit.allowed_hours))
    + months.failures_in(own_results)
  is_protected = objections.is_empty()
  Record {
    month,
    rectifier,
    outage_hours: months.count_outage_hours(own_outages, span),
    drifting_hours: count_drifting_hours(audit, logs, rectifier, target, span),
    coupons: own_results,
    is_protected,
    reasons: if is_protected { [months.approval_of(own_outages)] } else { objections },
  }
}

fn record_of_unlisted(rectifier: Str, month: YearMonth) -> Record {
  Record {
    month,
    rectifier,
    outage_hours: 0,
    drifting_hours: 0,
    coupons: [],
    is_protected: false,
    reasons: [:unlisted_rectifier(rectifier)],
  }
}

fn count_drifting_hours(
  audit: Audit,
  logs: Logs,
  rectifier: Str,
  target: TargetAmps,
  span: Span,
) -> Int {
  history = logs.histories.get(rectifier) else return 0
  var count = 0
  for hour in span.start..span.end {
    extremes = history.whole_rows.get(hour) else continue
    is_steady = audit.state_of(target, extremes.lowest.amps) == :steady
      and audit.state_of(target, extremes.highest.amps) == :steady
    if not is_steady and outages.is_running(audit, logs, rectifier, hour) { count += 1 }
  }

  count
}
