// Months with days on which no rectifier was in service.

import rectifier { Audit, Service }
import ../src/samples { day, january }
import ./support/bytes { report_of }
import ./support/healthy_february {
  audit_of_both, failing_upload, february_audit, good_log, run_both,
}
import ./support/reports { said, verdict_of }

with rectifier

// R1 retires on 1 February.
fn replaced_on(first_day: Str) -> Audit {
  service: Map<Text, Service> = Map.of_pairs([
    ("R1", Service { last_day: day("2026-02-01") }),
    ("R2", Service { first_day: day(first_day) }),
  ])

  Audit { ..audit_of_both(), service }
}

fn with_r1_serving(dates: Service) -> Audit {
  Audit { ..february_audit(), service: Map.of_pairs([("R1", dates)]) }
}

test "the days between two rectifiers spoil the month, but are nobody's outage" {
  run_both()
  report = rectifier.reconcile(replaced_on("2026-02-28"))
  expect rectifier.summary_of(report).lines()[1]
    == "2026-02,not protected,672,0,24,0,0,0,0,0,no rectifier was in service for 624 of its hours"
  expect report.outages.is_empty()
  expect report.records.map(record => (record.is_protected, record.hours_in_service))
    == [(true, 24), (true, 24)]
}

test "one day with no rectifier is enough, whatever the allowed hours" {
  run_both()
  report = rectifier.reconcile(Audit { ..replaced_on("2026-02-03"), allowed_hours: each(24, 9999) })
  expect verdict_of(report) == (false, 0)
  expect said(report.months[0].reasons) == ["no rectifier was in service for 24 of its hours"]
}

test "a rectifier may take over on the day after another's last" {
  run_both()
  report = rectifier.reconcile(replaced_on("2026-02-02"))
  expect verdict_of(report) == (true, 0) and report.months[0].reasons == [:no_outage]
}

test "no month is protected after the only rectifier's last day" {
  retired = with_r1_serving(Service { last_day: day("2025-12-31") })
  report = rectifier.reconcile(Audit { ..retired, first_month: january })
  expect report.records.is_empty() and report.outages.is_empty()
  expect report.months.map(month => (month.is_protected, said(month.reasons))) == [
    (false, ["no rectifier was in service for 744 of its hours"]),
    (false, ["no rectifier was in service for 672 of its hours"]),
  ]
}

test "the hours with no rectifier come before a month's other reasons" {
  installed = with_r1_serving(Service { first_day: day("2026-02-10") })
  reasons = report_of(good_log(), failing_upload, installed).months[0].reasons
  expect "{reasons[0]}" == "no rectifier was in service for 216 of its hours"
  expect reasons is [_, :coupon_failed(c1)] and c1.counted == 1 and c1.missed == 1
}
