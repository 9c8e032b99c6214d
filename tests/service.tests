// Rectifiers that are installed or retired. Unless a test says otherwise, only R2 has dates.

import csv
import rectifier { Audit, Coupon, CouponResult, Criterion, Folders, Report, Service }
import time { YearMonth }
import ../src/samples { day, january }
import ./support/bytes { report_of }
import ./support/healthy_february {
  audit_of_both, change_rows, failing_upload, february_audit, good_log, log_start, on_the_10th, run,
  run_both,
}
import ./support/reports { hours_of, outages_of, record_verdicts_of, said, verdict_of }

with rectifier

const april = YearMonth { year: 2026, month: 4 }

const c1 = Coupon { rectifier: "R2", name: "C1" }

const in_may = "2026-05-03T00:00:00Z"

// The times are R2's.
fn run_r1_and_r2(first: Str, end: Str = in_may) {
  run("R1", log_start, in_may)
  run("R2", first, end)
}

fn dated(dates: Service, name: Str = "R2") -> Audit {
  Audit { ..audit_of_both(), service: Map.of_pairs([(name, dates)]) }
}

fn installed(first_day: Str) -> Audit { dated(Service { first_day: day(first_day) }) }

fn retired(last_day: Str) -> Audit { dated(Service { last_day: day(last_day) }) }

fn hours_in_service_of(report: Report) -> List<(Text, Int)> {
  report.records.map(record => ("{record.month} {record.rectifier}", record.hours_in_service))
}

fn known_ends_of(report: Report) -> List<(Bool, Bool)> {
  report.outages.map(outage => (outage.is_start_known, outage.is_end_known))
}

test "the days before a rectifier was installed are no outage" {
  run_r1_and_r2(on_the_10th("09:00"))
  report = rectifier.reconcile(dated(Service { first_day: day("2026-02-10") }, each("R2", " R2 ")))
  expect outages_of(report) == ["R2 was out for 9 hours (9 unlogged) from 2026-02-10T00:00:00Z"]
  expect known_ends_of(report) == [(true, true)]
  expect verdict_of(report) == (true, 9) and report.months[0].hours == 672
  expect rectifier.summary_by_rectifier_of(report).lines()[1..] == [
    "2026-02,R1,protected,672,0,0,0,0,0,no outage",
    `2026-02,R2,protected,456,9,0,0,0,0,"the longest outage was 9 hours, which is allowed"`,
  ]

  expect verdict_of(rectifier.reconcile(audit_of_both())) == (false, 225)
}

test "an outage from the first hour of service may last the allowed hours, and no longer" {
  (first_row, hours, is_protected) = each(("00:00", 24, true), ("01:00", 25, false))
  run_r1_and_r2("2026-02-11T{first_row}:00Z")
  report = rectifier.reconcile(installed("2026-02-10"))
  expect report.outages.map(outage => outage.hours()) == [hours]
  expect verdict_of(report) == (is_protected, hours)
  expect record_verdicts_of(report) == [("2026-02 R1", true), ("2026-02 R2", is_protected)]
}

test "the days after a rectifier was retired are no outage, even if its logger goes on" {
  run_r1_and_r2(log_start, "2026-03-10T15:00:00Z")
  goes_on = each(false, true)
  if goes_on {
    Folders.log("R2", "2026-03-10T15:00:00Z", hours: 9 + 24 * 51, amps: 0.0)
  }

  report = rectifier.reconcile(Audit { ..retired("2026-03-10"), last_month: april })
  unlogged = if goes_on { "" } else { " (9 unlogged)" }
  expect outages_of(report) == ["R2 was out for 9 hours{unlogged} from 2026-03-10T15:00:00Z"]
  expect known_ends_of(report) == [(true, true)]
  expect report.months.map(month => (month.is_protected, month.outage_hours))
    == [(true, 0), (true, 9), (true, 0)]
  expect hours_in_service_of(report) == [
    ("2026-02 R1", 672),
    ("2026-02 R2", 672),
    ("2026-03 R1", 744),
    ("2026-03 R2", 240),
    ("2026-04 R1", 720),
  ]
}

test "days in service are by the audit's clock" {
  run_r1_and_r2(on_the_10th("06:00"), "2026-02-11T06:00:00Z")
  one_day = dated(Service { first_day: day("2026-02-10"), last_day: day("2026-02-10") })
  report = rectifier.reconcile(Audit { ..one_day, utc_offset: -6h })
  expect report.outages.is_empty() and report.records[1].is_protected
  expect report.records[1].hours_in_service == 24

  in_utc = rectifier.reconcile(one_day)
  expect outages_of(in_utc) == ["R2 was out for 6 hours (6 unlogged) from 2026-02-10T00:00:00Z"]
  expect in_utc.records[1].reasons == [:outages_within_allowance(6)]
}

test "a first day before the logs and the audit doesn't show where an outage began" {
  run_r1_and_r2("2026-02-01T05:00:00Z")
  report = rectifier.reconcile(installed(each("0000-01-01", "2020-06-01", "2026-01-31")))
  expect outages_of(report)
    == ["R2 was out for at least 5 hours (5 unlogged) from 2026-02-01T00:00:00Z"]
  expect known_ends_of(report) == [(false, true)] and verdict_of(report) == (false, 5)

  from_the_1st = rectifier.reconcile(installed("2026-02-01"))
  expect known_ends_of(from_the_1st) == [(true, true)] and verdict_of(from_the_1st) == (true, 5)
}

test "a last day after the logs and the audit doesn't show where an outage ended" {
  run_r1_and_r2(log_start, "2026-02-28T19:00:00Z")
  report = rectifier.reconcile(retired(each("2026-03-01", "9999-12-31")))
  expect known_ends_of(report) == [(true, false)] and verdict_of(report) == (false, 5)

  to_the_28th = rectifier.reconcile(retired("2026-02-28"))
  expect known_ends_of(to_the_28th) == [(true, true)] and verdict_of(to_the_28th) == (true, 5)
}

test "an outage's unlogged hours are those of the part that's left" {
  run_r1_and_r2(log_start)
  change_rows("R2", "2026-02-09T10:00:00Z", 10, none)
  change_rows("R2", "2026-02-09T20:00:00Z", 7, 0.0)
  change_rows("R2", on_the_10th("03:00"), 2, none)
  expect outages_of(rectifier.reconcile(installed("2026-02-10")))
    == ["R2 was out for 5 hours (2 unlogged) from 2026-02-10T00:00:00Z"]
  expect outages_of(rectifier.reconcile(retired("2026-02-09")))
    == ["R2 was out for 14 hours (10 unlogged) from 2026-02-09T10:00:00Z"]
}

test "an outage isn't listed if the part that's left is outside the audit's months" {
  run_r1_and_r2(log_start, "2026-01-31T15:00:00Z")
  run("R2", "2026-03-01T09:00:00Z", in_may)
  report = rectifier.reconcile(each(retired("2026-01-31"), installed("2026-03-01")))
  expect report.outages.is_empty() and verdict_of(report) == (true, 0)
}

test "an outage that began in service the month before still counts in full" {
  run_r1_and_r2("2026-01-20T00:00:00Z", "2026-01-20T01:00:00Z")
  run("R2", "2026-02-01T01:00:00Z", in_may)
  report = rectifier.reconcile(installed("2026-01-31"))
  expect outages_of(report) == ["R2 was out for 25 hours (25 unlogged) from 2026-01-31T00:00:00Z"]
  expect verdict_of(report) == (false, 1)
}

test "hours outside its service don't drift, and their readings are flagged but don't count" {
  run_r1_and_r2("2026-02-08T00:00:00Z")
  change_rows("R2", "2026-02-08T00:00:00Z", 48, 5.0)
  Folders.upload("C1", "R2", "2026-02-09T12:00:00Z", -600.0)
  Folders.upload("C1", "R2", on_the_10th("12:00"), -900.0)

  report = rectifier.reconcile(installed("2026-02-10"))
  expect report.readings.map(entry => "{entry}") == [
    "fake.csv:2: C1 was read with R2 drifting at 5.000 A",
    "fake.csv:3: C1 was read with R2 steady at 10.000 A",
  ]
  expect report.readings.map(entry => entry.is_flagged()) == [true, false]
  expect report.records[1].is_protected and hours_of(report) == [(0, 0), (0, 0)]
  expect report.records[1].coupons == [
    CouponResult { coupon: c1, counted: 1, missed: 0, least_negative: -900.0, has_failed: false },
  ]
  expect csv.rows(rectifier.summary_of(report), ',')[1][5..9] == ["2", "0", "1", "0"]
}

test "a log's problems are listed even outside its rectifier's service" {
  run_r1_and_r2(log_start)
  Folders.logs["more.csv"] = """
    rectifier,time,amps,volts
    R2,2026-02-05T00:00Z,65535,24
    R2,2026-02-05T01:00Z,0,
    """

  report = rectifier.reconcile(installed("2026-02-10"))
  expect report.log_problems.size == 3 and verdict_of(report) == (true, 0)
  expect report.log_problems == rectifier.reconcile(audit_of_both()).log_problems
}

test "a coupon only has to report in months in which its rectifier has a day in service" {
  run_r1_and_r2(log_start)
  Folders.upload("C1", "R2", "2026-03-02T00:00:00Z", -900.0)
  Folders.upload("C1", "R2", "2026-04-02T00:00:00Z", -500.0)
  one_day = dated(Service { first_day: day("2026-03-01"), last_day: day("2026-03-01") })
  criterion = Criterion { millivolts: -850.0, must_report: [c1] }

  report = rectifier.reconcile(Audit { ..one_day, last_month: april, criterion })
  expect report.months.map(month => said(month.reasons))
    == [["no outage"], ["coupon C1 of R2 failed, as no reading counted"], ["no outage"]]
  expect record_verdicts_of(report)
    == [("2026-02 R1", true), ("2026-03 R1", true), ("2026-03 R2", false), ("2026-04 R1", true)]
}

test "the first and last hours of service count, and the hours beside them don't" {
  run_r1_and_r2(log_start)
  change_rows("R2", "2026-02-09T23:00:00Z", 26, 5.0)
  Folders.upload("C1", "R2", "2026-02-09T23:59:59Z", -500.0)
  Folders.upload("C1", "R2", on_the_10th("00:00"), -900.0)
  Folders.upload("C1", "R2", "2026-02-10T23:59:59Z", -900.0)
  Folders.upload("C1", "R2", "2026-02-11T00:00:00Z", -500.0)

  one_day = dated(Service { first_day: day("2026-02-10"), last_day: day("2026-02-10") })
  report = rectifier.reconcile(one_day)
  expect hours_of(report) == [(0, 0), (0, 24)]
  expect report.records[1].coupons.map(judged => (judged.counted, judged.missed)) == [(2, 0)]
}

test "a service may span the whole calendar, and a reading beyond its ends doesn't count" {
  (time, utc_offset) = each(("0000-01-01T00:00Z", -23h), ("9999-12-31T23:59:59Z", 23h))
  Folders.logs["a.csv"] = "rectifier,time,amps,volts\nR2,{time},10,24"
  Folders.upload("C1", "R2", time, -500.0)
  month = day(time[..10]).year_month()
  whole_calendar = Service { first_day: day("0000-01-01"), last_day: day("9999-12-31") }
  report = rectifier.reconcile(Audit {
    ..dated(whole_calendar),
    first_month: month,
    last_month: month,
    utc_offset,
  })

  expect report.records.map(record => record.hours_in_service) == [744, 744]
  expect report.records.all(record => record.coupons.is_empty())
}

// Months with days on which no rectifier was in service.

test "a month with no rectifier in service has no records, and isn't protected" {
  audit = Audit { ..retired("2026-01-31"), targets: Map.of_pairs([("R2", 10.0)]) }
  report = rectifier.reconcile(audit)
  expect report.records.is_empty() and report.outages.is_empty()
  expect verdict_of(report) == (false, 0)
  expect report.months[0].reasons == [:no_rectifier_in_service(672)]

  summary = rectifier.summary_by_rectifier_of(report)
  expect summary.lines().size == 1
  Folders.logs["summary.csv"] = summary
  expect rectifier.reconcile(audit) == report
}

// R1 retires on 1 February.
fn replaced_on(first_day: Str) -> Audit {
  service: Map<Text, Service> = Map.of_pairs([
    ("R1", Service { last_day: day("2026-02-01") }),
    ("R2", Service { first_day: day(first_day) }),
  ])

  Audit { ..audit_of_both(), service }
}

fn with_r1_serving(dates: Service) -> Audit {
  Audit { ..february_audit(), service: Map.of_pairs([("R1", dates)]) }
}

test "the days between two rectifiers spoil the month, but are nobody's outage" {
  run_both()
  report = rectifier.reconcile(replaced_on("2026-02-28"))
  expect rectifier.summary_of(report).lines()[1]
    == "2026-02,not protected,672,0,24,0,0,0,0,0,no rectifier was in service for 624 of its hours"
  expect report.outages.is_empty()
  expect report.records.map(record => (record.is_protected, record.hours_in_service))
    == [(true, 24), (true, 24)]
}

test "one day with no rectifier is enough, whatever the allowed hours" {
  run_both()
  report = rectifier.reconcile(Audit { ..replaced_on("2026-02-03"), allowed_hours: each(24, 9999) })
  expect verdict_of(report) == (false, 0)
  expect said(report.months[0].reasons) == ["no rectifier was in service for 24 of its hours"]
}

test "a rectifier may take over on the day after another's last" {
  run_both()
  report = rectifier.reconcile(replaced_on("2026-02-02"))
  expect verdict_of(report) == (true, 0) and report.months[0].reasons == [:no_outage]
}

test "no month is protected after the only rectifier's last day" {
  retired = with_r1_serving(Service { last_day: day("2025-12-31") })
  report = rectifier.reconcile(Audit { ..retired, first_month: january })
  expect report.records.is_empty() and report.outages.is_empty()
  expect report.months.map(month => (month.is_protected, said(month.reasons))) == [
    (false, ["no rectifier was in service for 744 of its hours"]),
    (false, ["no rectifier was in service for 672 of its hours"]),
  ]
}

test "the hours with no rectifier come before a month's other reasons" {
  installed = with_r1_serving(Service { first_day: day("2026-02-10") })
  reasons = report_of(good_log(), failing_upload, installed).months[0].reasons
  expect "{reasons[0]}" == "no rectifier was in service for 216 of its hours"
  expect reasons is [_, :coupon_failed(judged)] and judged.counted == 1 and judged.missed == 1
}
