// Compares coupons' results, and the verdicts that follow, with a slow model of README.md's rules.

import csv
import random
import rectifier { Audit, Coupon, CouponResult, Criterion, Folders, Millivolts, Reason, Report }
import ./support/world { Spot, Unit, World }

with rectifier

// In byte order.
table Name | text: Str {
  tenth    | "C10"
  second   | "C2"
}

// Potentials are in microvolts.
table Level          | microvolts: Int {
  usual              | -850_000
  strict             | -950_000
  beyond_error_codes | -6_000_000
}

table Tolerance | percent: Int {
  zero          | 0
  below_a_third | 33
  above_a_third | 34
  half          | 50
  whole         | 100
}

type Step = Int where -1 <= it <= 1
type Potential = good | reversed | near_criterion(Step) | near_error_codes(Step)

// Each of a visit's readings is in the first or the last second of the same hour.
data Visit { unit: Unit, name: Name, spot: Spot, readings: List<(Bool, Potential)> }
  where readings.size <= 4

data Survey {
  level: Level,
  tolerance: Tolerance,
  must_report: List<(Unit, Name)>,
  visits: List<Visit>,
}

data Taken { unit: Unit, name: Name, hour: Int, is_last_second: Bool, microvolts: Int }

fn Survey.taken(self, site: World) -> List<Taken> {
  @visits.flat_map(visit => visit.readings.map(((is_last_second, potential)) => Taken {
    unit: visit.unit,
    name: visit.name,
    hour: site.hour_at(visit.spot),
    is_last_second,
    microvolts: match potential {
      :good => -1_000_000
      :reversed => 200_000
      :near_criterion(step) => @level.microvolts + step
      :near_error_codes(step) => -5_000_000 + step
    },
  }))
}

fn coupon_of(unit: Unit, name: Name) -> Coupon { Coupon { rectifier: unit.name, name: name.text } }

fn Survey.audit(self, site: World) -> Audit {
  criterion = Criterion {
    millivolts: Millivolts.units(@level.microvolts),
    tolerance_percent: @tolerance.percent,
    must_report: @must_report.map(((unit, name)) => coupon_of(unit, name)),
  }

  Audit { ..site.audit(), criterion }
}

fn Survey.result(self, site: World, month: Int, unit: Unit, name: Name) -> CouponResult? {
  var by_moment = Map<(Int, Bool), Int>()
  for taken in @taken(site) {
    if taken.unit != unit or taken.name != name { continue }
    if not (site.month_start(month) <= taken.hour < site.month_start(month + 1)) { continue }
    if not site.is_running(unit, taken.hour) or taken.microvolts < -5_000_000 { continue }
    edit kept = by_moment.get_or_insert((taken.hour, taken.is_last_second), taken.microvolts)
    kept = max(kept, taken.microvolts)
  }

  counted = by_moment.values()
  if counted.is_empty() and not @must_report.has((unit, name)) { return none }
  missed = counted.count(microvolts => microvolts > @level.microvolts)
  CouponResult {
    coupon: coupon_of(unit, name),
    counted: counted.size,
    missed,
    least_negative: counted.max().map(microvolts => Millivolts.units(microvolts)),
    has_failed: counted.is_empty() or missed > counted.size * @tolerance.percent / 100,
  }
}

fn upload(site: World, readings: [Taken]) {
  Folders.monitors = Map()
  for taken in readings {
    moment = site.start() + 1h * taken.hour + if taken.is_last_second { 3599s } else { 0s }
    Folders.upload(taken.name.text, taken.unit.name, "{moment}", Millivolts.units(taken.microvolts))
  }
}

fn reasons_after(was_protected: Bool, reasons: [Reason], results: [CouponResult]) -> List<Reason> {
  failures = results.filter(judged => judged.has_failed).map(judged => Reason.coupon_failed(judged))
  if was_protected and not failures.is_empty() { failures } else { reasons + failures }
}

// Returns what a report with no criterion should become, given the survey's.
fn Survey.applied_to(self, site: World, take report: Report) -> Report {
  report.audit = @audit(site)
  var records_done = 0
  for index in 0..site.month_count {
    var all_results = List<CouponResult>()
    for unit in Unit.all {
      if site.hours_in_service(unit, index) == 0 { continue }
      results = Name.all.filter_map(name => @result(site, index, unit, name))
      all_results += results

      edit record = report.records[records_done]
      records_done += 1
      expect record.coupons.is_empty()
      record.reasons = reasons_after(record.is_protected, record.reasons, results)
      if results.any(judged => judged.has_failed) { record.is_protected = false }
      record.coupons = results
    }

    edit month = report.months[index]
    month.reasons = reasons_after(month.is_protected, month.reasons, all_results)
    if all_results.any(judged => judged.has_failed) { month.is_protected = false }
  }

  report
}

test "a criterion adds the model's results, and changes only verdicts and reasons" (
  site: World,
  survey: Survey,
) {
  set_time_limit(120s)
  logs = site.logs()
  Folders.logs = logs.files
  upload(site, survey.taken(site))
  report = rectifier.reconcile(survey.audit(site))
  expect report == survey.applied_to(site, rectifier.reconcile(site.audit()))

  rows = csv.rows(rectifier.summary_by_rectifier_of(report), ',')
  expect rows.size == 1 + report.records.size
  for index, record in report.records {
    expect rows[index + 1] == [
      "{record.month}",
      record.rectifier,
      if record.is_protected { "protected" } else { "not protected" },
      "{record.hours_in_service}",
      "{record.outage_hours}",
      "{record.drifting_hours}",
      "{record.coupons.size}",
      "{record.reasons.count(reason => reason is :coupon_failed(_))}",
      "{logs.unreadable_lines}",
      record.reasons.map(reason => "{reason}").join("; "),
    ]
  }
}

test "repeating and reordering readings changes no record" (
  site: World,
  survey: Survey,
  seed: u64,
) {
  set_time_limit(120s)
  Folders.logs = site.logs().files
  var readings = survey.taken(site)
  upload(site, readings)
  report = rectifier.reconcile(survey.audit(site))

  var generator = random.new(seed)
  readings += readings.filter(taken => taken.hour % 2 == 0)
  generator.shuffle(edit readings)
  upload(site, readings)
  expect rectifier.reconcile(survey.audit(site)).records == report.records
}

test "one rectifier's dates don't change another's records, or any reading or log problem" (
  site: World,
  survey: Survey,
  unit: Unit,
) {
  set_time_limit(120s)
  Folders.logs = site.logs().files
  upload(site, survey.taken(site))
  var audit = survey.audit(site)
  dated = rectifier.reconcile(audit)
  audit.service.retain((name, _) => name != unit.name)
  undated = rectifier.reconcile(audit)

  expect dated.records.filter(record => record.rectifier != unit.name)
    == undated.records.filter(record => record.rectifier != unit.name)
  expect dated.readings == undated.readings and dated.log_problems == undated.log_problems
}
