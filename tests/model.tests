// Compares the package, from files to report, with the slow model in support/world.tests.

import rectifier { Folders, Month, Outage, Reason, Record, Report }
import time { YearMonth }
import ./support/world { Spot, Unit, World }

with rectifier

data Visit { unit: Unit, spot: Spot, is_last_second: Bool }

fn hours_from(first: Int, end: Int) -> List<Int> {
  List.filled_by(end - first, index => first + index)
}

fn first_hour_of(outage: Outage, site: World) -> Int { (outage.start - site.start()) / 1h }

fn expect_outages(site: World, unit: Unit, report: Report) {
  outages = report.outages.filter(outage => outage.rectifier == unit.name)
  var listed = List<Int>()
  for outage in outages {
    first = first_hour_of(outage, site)
    expect outage.start == site.start() + 1h * first
    expect first < site.end() and first + outage.hours() > 0

    own_hours = hours_from(first, first + outage.hours())
    expect own_hours.all(hour => site.is_out(unit, hour))
    expect outage.unlogged_hours == own_hours.count(hour => site.is_unlogged(unit, hour))
    expect outage.is_start_known == not site.is_out(unit, first - 1)
    expect outage.is_end_known == not site.is_out(unit, first + outage.hours())
    listed += own_hours.filter(hour => 0 <= hour < site.end())
  }

  expect listed == hours_from(0, site.end()).filter(hour => site.is_out(unit, hour))
}

// `outages` are the report's, once they're known to agree with the model.
fn expect_month(site: World, index: Int, month: Month, outages: [Outage]) {
  (start, end) = (site.month_start(index), site.month_start(index + 1))
  expect "{month.month}" == site.month_name(index) and month.hours == end - start
  without_service = site.hours_without_service(index)
  expect month.is_protected
    == (without_service == 0 and not Unit.all.any(unit => site.has_long_outage(unit, index)))
  expect month.outage_hours
    == hours_from(start, end).count(hour => Unit.all.any(unit => site.is_out(unit, hour)))

  objections: List<Reason> = if without_service > 0 {
    [:no_rectifier_in_service(without_service)]
  } else {
    []
  }

  expect month.reasons == reasons_of(site, index, outages, objections)
  expect month.is_protected == (month.reasons is [:no_outage | :outages_within_allowance(_)])
}

// `reasons` are those that come before any outage's.
fn reasons_of(
  site: World,
  month: Int,
  outages: [Outage],
  take reasons: List<Reason> = [],
) -> List<Reason> {
  (start, end) = (site.month_start(month), site.month_start(month + 1))
  var longest = 0
  for outage in outages {
    first = first_hour_of(outage, site)
    if first >= end or first + outage.hours() <= start { continue }
    longest = max(longest, outage.hours())
    if outage.hours() > site.allowed {
      reasons.push(:outage_too_long(outage))
    } else if not outage.is_start_known or not outage.is_end_known {
      reasons.push(:outage_of_unknown_length(outage))
    }
  }

  if not reasons.is_empty() { return reasons }
  [if longest == 0 { :no_outage } else { :outages_within_allowance(longest) }]
}

fn record_of(site: World, month: Int, unit: Unit, outages: [Outage]) -> Record? {
  hours_in_service = site.hours_in_service(unit, month)
  if hours_in_service == 0 { return none }
  hours = hours_from(site.month_start(month), site.month_start(month + 1))
  Record {
    month: YearMonth.parse(site.month_name(month)) else panic("not a month"),
    rectifier: unit.name,
    hours_in_service,
    outage_hours: hours.count(hour => site.is_out(unit, hour)),
    drifting_hours: hours.count(
      hour => site.is_running(unit, hour) and site.state(unit, hour) == :drifting
    ),
    coupons: [],
    is_protected: not site.has_long_outage(unit, month),
    reasons: reasons_of(site, month, outages.filter(outage => outage.rectifier == unit.name)),
  }
}

test "verdicts, outages and log problems agree with the model" (site: World) {
  set_time_limit(120s)
  logs = site.logs()
  Folders.logs = logs.files
  report = rectifier.reconcile(site.audit())
  expect report.log_problems.map(problem => "{problem.source}") == logs.problems

  expect report.outages.map(outage => outage.start).is_sorted()
  for unit in Unit.all { expect_outages(site, unit, report) }

  expect report.months.size == site.month_count
  for index, month in report.months { expect_month(site, index, month, report.outages) }

  expect report.records == hours_from(0, site.month_count)
    .flat_map(month => Unit.all.filter_map(unit => record_of(site, month, unit, report.outages)))
}

test "each reading has one outcome, which agrees with the model" (
  site: World,
  visits: List<Visit>,
) {
  set_time_limit(120s)
  Folders.logs = site.logs().files
  for visit in visits {
    taken = site.start()
      + 1h * site.hour_at(visit.spot)
      + if visit.is_last_second { 3599s } else { 0s }
    Folders.upload("C1", visit.unit.name, "{taken}", -900.0)
  }

  entries = rectifier.reconcile(site.audit()).readings
  expect entries.size == visits.size
  for index, visit in visits {
    entry = entries[index]
    hour = site.hour_at(visit.spot)
    state = site.state(visit.unit, hour)
    expect entry.is_flagged() == (state is some(:off | :drifting))
    match entry.outcome {
      :paired(_, interval) => {
        expect interval.start == site.start() + 1h * hour and state == interval.state
        expect site.milliamps(visit.unit, hour) == interval.amps.units
      }
      :unmatched(mismatch) => expect state is none and mismatch is :not_logged(_)
    }
  }
}
