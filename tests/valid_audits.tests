// Which criteria and dates an audit may give. An invalid audit can't be made.

import rectifier { Audit, Coupon, Criterion, Millivolts, Service }
import sim
import tasks
import ../src/samples { day }
import ./support/healthy_february { audit_of_both }

with rectifier

fn audit_with_criterion(
  millivolts: Millivolts,
  tolerance_percent: Int,
  coupons_rectifier: Str,
) -> Audit {
  must_report: List<Coupon> = [
    Coupon { rectifier: "R2", name: "C2" },
    Coupon { rectifier: coupons_rectifier, name: "C1" },
  ]
  Audit { ..audit_of_both(), criterion: Criterion { millivolts, tolerance_percent, must_report } }
}

test "any negative criterion is valid, with a tolerance from 0 to 100" {
  audit = audit_with_criterion(each(-0.001, -850.0, -9999.0), each(0, 100), each("R1", " R1 "))
  expect rectifier.reconcile(audit).records.size == 2
}

test "no report comes of an audit with an invalid criterion" {
  cases: List<(Millivolts, Int, Text)> = [
    (850.0, 0, "R1"),
    (0.0, 0, "R1"),
    (-850.0, 101, "R1"),
    (-850.0, -1, "R1"),
    (-850.0, 0, "R9"),
    (-850.0, 0, "r1"),
  ]
  (millivolts, tolerance, name) = each(cases)
  sim.allow_panics(1)
  expect tasks.isolated(
    () => audit_with_criterion(millivolts, tolerance, name)
  ) fails tasks.StopReport { .. }
}

fn audit_with_dates(name: Str, first_day: Str?, last_day: Str?) -> Audit {
  dates = Service {
    first_day: first_day.map(text => day(text)),
    last_day: last_day.map(text => day(text)),
  }

  Audit { ..audit_of_both(), service: Map.of_pairs([("R1", Service {}), (name, dates)]) }
}

test "a listed rectifier may have a first day, a last day or both, which may be the same" {
  first_day: Str? = each(none, "0000-01-01", "2026-02-10")
  last_day: Str? = each(none, "2026-02-10", "9999-12-31")
  audit = audit_with_dates("R2", first_day, last_day)
  expect rectifier.reconcile(audit).audit == audit
}

test "no report comes of dates for an unlisted rectifier, or of a last day before the first" {
  cases: List<(Text, Text?, Text?)> = [
    ("R9", "2026-02-10", none),
    ("R9", none, "2026-02-10"),
    ("r2", "2026-02-10", none),
    ("R2", "2026-02-11", "2026-02-10"),
    ("R2", "2027-01-01", "2026-12-31"),
  ]
  (name, first_day, last_day) = each(cases)
  sim.allow_panics(1)
  expect tasks.isolated(() => audit_with_dates(name, first_day, last_day)) fails tasks.StopReport {
    ..,
  }
}

test "a valid audit's dates can't be made invalid afterward" {
  (name, last_day) = each(("R9", "2026-02-11"), ("R2", "2026-02-09"))
  sim.allow_panics(1)
  expect tasks.isolated(() => {
    var audit = audit_with_dates("R2", "2026-02-10", none)
    audit.service.get_or_insert(name, Service {}).last_day = day(last_day)
    audit
  }) fails tasks.StopReport { .. }
}
