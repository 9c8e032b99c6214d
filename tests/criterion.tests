// Which criteria an audit may give. Like any invalid audit, one with a bad criterion can't be made.

import rectifier { Audit, Coupon, Criterion, Millivolts }
import sim
import tasks
import ./support/healthy_february { audit_of_both }

with rectifier

fn audit_with_criterion(
  millivolts: Millivolts,
  tolerance_percent: Int,
  coupons_rectifier: Str,
) -> Audit {
  must_report: List<Coupon> = [
    Coupon { rectifier: "R2", name: "C2" },
    Coupon { rectifier: coupons_rectifier, name: "C1" },
  ]
  Audit { ..audit_of_both(), criterion: Criterion { millivolts, tolerance_percent, must_report } }
}

test "any negative criterion is valid, with a tolerance from 0 to 100" {
  audit = audit_with_criterion(each(-0.001, -850.0, -9999.0), each(0, 100), each("R1", " R1 "))
  expect rectifier.reconcile(audit).records.size == 2
}

test "no report comes of an audit with an invalid criterion" {
  cases: List<(Millivolts, Int, Text)> = [
    (850.0, 0, "R1"),
    (0.0, 0, "R1"),
    (-850.0, 101, "R1"),
    (-850.0, -1, "R1"),
    (-850.0, 0, "R9"),
    (-850.0, 0, "r1"),
  ]
  (millivolts, tolerance, name) = each(cases)
  sim.allow_panics(1)
  expect tasks.isolated(
    () => audit_with_criterion(millivolts, tolerance, name)
  ) fails tasks.StopReport { .. }
}

test "a coupon's names are trimmed, as its rectifier's is" {
  audit = Audit {
    ..audit_of_both(),
    targets: Map.of_pairs([("R1\t", 10.0)]),
    criterion: Criterion {
      millivolts: -850.0,
      must_report: [Coupon { rectifier: " R1", name: " C1 " }],
    },
  }

  expect rectifier.reconcile(audit).audit.criterion
    == Criterion { millivolts: -850.0, must_report: [Coupon { rectifier: "R1", name: "C1" }] }
}
