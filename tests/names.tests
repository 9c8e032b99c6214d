// Spaces around a name are ignored, in the audit as in the files.

import rectifier { Audit, Coupon, Criterion, Folders, Report, Service }
import ../src/samples { day, sample_audit }
import ./support/healthy_february { audit_of_both, february_audit, good_log }

with rectifier

test "a space before a name in the audit doesn't make it another rectifier" {
  for name in ["R1", "R2"] {
    Folders.log(name, "2026-01-01T00:00:00Z", hours: 1416, amps: 10.0)
  }

  var audit = sample_audit()
  for name in "R1, R2".split(',') { audit.targets[name] = 10.0 }
  expect rectifier.reconcile(audit).months.map(month => month.is_protected) == [true, true]
}

// Returns the report for a rectifier with an outage, under a name that's spelled in three places.
fn report_for(in_audit: Str, in_logs: Str, in_uploads: Str) -> Report {
  Folders.logs = Map()
  Folders.monitors = Map()
  Folders.log(in_logs, "2026-01-01T00:00:00Z", hours: 1416, amps: 10.0)
  Folders.log(in_logs, "2026-01-10T00:00:00Z", hours: 30, amps: 0.0)
  Folders.upload("C1", in_uploads, "2026-01-10T06:30:00Z", -640.0)
  rectifier.reconcile(Audit { ..sample_audit(), targets: Map.of_pairs([(copy in_audit, 10.0)]) })
}

data Padding { before: List<Bool>, after: List<Bool> }

fn Padding.around(self, name: Str) -> Text { "{blanks(@before)}{name}{blanks(@after)}" }

fn blanks(are_tabs: [Bool]) -> Text {
  are_tabs.first_items(3).map(is_tab => if is_tab { "\t" } else { " " }).join("")
}

test "spaces around a name change nothing, wherever it's spelled" (
  in_audit: Padding,
  in_logs: Padding,
  in_uploads: Padding,
) {
  name = each("R1", "Mill Road, 2")
  expect report_for(in_audit.around(name), in_logs.around(name), in_uploads.around(name))
    == report_for(name, name, name)
}

test "a coupon's names are trimmed, as its rectifier's is" {
  audit = Audit {
    ..audit_of_both(),
    targets: Map.of_pairs([("R1\t", 10.0)]),
    criterion: Criterion {
      millivolts: -850.0,
      must_report: [Coupon { rectifier: " R1", name: " C1 " }],
    },
  }

  expect rectifier.reconcile(audit).audit.criterion
    == Criterion { millivolts: -850.0, must_report: [Coupon { rectifier: "R1", name: "C1" }] }
}

test "the names that dates are given for are trimmed, and the later dates stand" {
  retired = Service { last_day: day("2026-02-20") }
  audit = Audit {
    ..audit_of_both(),
    targets: Map.of_pairs([("R2\t", 10.0)]),
    service: Map.of_pairs([("R2", Service { first_day: day("2026-02-10") }), (" R2 ", retired)]),
  }

  expect rectifier.reconcile(audit).audit.service
      .entry_list()
      .map(entry => (entry.key, entry.value))
    == [("R2", retired)]
}

test "of two targets for one name, the later stands" {
  Folders.logs["a.csv"] = good_log()
  audit = Audit { ..february_audit(), targets: Map.of_pairs([("R1", 10.0), (" R1 ", 12.0)]) }
  expect rectifier.summary_by_rectifier_of(rectifier.reconcile(audit)).lines()[1..]
    == ["2026-02,R1,protected,672,0,672,0,0,0,no outage"]
}
