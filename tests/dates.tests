// Which dates an audit may give. Like any invalid audit, one with bad dates can't be made.

import rectifier { Audit, Service }
import sim
import tasks
import ../src/samples { day }
import ./support/healthy_february { audit_of_both }

with rectifier

fn audit_with_dates(name: Str, first_day: Str?, last_day: Str?) -> Audit {
  dates = Service {
    first_day: first_day.map(text => day(text)),
    last_day: last_day.map(text => day(text)),
  }

  Audit { ..audit_of_both(), service: Map.of_pairs([("R1", Service {}), (name, dates)]) }
}

test "a listed rectifier may have a first day, a last day or both, which may be the same" {
  first_day: Str? = each(none, "0000-01-01", "2026-02-10")
  last_day: Str? = each(none, "2026-02-10", "9999-12-31")
  audit = audit_with_dates("R2", first_day, last_day)
  expect rectifier.reconcile(audit).audit == audit
}

test "no report comes of dates for an unlisted rectifier, or of a last day before the first" {
  cases: List<(Text, Text?, Text?)> = [
    ("R9", "2026-02-10", none),
    ("R9", none, "2026-02-10"),
    ("r2", "2026-02-10", none),
    ("R2", "2026-02-11", "2026-02-10"),
    ("R2", "2027-01-01", "2026-12-31"),
  ]
  (name, first_day, last_day) = each(cases)
  sim.allow_panics(1)
  expect tasks.isolated(() => audit_with_dates(name, first_day, last_day)) fails tasks.StopReport {
    ..,
  }
}

test "the names that dates are given for are trimmed, and the later dates stand" {
  retired = Service { last_day: day("2026-02-20") }
  audit = Audit {
    ..audit_of_both(),
    targets: Map.of_pairs([("R2\t", 10.0)]),
    service: Map.of_pairs([("R2", Service { first_day: day("2026-02-10") }), (" R2 ", retired)]),
  }

  expect rectifier.reconcile(audit).audit.service
      .entry_list()
      .map(entry => (entry.key, entry.value))
    == [("R2", retired)]
}

test "a valid audit's dates can't be made invalid afterward" {
  (name, last_day) = each(("R9", "2026-02-11"), ("R2", "2026-02-09"))
  sim.allow_panics(1)
  expect tasks.isolated(() => {
    var audit = audit_with_dates("R2", "2026-02-10", none)
    audit.service.get_or_insert(name, Service {}).last_day = day(last_day)
    audit
  }) fails tasks.StopReport { .. }
}
