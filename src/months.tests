import ./audit { Amps }
import ./logs { History }
import ./samples { february, history_of, january, sample_audit }

// A rectifier that runs from December to March, apart from these hours, counted from New Year.
fn out_during(stretches: [(Int, Int)]) -> History {
  var runs = List<(Int, Amps?)>(), done = -744
  for (start, end) in stretches {
    runs += [(start - done, 10.0), (end - start, 0.0)]
    done = end
  }

  history_of("2025-12-01T00:00:00Z", runs + [(2000 - done, 10.0)])
}

// The audit lists R1, and R2 if it has logs.
fn judged(month: YearMonth, histories: [(Text, History)]) -> Month {
  gathered = Logs { histories: Map.of_pairs(histories) }
  var asked = sample_audit()
  if gathered.histories.has("R2") { asked.targets["R2"] = 10.0 }
  judge(asked, gathered, outages.find_all(asked, gathered), [], month)
}

fn Month.said(self) -> List<Text> { @reasons.map(reason => "{reason}") }

test "a month with no outage is protected" {
  expect judged(january, [("R1", out_during([]))]) == Month {
    month: january,
    hours: 744,
    outage_hours: 0,
    is_protected: true,
    reasons: [:no_outage],
  }
}

test "outages of just the allowed length don't add up against a month" {
  month = judged(january, [("R1", out_during([(0, 24), (25, 49), (100, 101)]))])
  expect month.is_protected and month.outage_hours == 49
  expect month.said() == ["the longest outage was 24 hours, which is allowed"]
}

test "an outage across midnight counts in full against both months" {
  histories: List<(Text, History)> = [("R1", out_during([(732, 757)]))]
  (month, outage_hours) = each((january, 12), (february, 13))
  verdict = judged(month, histories)
  expect not verdict.is_protected and verdict.outage_hours == outage_hours
  expect verdict.said()
    == ["R1 was out for 25 hours from 2026-01-31T12:00:00Z, which is more than allowed"]
}

test "a long outage doesn't count against a month that it only borders" {
  expect judged(january, [("R1", out_during([(-100, 0), (744, 900)]))]).reasons == [:no_outage]
}

test "an outage that may have begun before the logs do leaves the month unprotected" {
  month = judged(january, [("R1", history_of("2026-01-01T00:00:00Z", [(1, 0.0), (2000, 10.0)]))])
  expect not month.is_protected
  expect month.said() == [
    "R1 was out for at least 1 hour from 2026-01-01T00:00:00Z, and the logs don't show its whole length",
  ]
}

test "two rectifiers' outages aren't joined, and their common hours count once" {
  month = judged(january, [("R1", out_during([(0, 20)])), ("R2", out_during([(10, 30)]))])
  expect month.is_protected and month.outage_hours == 30
}

test "two rectifiers that are out all month make only a month of outage" {
  month = judged(february, [("R2", out_during([(-5, 1999)]))])
  expect month.outage_hours == 672 and month.reasons.size == 2
}

test "a rectifier that the audit leaves out spoils only the months in which it has logs" {
  histories: List<(Text, History)> = [
    ("R1", out_during([])),
    ("R9", history_of("2026-01-31T23:00:00Z", [(1, 0.0)])),
  ]
  expect judged(january, histories).said()
    == ["R9 has logs, but isn't among the audit's rectifiers"]
  expect not judged(january, histories).is_protected
  expect judged(february, histories).is_protected
}
