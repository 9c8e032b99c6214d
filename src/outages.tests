import ./audit { Amps }
import ./samples { history_of, sample_audit }

fn outages_of(first: Str, runs: [(Int, Amps?)]) -> List<Text> {
  find(sample_audit(), "R1", history_of(first, runs)).map(outage => "{outage}")
}

test "a rectifier that runs throughout has no outage, even if it drifts" {
  expect outages_of("2026-01-01T00:00:00Z", [(744, 10.0), (672, 3.0)]).is_empty()
}

test "off and unlogged hours in a row are one outage" {
  runs: List<(Int, Amps?)> = [
    (5, 10.0),
    (2, 0.0),
    (3, none),
    (1, 0.1),
    (1, 10.0),
    (1, 0.0),
    (2000, 10.0),
  ]
  expect outages_of("2026-01-01T00:00:00Z", runs) == [
    "R1 was out for 6 hours (3 unlogged) from 2026-01-01T05:00:00Z",
    "R1 was out for 1 hour from 2026-01-01T12:00:00Z",
  ]
}

test "an outage that began before the first month has its whole length" {
  expect outages_of("2025-12-30T23:00:00Z", [(1, 10.0), (26, 0.0), (2000, 10.0)])
    == ["R1 was out for 26 hours from 2025-12-31T00:00:00Z"]
}

test "an outage that ended as the first month began isn't listed" {
  expect outages_of("2025-12-30T23:00:00Z", [(1, 10.0), (24, 0.0), (2000, 10.0)]).is_empty()
}

test "an outage at either end of the logs has no known length" {
  expect outages_of("2025-12-31T23:00:00Z", [(2, 0.0), (1400, 10.0)]) == [
    "R1 was out for at least 2 hours from 2025-12-31T23:00:00Z",
    "R1 was out for at least 15 hours (15 unlogged) from 2026-02-28T09:00:00Z",
  ]
}

test "a rectifier with no logs was out throughout" {
  expect outages_of("2026-01-01T00:00:00Z", [])
    == ["R1 was out for at least 1,416 hours (1,416 unlogged) from 2026-01-01T00:00:00Z"]
}
