import ./samples { at, history_of, sample_audit }

// R1 is steady from 00:00, off from 01:00, drifting from 02:00 and unlogged from 03:00.
fn entries_of(rows: Str) -> List<Entry> {
  history = history_of("2026-01-05T00:00:00Z", [(1, 10.0), (1, 0.0), (1, 12.5)])
  gathered = Logs { histories: Map.of_pairs([("R1", history), ("R9", history)]) }
  pair_file(sample_audit(), gathered, "m.csv", "coupon,rectifier,time,millivolts\n{rows}")
}

test "a reading is paired with the hour in which it was taken" {
  time = at("2026-01-05T00:59:59Z")
  reading = Reading { coupon: "C1", rectifier: "R1", time, potential: -912.5 }
  interval = Interval { start: at("2026-01-05T00:00:00Z"), amps: 10.0, volts: 24.0, state: :steady }
  [entry] = entries_of("C1,R1,2026-01-04T18:59:59-06:00,-912.5") else panic("one entry")
  expect entry.outcome == :paired(reading, interval)
  expect entry.time() == time and not entry.is_flagged()
}

test "a reading is flagged if its rectifier was off or drifting" {
  entries = entries_of("C1,R1,2026-01-05T01:00Z,-700\nC2,R1,2026-01-05T02:30Z,-990")
  expect entries.all(entry => entry.is_flagged())
  expect entries.map(entry => "{entry}") == [
    "m.csv:2: C1 was read with R1 off at 0.000 A",
    "m.csv:3: C2 was read with R1 drifting at 12.500 A",
  ]
}

test "a last line with no line feed is taken as whole, even if it was cut short" {
  [entry] = entries_of("C1,R1,2026-01-05T00:00Z,-9") else panic("one entry")
  expect entry.outcome is :paired(reading, _) and reading.potential == -9.0
}

test "a reading that can't be paired says why" {
  rows = """
    C1,R1,2026-01-05T03:00Z,-900
    C1,R9,2026-01-05T00:00Z,-900
    C1,R1,2026-01-05T00:00Z,open
    ,R1,2026-01-05T00:00Z,-900
    """
  entries = entries_of(rows)
  expect entries.map(entry => "{entry}") == [
    "m.csv:2: unmatched, as R1 has no log row for that hour",
    "m.csv:3: unmatched, as R9 isn't among the audit's rectifiers",
    "m.csv:4: unmatched, as millivolts isn't a number",
    "m.csv:5: unmatched, as coupon is blank",
  ]
  expect entries.map(entry => entry.time() is none) == [false, false, true, true]
}
