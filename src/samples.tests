// What the tests of several modules share.

import time { Date, YearMonth }
import ./audit { Amps, Audit }
import ./calendar
import ./logs { Extremes, History, Output }

pub const january = YearMonth { year: 2026, month: 1 }
pub const february = YearMonth { year: 2026, month: 2 }
pub const march = YearMonth { year: 2026, month: 3 }

pub fn at(text: Str) -> Moment { time.parse(text) else panic("not a time") }

pub fn day(text: Str) -> Date { Date.parse(text) else panic("not a date") }

pub fn sample_audit() -> Audit {
  Audit {
    first_month: january,
    last_month: february,
    allowed_hours: 24,
    targets: Map.of_pairs([("R1", 10.0)]),
  }
}

// A history that starts at `first`, and has each current for that many hours. None is unlogged.
pub fn history_of(first: Str, runs: [(Int, Amps?)]) -> History {
  var history = History {}, hour = calendar.hour_of(at(first), 0h)
  for (hours, current) in runs {
    if current is some(amps) {
      output = Output { amps, volts: 24.0 }
      for logged in hour..hour + hours {
        history.whole_rows[logged] = Extremes { lowest: output, highest: output }
      }
    }

    hour += hours
  }

  history
}
