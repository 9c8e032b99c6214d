// What the tests of several modules share.

import time { YearMonth }
import ./audit { Audit }

pub const january = YearMonth { year: 2026, month: 1 }
pub const february = YearMonth { year: 2026, month: 2 }

pub fn at(text: Str) -> Moment { time.parse(text) else panic("not a time") }

pub fn sample_audit() -> Audit {
  Audit {
    first_month: january,
    last_month: february,
    allowed_hours: 24,
    targets: Map.of_pairs([("R1", 10.0)]),
  }
}
