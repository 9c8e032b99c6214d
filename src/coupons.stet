// Judges each coupon's readings in a month by the audit's criterion.

import time { YearMonth }
import ./audit { Audit, Coupon, Criterion, Millivolts }
import ./calendar
import ./logs { Logs }
import ./outages
import ./readings { Entry, Reading }

pub data CouponResult {
  coupon: Coupon,
  // How many of its readings counted, and how many of those missed the criterion.
  counted: Int,
  missed: Int,
  // This is none if no reading counted.
  least_negative: Millivolts?,
  has_failed: Bool,
}

CouponResult is Shown {
  fn text(self) -> Text {
    subject =
      "coupon {@coupon.name} of {@coupon.rectifier} {if @has_failed { "failed" } else { "passed" }}"
    potential = @least_negative else return "{subject}, as no reading counted"
    share = "{@missed.with_commas()} of {@counted.with_noun("counted reading")}"
    "{subject}, as {share} missed the criterion, and the least negative was {potential} mV"
  }
}

// Anything more negative is a monitor's error code.
const most_negative: Millivolts = -5000.0

// Returns the readings that count, by their months. Repeats are still among them.
pub fn counting_readings(
  audit: Audit,
  logs: Logs,
  entries: [Entry],
) -> Map<YearMonth, List<Reading>> {
  if audit.criterion is none { return Map() }
  entries
    .filter_map(entry => reading_that_counts(audit, logs, entry))
    .group_by(reading => time.date(reading.time + audit.utc_offset).year_month())
}

// Being paired and not flagged as off isn't enough, since an hour of outage can have rows that are
// too high to believe.
fn reading_that_counts(audit: Audit, logs: Logs, entry: Entry) -> Reading? {
  :paired(reading, _) = entry.outcome else return none
  hour = calendar.hour_of(reading.time, audit.utc_offset)
  if reading.potential < most_negative { return none }
  if outages.is_running(audit, logs, reading.rectifier, hour) { reading } else { none }
}

// Returns a month's results, by rectifier and name, given the readings that count in it.
pub fn results_of(audit: Audit, counting: [Reading]) -> List<CouponResult> {
  criterion = audit.criterion else return []
  by_coupon = counting.group_by(reading => coupon_of(reading))
  var coupons = by_coupon.keys() + criterion.must_report
  coupons.sort()
  coupons.dedup()
  coupons.map(coupon => result_of(criterion, coupon, by_coupon.get(coupon) else []))
}

fn coupon_of(reading: Reading) -> Coupon {
  Coupon { rectifier: reading.rectifier, name: reading.coupon }
}

// Of the readings at one moment only the least negative counts, and that misses if any of them
// does.
fn result_of(criterion: Criterion, coupon: Coupon, own: [Reading]) -> CouponResult {
  counted = count_moments(own)
  missed = count_moments(own.filter(reading => reading.potential > criterion.millivolts))
  CouponResult {
    coupon,
    counted,
    missed,
    least_negative: own.map(reading => reading.potential).max(),
    has_failed: counted == 0 or 100 * missed > criterion.tolerance_percent * counted,
  }
}

fn count_moments(taken: [Reading]) -> Int { Set.of(taken.map(reading => reading.time)).size }
