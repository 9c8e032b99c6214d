// Judges each coupon's readings in a month by the audit's criterion.

import time { YearMonth }
import ./audit { Audit, Coupon, Criterion, Millivolts }
import ./calendar
import ./logged_hours
import ./logs { Logs }
import ./readings { Entry, Reading }
import ./reason_endings { Ending }

pub data CouponResult {
  coupon: Coupon,
  // How many of its readings counted, and how many of those missed the criterion.
  counted: Int,
  missed: Int,
  // This is none if no reading counted.
  least_negative: Millivolts?,
  has_failed: Bool,
}

// This is also the reason that a failed coupon gives, so it has to end with an `Ending`.
CouponResult is Shown {
  fn text(self) -> Text {
    subject =
      "coupon {@coupon.name} of {@coupon.rectifier} {if @has_failed { "failed" } else { "passed" }}"
    potential = @least_negative else return "{subject}, as {Ending.no_reading.words}"
    share = "{@missed.with_commas()} of {@counted.with_noun("counted reading")}"
    least_negative = "{potential}{Ending.millivolts.words}"
    "{subject}, as {share} missed the criterion, and the least negative was {least_negative}"
  }
}

// Anything more negative is a monitor's error code.
const most_negative: Millivolts = -5000.0

// Returns the readings that count, by their months. Repeats are still among them.
pub fn counting_readings(
  audit: Audit,
  logs: Logs,
  entries: [Entry],
) -> Map<YearMonth, List<Reading>> {
  claim every month: YearMonth {
    if audit.criterion is not none {
      (result.get(month) else []) == counting_in(audit, logs, entries, month)
    }
  }

  if audit.criterion is none { return Map() }
  entries
    .filter_map(entry => reading_that_counts(audit, logs, entry))
    .group_by(reading => time.date(reading.time + audit.utc_offset).year_month())
}

// Being paired and not flagged as off isn't enough, since an hour of outage can have rows that are
// too high to believe.
fn reading_that_counts(audit: Audit, logs: Logs, entry: Entry) -> Reading? {
  claim result == counting_reading(audit, logs, entry)

  :paired(reading, _) = entry.outcome else return none
  hour = calendar.hour_of(reading.time, audit.utc_offset)
  if reading.potential < most_negative { return none }
  if logged_hours.is_running(audit, logs, reading.rectifier, hour) { reading } else { none }
}

// Returns a month's results, by rectifier and name, given the readings that count in it.
pub fn results_of(audit: Audit, month: YearMonth, counting: [Reading]) -> List<CouponResult> {
  claim are_results(result, audit, month, counting)

  criterion = audit.criterion else return []
  by_coupon = counting.group_by(reading => coupon_of(reading))
  prove every coupon: Coupon {
    (by_coupon.get(coupon) else []) == counting.filter(reading => is_of(reading, coupon))
  }

  required = criterion.must_report.filter(coupon => audit.is_in_service(coupon.rectifier, month))
  var coupons = by_coupon.keys() + required
  coupons.sort()
  coupons.dedup()
  prove every coupon: Coupon {
    coupons.has(coupon) == is_due(coupon, audit, month, counting)
  }

  coupons.map(coupon => result_of(criterion, coupon, by_coupon.get(coupon) else []))
}

fn coupon_of(reading: Reading) -> Coupon {
  Coupon { rectifier: reading.rectifier, name: reading.coupon }
}

// Of the readings at one moment only the least negative counts, and that misses if any of them
// does.
fn result_of(criterion: Criterion, coupon: Coupon, own: [Reading]) -> CouponResult {
  claim result.coupon == coupon and has_figures_of(result, criterion, own)

  counted = count_moments(own)
  missed = count_moments(own.filter(reading => reading.potential > criterion.millivolts))
  CouponResult {
    coupon,
    counted,
    missed,
    least_negative: own.map(reading => reading.potential).max(),
    has_failed: counted == 0 or 100 * missed > criterion.tolerance_percent * counted,
  }
}

fn count_moments(taken: [Reading]) -> Int {
  claim result == moments_of(taken).size

  moments = Set.of(taken.map(reading => reading.time))
  proof pigeonhole(moments.keys(), moment => moment, moments_of(taken))
  proof pigeonhole(moments_of(taken), moment => moment, moments.keys())
  moments.size
}

// What a coupon's result should be, in the terms that claims use.

spec fn counting_reading(audit: Audit, logs: Logs, entry: Entry) -> Reading? {
  :paired(reading, _) = entry.outcome else return none
  hour = calendar.hour_of(reading.time, audit.utc_offset)
  is_running =
    logged_hours.was_running(audit, reading.rectifier, logs.history(reading.rectifier), hour)
  if is_running and reading.potential.units >= -5_000_000 { reading } else { none }
}

pub spec fn counting_in(audit: Audit, logs: Logs, entries: [Entry], month: YearMonth) -> [Reading] {
  entries
    .filter_map(entry => counting_reading(audit, logs, entry))
    .filter(reading => time.date(reading.time + audit.utc_offset).year_month() == month)
}

spec fn is_of(reading: Reading, coupon: Coupon) -> Bool {
  reading.rectifier == coupon.rectifier and reading.coupon == coupon.name
}

spec fn is_required(coupon: Coupon, audit: Audit, month: YearMonth) -> Bool {
  audit.criterion is some(criterion)
    and criterion.must_report.has(coupon)
    and audit.is_in_service(coupon.rectifier, month)
}

// Says that the coupon should have a result in a month in which these readings count.
pub spec fn is_due(coupon: Coupon, audit: Audit, month: YearMonth, counting: [Reading]) -> Bool {
  audit.criterion is not none
    and (is_required(coupon, audit, month) or any reading in counting { is_of(reading, coupon) })
}

pub spec fn is_result(
  judged: CouponResult,
  audit: Audit,
  month: YearMonth,
  counting: [Reading],
) -> Bool {
  is_due(judged.coupon, audit, month, counting)
    and audit.criterion is some(criterion)
    and has_figures_of(judged, criterion, counting.filter(reading => is_of(reading, judged.coupon)))
}

pub spec fn are_results(
  results: [CouponResult],
  audit: Audit,
  month: YearMonth,
  counting: [Reading],
) -> Bool {
  (every judged in results { is_result(judged, audit, month, counting) }) and every coupon: Coupon {
    if is_due(coupon, audit, month, counting) {
      any judged in results { judged.coupon == coupon }
    }
  }
}

// Says that the coupon fails in a month in which these readings count.
pub spec fn is_failing(
  coupon: Coupon,
  audit: Audit,
  month: YearMonth,
  counting: [Reading],
) -> Bool {
  opaque
  criterion = audit.criterion else return false
  own = counting.filter(reading => is_of(reading, coupon))
  if own.size == 0 { return is_required(coupon, audit, month) }
  100 * moments_of(misses_in(own, criterion)).size
    > criterion.tolerance_percent * moments_of(own).size
}

pub proof fn results_show_failures(
  results: [CouponResult],
  audit: Audit,
  month: YearMonth,
  counting: [Reading],
) {
  require are_results(results, audit, month, counting)
  claim every judged in results {
    judged.has_failed == is_failing(judged.coupon, audit, month, counting)
  }

  claim every coupon: Coupon {
    if is_failing(coupon, audit, month, counting) {
      any judged in results { judged.coupon == coupon }
    }
  }
}

// With no tolerance, a single miss is enough.
pub proof fn one_miss_fails(audit: Audit, month: YearMonth, counting: [Reading], reading: Reading) {
  require counting.has(reading)
  claim if audit.criterion is some(criterion)
      and criterion.tolerance_percent == 0
      and reading.potential > criterion.millivolts {
    is_failing(
      Coupon { rectifier: reading.rectifier, name: reading.coupon },
      audit,
      month,
      counting,
    )
  }
}

pub proof fn failing_coupons_are_listed(
  audit: Audit,
  logs: Logs,
  entries: [Entry],
  month: YearMonth,
) {
  require audit.lists_required_coupons()
  require every entry in entries { readings.follows_from(entry.outcome, audit, logs) }
  claim every coupon: Coupon {
    if is_failing(coupon, audit, month, counting_in(audit, logs, entries, month)) {
      audit.targets.has(coupon.rectifier) and audit.is_in_service(coupon.rectifier, month)
    }
  }
}

spec fn has_figures_of(judged: CouponResult, criterion: Criterion, own: [Reading]) -> Bool {
  judged.counted == moments_of(own).size
    and judged.missed == moments_of(misses_in(own, criterion)).size
    and (every reading in own {
      judged.least_negative is some(least) and reading.potential <= least
    })
    and (if judged.least_negative is some(least) {
      any reading in own { reading.potential == least }
    })
    and judged.has_failed
      == (own.size == 0 or 100 * judged.missed > criterion.tolerance_percent * judged.counted)
}

spec fn misses_in(taken: [Reading], criterion: Criterion) -> [Reading] {
  taken.filter(reading => reading.potential > criterion.millivolts)
}

// Returns each of the readings' times once.
spec fn moments_of(taken: [Reading]) -> [Moment] {
  claim result.all_distinct(moment => moment)
  claim every reading in taken { result.has(reading.time) }
  claim every moment in result {
    any reading in taken { reading.time == moment }
  }

  last = taken.last() else return []
  earlier = moments_of(taken[..taken.size - 1])
  if earlier.has(last.time) { earlier } else { earlier + [last.time] }
}

spec fn are_same_readings(first: [Reading], second: [Reading]) -> Bool {
  (every reading in first { second.has(reading) })
    and every reading in second { first.has(reading) }
}

// A coupon's result depends only on which readings there are, and not on their order or repeats.
pub proof fn order_and_repeats_are_ignored(
  audit: Audit,
  logs: Logs,
  month: YearMonth,
  first: [Entry],
  second: [Entry],
  judged: CouponResult,
  rejudged: CouponResult,
) {
  require every entry in first {
    any other in second { other.outcome == entry.outcome }
  }

  require every entry in second {
    any other in first { other.outcome == entry.outcome }
  }

  spec before = counting_in(audit, logs, first, month)
  spec after = counting_in(audit, logs, second, month)

  claim is_due(judged.coupon, audit, month, before) == is_due(judged.coupon, audit, month, after)
  claim if is_result(judged, audit, month, before)
      and is_result(rejudged, audit, month, after)
      and judged.coupon == rejudged.coupon {
    judged == rejudged
  }

  counting_readings_are_kept(audit, logs, month, first, second)
  counting_readings_are_kept(audit, logs, month, second, first)
  if audit.criterion is some(criterion) {
    own_before = before.filter(reading => is_of(reading, judged.coupon))
    own_after = after.filter(reading => is_of(reading, judged.coupon))
    same_readings_have_as_many_moments(own_before, own_after)
    same_readings_have_as_many_moments(
      misses_in(own_before, criterion),
      misses_in(own_after, criterion),
    )
  }
}

// Nor does it depend on the dates of any rectifier but its own.
pub proof fn result_ignores_other_dates(
  audit: Audit,
  other_audit: Audit,
  logs: Logs,
  month: YearMonth,
  entries: [Entry],
  coupon: Coupon,
) {
  require audit.treats_alike(other_audit, coupon.rectifier)

  spec before = counting_in(audit, logs, entries, month)
  spec after = counting_in(other_audit, logs, entries, month)

  claim is_due(coupon, audit, month, before) == is_due(coupon, other_audit, month, after)
  claim is_failing(coupon, audit, month, before) == is_failing(coupon, other_audit, month, after)
  claim every judged: CouponResult, rejudged: CouponResult {
    if judged.coupon == coupon
        and rejudged.coupon == coupon
        and is_result(judged, audit, month, before)
        and is_result(rejudged, other_audit, month, after) {
      judged == rejudged
    }
  }

  own_readings_ignore_other_dates(audit, other_audit, logs, month, entries, coupon)
}

proof fn own_readings_ignore_other_dates(
  audit: Audit,
  other_audit: Audit,
  logs: Logs,
  month: YearMonth,
  entries: [Entry],
  coupon: Coupon,
) {
  require audit.treats_alike(other_audit, coupon.rectifier)
  claim counting_in(audit, logs, entries, month).filter(reading => is_of(reading, coupon))
    == counting_in(other_audit, logs, entries, month).filter(reading => is_of(reading, coupon))

  if entries.size > 0 {
    own_readings_ignore_other_dates(
      audit,
      other_audit,
      logs,
      month,
      entries[..entries.size - 1],
      coupon,
    )
  }
}

proof fn counting_readings_are_kept(
  audit: Audit,
  logs: Logs,
  month: YearMonth,
  first: [Entry],
  second: [Entry],
) {
  require every entry in first {
    any other in second { other.outcome == entry.outcome }
  }

  claim every reading in counting_in(audit, logs, first, month) {
    counting_in(audit, logs, second, month).has(reading)
  }
}

proof fn same_readings_have_as_many_moments(first: [Reading], second: [Reading]) {
  require are_same_readings(first, second)
  claim moments_of(first).size == moments_of(second).size

  pigeonhole(moments_of(first), moment => moment, moments_of(second))
  pigeonhole(moments_of(second), moment => moment, moments_of(first))
}
