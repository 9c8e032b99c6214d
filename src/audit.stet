// What a caller asks to have settled, and what counts as off, drifting or too high to believe.

import time { YearMonth }
import ./calendar { Span, UtcOffset }
import ./service { Service }

pub type Amps = Decimal(3)
pub type TargetAmps = Amps where it > 0

pub type Millivolts = Decimal(3)
pub type CriterionMillivolts = Millivolts where it < 0
pub type TolerancePercent = Int where 0 <= it <= 100

// Two rectifiers may each have a coupon of the same name. Coupons are ordered by rectifier first.
pub data Coupon { rectifier: Text, name: Text }
Coupon is Ordered

// What coupons are judged by.
pub data Criterion {
  // A reading misses if it's less negative than this.
  millivolts: CriterionMillivolts,
  // A coupon fails if more than this share of its readings in a month miss.
  tolerance_percent: TolerancePercent = 0,
  // Each of these fails in a month in which none of its readings counts, unless its rectifier has
  // no day in service in it.
  must_report: List<Coupon> = [],
}

pub data Audit {
  first_month: YearMonth,
  last_month: YearMonth,
  // The longest that one outage may last.
  allowed_hours: Size,
  // The pipeline's rectifiers by name, each with the current that it's set to deliver.
  targets: Map<Text, TargetAmps>,
  // A rectifier is off at this current or less. A meter at rest seldom reads exactly zero.
  off_amps: Amps = 0.1,
  // A rectifier is drifting when it's further than this from its target.
  drift_percent: u16 = 10,
  // Months and hours begin by this clock.
  utc_offset: UtcOffset = 0h,
  // Without one, coupons decide nothing.
  criterion: Criterion? = none,
  // When rectifiers were installed or retired, by name. The rest are always in service.
  service: Map<Text, Service> = Map(),
}
  where first_month <= last_month,
    targets.size > 0,
    off_amps >= 0,
    are_rectifiers_listed(criterion, targets),
    are_dated_rectifiers_listed(service, targets)

fn are_rectifiers_listed(criterion: Criterion?, targets: Map<Text, TargetAmps>) -> Bool {
  some(given) = criterion else return true
  listed = trimmed_names_of(targets)
  given.must_report.all(coupon => listed.has(coupon.rectifier.trim()))
}

fn are_dated_rectifiers_listed(dated: Map<Text, Service>, targets: Map<Text, TargetAmps>) -> Bool {
  if dated.is_empty() { return true }
  listed = trimmed_names_of(targets)
  dated.all((name, _) => listed.has(name.trim()))
}

fn trimmed_names_of(targets: Map<Text, TargetAmps>) -> Set<Text> {
  Set.of(targets.map((name, _) => copy name.trim()))
}

pub type State = steady | drifting | off

pub fn Audit.months(self) -> List<YearMonth> {
  claim result.size == ordinal_of(@last_month) - ordinal_of(@first_month) + 1
  claim every at, month in result { ordinal_of(month) == ordinal_of(@first_month) + at }
  claim every month in result { @period().covers(calendar.span_of(month)) }

  @first_month.through(@last_month)
}

spec fn ordinal_of(month: YearMonth) -> Int { 12 * month.year + month.month }

// The files' names are trimmed as they're read, so the audit's have to be too.
pub fn Audit.with_trimmed_names(self) -> Audit {
  claim identical(result, Audit {
    ..self,
    targets: result.targets,
    criterion: result.criterion,
    service: result.service,
  })

  claim every name, _ in @targets { result.targets.has(name.trim()) }
  claim every trimmed, target in result.targets {
    any name, given in @targets { name.trim() == trimmed and given == target }
  }

  claim every name, _ in @service { result.service.has(name.trim()) }
  claim every trimmed, dates in result.service {
    any name, given in @service { name.trim() == trimmed and given == dates }
  }

  claim (result.criterion is none) == (@criterion is none)
  claim if @criterion is some(given) and result.criterion is some(trimmed) {
    trimmed.millivolts == given.millivolts
      and trimmed.tolerance_percent == given.tolerance_percent
      and trimmed.must_report.size == given.must_report.size
      and every at, coupon in given.must_report {
        trimmed.must_report[at].rectifier == coupon.rectifier.trim()
          and trimmed.must_report[at].name == coupon.name.trim()
      }
  }

  claim result.lists_required_coupons()

  var targets = Map<Text, TargetAmps>()
  for name, target in @targets { targets[name.trim()] = target }
  var dated = Map<Text, Service>()
  for name, dates in @service { dated[name.trim()] = dates }
  criterion = @criterion.map(given => given.with_trimmed_names())
  Audit { ..self, targets, criterion, service: dated }
}

fn Criterion.with_trimmed_names(self) -> Criterion {
  must_report = @must_report.map(coupon => Coupon {
    rectifier: coupon.rectifier.trim(),
    name: coupon.name.trim(),
  })

  Criterion { ..self, must_report }
}

internal spec fn Audit.lists_required_coupons(self) -> Bool {
  criterion = @criterion else return true
  every coupon in criterion.must_report { @targets.has(coupon.rectifier) }
}

internal fn Audit.period(self) -> Span {
  Span { start: calendar.span_of(@first_month).start, end: calendar.span_of(@last_month).end }
}

internal fn Audit.service_of(self, rectifier: Str) -> Service {
  @service.get(rectifier) else Service {}
}

// Returns true if any of the month's days is in the rectifier's service.
internal fn Audit.is_in_service(self, rectifier: Str, month: YearMonth) -> Bool {
  claim result == any hour: Int {
    calendar.span_of(month).has(hour) and @service_of(rectifier).has(hour)
  }

  part = @service_of(rectifier).cut(calendar.span_of(month))
  prove if part is some(hours) {
    hours.has(hours.start) and @service_of(rectifier).has(hours.start)
  }

  part is not none
}

// Counts the span's hours in which no listed rectifier is in service.
internal fn Audit.hours_without_service(self, span: Span) -> Int {
  claim result == range_list(0, span.hours()).count(at => not @has_service_in(span.start + at))

  served = @targets.keys().filter_map(rectifier => @service_of(rectifier).cut(span))
  var count = 0
  for index in 0..span.hours() {
    invariant count == range_list(0, index).count(at => not @has_service_in(span.start + at))

    if not served.any(part => part.has(span.start + index)) { count += 1 }
  }

  count
}

// Says that some listed rectifier is in service in that hour.
internal spec fn Audit.has_service_in(self, hour: Int) -> Bool {
  any rectifier, _ in @targets { @service_of(rectifier).includes(hour) }
}

// Says that the two audits can only differ in the dates of other rectifiers.
internal spec fn Audit.treats_alike(self, other: Audit, rectifier: Text) -> Bool {
  identical(other, Audit { ..self, service: other.service })
    and @service_of(rectifier) == other.service_of(rectifier)
}

// An audit with no dates has every hour in service, so its other claims hold of all hours.
pub proof fn no_dates_leave_out_nothing(audit: Audit, rectifier: Text, span: Span) {
  require audit.service.is_empty()

  spec service = audit.service_of(rectifier)
  claim service.start() is none and service.end() is none
  claim service.covers(span) and service.hours_in(span) == span.hours()
}

internal fn Audit.is_off(self, amps: Amps) -> Bool { amps <= @off_amps }

// A meter that's stuck at such a current doesn't show that its rectifier ran. A rectifier that
// isn't listed has no target to go by.
internal fn Audit.is_too_high(self, rectifier: Str, amps: Amps) -> Bool {
  claim result == (@targets.get(rectifier) is some(target) and amps.units > 10 * target.units)

  is_too_high_for(@targets.get(rectifier), amps)
}

internal fn is_too_high_for(target: TargetAmps?, amps: Amps) -> Bool {
  target is some(listed) and i128(amps.units) > 10 * i128(listed.units)
}

internal fn Audit.state_of(self, target: TargetAmps, amps: Amps) -> State {
  spec is_on = amps > @off_amps
  spec is_low = 100 * amps.units < (100 - Int(@drift_percent)) * target.units
  spec is_high = 100 * amps.units > (100 + Int(@drift_percent)) * target.units

  claim (result == :off) == not is_on
  claim (result == :drifting) == (is_on and (is_low or is_high))

  // No current, or a reversed one, never passes for protection, whatever the audit says.
  claim if amps <= 0 { result == :off }

  if @is_off(amps) { return :off }
  difference = i128((amps - target).abs().units)
  if 100 * difference > i128(@drift_percent) * i128(target.units) { :drifting } else { :steady }
}
