// A slow model of a pipeline, which is written from SPEC.md and README.md and calls none of the
// package's code. Hours are counted from the start of the audit, and everything happens near the
// ends of its months.

import rectifier { Amps, Audit, Service, State, TargetAmps }
import time { Date, YearMonth }
import ../../src/samples { at, day }

// The audit starts at one of the first four of these.
const months: List<(Text, Int)> = [
  ("2027-11", 720),
  ("2027-12", 744),
  ("2028-01", 744),
  ("2028-02", 696),
  ("2028-03", 744),
  ("2028-04", 720),
]

pub table Clock | suffix: Str | offset: Duration {
  chicago       | "-06:00"    | -6h
  london        | "Z"         | 0h
  delhi         | "+05:30"    | 330m
}

// Currents are in milliamps.
pub table Unit | target: Int {
  r1           | 10_000
  r2           | 4000
}

pub table OffLimit | milliamps: Int {
  usual            | 100
  zero             | 0
  high             | 2500
}

pub table DriftLimit | percent: u16 {
  usual              | 10
  zero               | 0
  wide               | 75
}

type Nearby = Int where -6 <= it <= 6
type Few = Int where 0 <= it <= 6
type Step = Int where -1 <= it <= 1
type Position = Int where 0 <= it <= 3
type MonthCount = Int where 1 <= it <= 3

// An hour that's near the start of one of the audit's months, or the end of the last.
pub data Spot { boundary: Position, offset: Nearby }

// A Step is a milliamp to either side of a limit.
type Current =
  | zero
  | reversed
  | off_limit(Step)
  | low_limit(Step)
  | high_limit(Step)
  | ten_times(Step)
  | stuck

type Upset =
  | logged(Current)
  | also_logged(Current)
  | without_volts(Current)
  | also_without_volts(Current)
  | missing
  | damaged
  | under_bad_header

data Event { unit: Unit, spot: Spot, hours: Few, upset: Upset }

// A midnight that's within a day of the start of one of the audit's months, or the end of the last.
data Midnight { boundary: Position, days: Step }

data Dates { unit: Unit, installed: Midnight?, retired: Midnight? }

// The logs run from hour `first` to `last_offset` hours after the last month.
pub data World {
  first_month: Position,
  month_count: MonthCount,
  clock: Clock,
  off_limit: OffLimit,
  drift_limit: DriftLimit,
  allowed: Few,
  first: Nearby,
  last_offset: Nearby,
  events: List<Event>,
  dates: List<Dates>,
} where events.size <= 8, dates.size <= 2

pub fn World.month_name(self, month: Int) -> Text { months[@first_month + month].0 }

pub fn World.month_start(self, month: Int) -> Int {
  months[@first_month..@first_month + month].sum(((_, hours)) => hours)
}

pub fn World.end(self) -> Int { @month_start(@month_count) }

pub fn World.hour_at(self, spot: Spot) -> Int {
  @month_start(spot.boundary % (@month_count + 1)) + spot.offset
}

pub fn World.start(self) -> Moment { at("{@month_name(0)}-01T00:00:00{@clock.suffix}") }

fn World.hour_of(self, midnight: Midnight) -> Int {
  @hour_at(Spot { boundary: midnight.boundary, offset: 0 }) + 24 * midnight.days
}

// Returns the unit's first hour in service and its last, where it has them. It serves for at least
// a day.
fn World.limits_of(self, unit: Unit) -> (Int?, Int?) {
  dates = @dates.last_where(given => given.unit == unit) else return (none, none)
  first = dates.installed.map(midnight => @hour_of(midnight))
  last = dates.retired.map(midnight => @hour_of(midnight) - 1)
  if first is some(early) and last is some(late) and late < early { return (first, early + 23) }
  (first, last)
}

pub fn World.is_in_service(self, unit: Unit, hour: Int) -> Bool {
  (first, last) = @limits_of(unit)
  (first else hour) <= hour <= (last else hour)
}

pub fn World.hours_in_service(self, unit: Unit, month: Int) -> Int {
  var count = 0
  for hour in @month_start(month)..@month_start(month + 1) {
    if @is_in_service(unit, hour) { count += 1 }
  }

  count
}

// Counts the month's hours in which no unit is in service.
pub fn World.hours_without_service(self, month: Int) -> Int {
  var count = 0
  for hour in @month_start(month)..@month_start(month + 1) {
    if not Unit.all.any(unit => @is_in_service(unit, hour)) { count += 1 }
  }

  count
}

fn World.day_of(self, hour: Int) -> Date {
  day("{@month_name(0)}-01").plus_days(hour.floor_div(24)) else panic("not a date")
}

fn World.service_of(self, unit: Unit) -> Service {
  (first, last) = @limits_of(unit)
  Service { first_day: first.map(hour => @day_of(hour)), last_day: last.map(hour => @day_of(hour)) }
}

pub fn amps_of(milliamps: Int) -> Amps { Amps.units(milliamps) }

pub fn World.audit(self) -> Audit {
  Audit {
    first_month: YearMonth.parse(@month_name(0)) else panic("not a month"),
    last_month: YearMonth.parse(@month_name(@month_count - 1)) else panic("not a month"),
    allowed_hours: @allowed,
    targets: Map.of(Unit.all, unit => (copy unit.name, TargetAmps(amps_of(unit.target)))),
    off_amps: amps_of(@off_limit.milliamps),
    drift_percent: @drift_limit.percent,
    utc_offset: @clock.offset,
    service: Map.of(@dates, dates => (copy dates.unit.name, @service_of(dates.unit))),
  }
}

fn World.leeway(self, unit: Unit) -> Int { unit.target / 100 * Int(@drift_limit.percent) }

fn World.milliamps_of(self, unit: Unit, current: Current) -> Int {
  match current {
    :zero => 0
    :reversed => -unit.target
    :off_limit(step) => @off_limit.milliamps + step
    :low_limit(step) => unit.target - @leeway(unit) + step
    :high_limit(step) => unit.target + @leeway(unit) + step
    :ten_times(step) => 10 * unit.target + step
    :stuck => 65_535_000
  }
}

fn World.upset(self, unit: Unit, hour: Int) -> Upset? {
  if not (@first <= hour < @end() + @last_offset) { return :missing }
  @events.first_where(
    event => event.unit == unit and 0 <= hour - @hour_at(event.spot) < event.hours
  )?.upset
}

// Returns none for an hour with no line that counts.
pub fn World.milliamps(self, unit: Unit, hour: Int) -> Int? {
  match @upset(unit, hour) else return unit.target {
    :logged(current) => @milliamps_of(unit, current)
    :also_logged(current) => {
      other = @milliamps_of(unit, current)
      if other > unit.target + @leeway(unit) { other } else { min(unit.target, other) }
    }
    :without_volts(_) => @off_without_volts(unit, hour)
    :also_without_volts(_) => @off_without_volts(unit, hour) else unit.target
    :missing | :damaged | :under_bad_header => none
  }
}

// Returns the current of the hour's line without volts, if it has one that's off.
pub fn World.off_without_volts(self, unit: Unit, hour: Int) -> Int? {
  :without_volts(current) | :also_without_volts(current) = try @upset(unit, hour) else return none
  milliamps = @milliamps_of(unit, current)
  if milliamps <= @off_limit.milliamps { milliamps } else { none }
}

pub fn World.state(self, unit: Unit, hour: Int) -> State? {
  milliamps = try @milliamps(unit, hour)
  if milliamps <= @off_limit.milliamps { return :off }
  leeway = @leeway(unit)
  if unit.target - leeway <= milliamps <= unit.target + leeway { :steady } else { :drifting }
}

fn World.is_too_high(self, unit: Unit, current: Current) -> Bool {
  @milliamps_of(unit, current) > 10 * unit.target
}

pub fn World.is_unlogged(self, unit: Unit, hour: Int) -> Bool {
  @state(unit, hour) is none
    or (@upset(unit, hour) is some(:logged(current)) and @is_too_high(unit, current))
}

pub fn World.is_out(self, unit: Unit, hour: Int) -> Bool {
  (@is_unlogged(unit, hour) or @state(unit, hour) == :off) and @is_in_service(unit, hour)
}

pub fn World.is_running(self, unit: Unit, hour: Int) -> Bool {
  not @is_out(unit, hour) and @is_in_service(unit, hour)
}

// Says whether some hour of the month is among more than the allowed hours of outage in a row.
pub fn World.has_long_outage(self, unit: Unit, month: Int) -> Bool {
  var in_a_row = 0
  for hour in @month_start(month) - @allowed..@month_start(month + 1) + @allowed {
    in_a_row = if @is_out(unit, hour) { in_a_row + 1 } else { 0 }
    if in_a_row > @allowed { return true }
  }

  false
}

// The log files by name, and where the package should find problems in them.
pub data LogFiles { files: Map<Text, Text>, problems: List<Text>, unreadable_lines: Int }

// The main log is written backward. Another repeats some of its hours, and a third has no amps.
pub fn World.logs(self) -> LogFiles {
  var repeats: List<Text> = ["volts,amps,rectifier,time"]
  var log: List<Text> = ["rectifier,time,amps,volts"]
  var unusable: List<Text> = ["rectifier,time,current,volts"]
  var problems = List<Text>(), high_repeats = List<Text>(), bad_lines = 0
  start = @start()
  for hour in reverse @first..@end() + @last_offset {
    for unit in Unit.all {
      row = "{unit.name},{start + 1h * hour}"
      target = amps_of(unit.target)
      upset = @upset(unit, hour)
      match upset {
        none => log.push("{row},{target},24")
        some(:logged(current)) => {
          log.push("{row},{amps_of(@milliamps_of(unit, current))},24")
          if @is_too_high(unit, current) {
            bad_lines += 1
            problems.push("b.csv:{log.size}")
          }
        }
        some(:also_logged(current)) => {
          other = amps_of(@milliamps_of(unit, current))
          repeats.push("24,{other},{row}")
          log.push("{row},{target},24")
          if @is_too_high(unit, current) { high_repeats.push("a.csv:{repeats.size}") }
          if other != target { problems.push("b.csv:{log.size}") }
        }
        some(:without_volts(current) | :also_without_volts(current)) => {
          if upset is some(:also_without_volts(_)) { repeats.push("24,{target},{row}") }
          log.push("{row},{amps_of(@milliamps_of(unit, current))},")
          bad_lines += 1
          problems.push("b.csv:{log.size}")
        }
        some(:missing) => {}
        some(:damaged) => {
          log.push("{row},{target}")
          bad_lines += 1
          problems.push("b.csv:{log.size}")
        }
        some(:under_bad_header) => unusable.push("{row},{target},24")
      }
    }
  }

  for line in 1..=unusable.size { problems.push("c.csv:{line}") }
  files = [("c.csv", unusable), ("b.csv", log), ("a.csv", repeats)]
  LogFiles {
    files: Map.of(files, ((name, lines)) => (copy name, lines.join("\n"))),
    problems: high_repeats + problems,
    unreadable_lines: high_repeats.size + bad_lines + unusable.size,
  }
}
