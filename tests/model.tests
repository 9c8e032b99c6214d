// Compares the package, from files to report, with a slow model that's written from SPEC.md and
// calls none of its code. Hours are counted from the start of February 2026, and everything happens
// near its two ends.

import rectifier { Audit, Folders, State }
import ../src/samples { at, february }

with rectifier

const month_hours = 672

type Unit = r1 | r2
type Nearby = Int where -6 <= it <= 6
type Few = Int where 0 <= it <= 6
data Spot { is_near_end: Bool, offset: Nearby }

type Upset = off | drifting | missing | damaged | also_logged_off
data Event { unit: Unit, spot: Spot, hours: Few, upset: Upset }
data Visit { unit: Unit, spot: Spot, is_last_second: Bool }

// The logs run from hour `first` to `last_offset` hours after the month.
data World { first: Nearby, last_offset: Nearby, allowed: Few, events: List<Event> }
  where events.size <= 8

fn Spot.hour(self) -> Int {
  @offset + if @is_near_end { month_hours } else { 0 }
}

fn moment_of(hour: Int) -> Moment { at("2026-02-01T00:00:00-06:00") + 1h * hour }

fn World.logged_hours(self) -> List<Int> {
  List.filled_by(month_hours + @last_offset - @first, index => @first + index)
}

fn World.upset(self, unit: Unit, hour: Int) -> Upset? {
  if not (@first <= hour < month_hours + @last_offset) { return :missing }
  @events.first_where(
    event => event.unit == unit and 0 <= hour - event.spot.hour() < event.hours
  )?.upset
}

fn World.state(self, unit: Unit, hour: Int) -> State? {
  match @upset(unit, hour) else return :steady {
    :off | :also_logged_off => :off
    :drifting => :drifting
    :missing | :damaged => none
  }
}

fn World.is_out(self, unit: Unit, hour: Int) -> Bool { @state(unit, hour) is none | some(:off) }

// Says whether some hour of the month is among more than the allowed hours of outage in a row.
fn World.has_long_outage(self, unit: Unit) -> Bool {
  var in_a_row = 0
  for hour in -@allowed..month_hours + @allowed {
    in_a_row = if @is_out(unit, hour) { in_a_row + 1 } else { 0 }
    if in_a_row > @allowed { return true }
  }

  false
}

// The log is written backward, and one file repeats some hours of the other.
fn World.write_logs(self) {
  var log = "rectifier,time,amps,volts\n", repeats = "rectifier,time,amps,volts\n"
  for hour in @logged_hours().reversed() {
    for unit in Unit.all {
      row = "{unit.name},{moment_of(hour)}"
      match @upset(unit, hour) {
        none => log += "{row},10,24\n"
        some(:off) => log += "{row},0,0\n"
        some(:drifting) => log += "{row},5,24\n"
        some(:missing) => {}
        some(:damaged) => log += "{row},10\n"
        some(:also_logged_off) => {
          log += "{row},10,24\n"
          repeats += "{row},0,0\n"
        }
      }
    }
  }

  Folders.logs = Map.of_pairs([("a.csv", repeats), ("b.csv", log)])
}

fn World.audit(self) -> Audit {
  Audit {
    first_month: february,
    last_month: february,
    allowed_hours: @allowed,
    targets: Map.of_pairs([("r1", 10.0), ("r2", 10.0)]),
    utc_offset: -6h,
  }
}

test "verdicts and outages agree with the model" (world: World) {
  set_time_limit(120s)
  world.write_logs()
  report = rectifier.reconcile(world.audit())
  [month] = report.months else panic("one month was asked for")
  expect month.is_protected == not Unit.all.any(unit => world.has_long_outage(unit))
  expect not month.reasons.is_empty()

  hours = List.filled_by(month_hours, hour => Int(hour))
  expect month.outage_hours == hours.count(hour => Unit.all.any(unit => world.is_out(unit, hour)))

  expect report.outages.map(outage => outage.start).is_sorted()
  for unit in Unit.all {
    outages = report.outages.filter(outage => outage.rectifier == unit.name)
    for hour in hours {
      listed = outages.count(outage => 0h <= moment_of(hour) - outage.start < 1h * outage.hours())
      expect listed == if world.is_out(unit, hour) { 1 } else { 0 }
    }

    for outage in outages {
      first = (outage.start - moment_of(0)) / 1h
      own_hours = List.filled_by(outage.hours(), index => first + index)
      expect own_hours.all(hour => world.is_out(unit, hour))
      expect outage.unlogged_hours == own_hours.count(hour => world.state(unit, hour) is none)
      expect outage.is_start_known == not world.is_out(unit, first - 1)
      expect outage.is_end_known == not world.is_out(unit, first + outage.hours())
    }
  }
}

test "each reading has one outcome, which agrees with the model" (
  world: World,
  visits: List<Visit>,
) {
  set_time_limit(120s)
  world.write_logs()
  for visit in visits {
    taken = moment_of(visit.spot.hour()) + if visit.is_last_second { 3599s } else { 0s }
    Folders.upload("C1", visit.unit.name, "{taken}", -900.0)
  }

  entries = rectifier.reconcile(world.audit()).readings
  expect entries.size == visits.size
  for index, visit in visits {
    entry = entries[index]
    state = world.state(visit.unit, visit.spot.hour())
    expect entry.is_flagged() == (state is some(:off | :drifting))
    match entry.outcome {
      :paired(_, interval) => {
        expect interval.start == moment_of(visit.spot.hour()) and state == interval.state
      }
      :unmatched(mismatch) => expect state is none and mismatch is :not_logged(_)
    }
  }
}
