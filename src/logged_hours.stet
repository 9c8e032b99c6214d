// Judges one hour of one rectifier's logs: whether it ran, and which current stands for the hour.
// Outages, drift, flags and coupons all go by this.

import ./audit { Amps, Audit, State, TargetAmps, is_too_high_for }
import ./calendar { Hour }
import ./logs { Extremes, History, Logs, Output, Volts }

// All that was kept of the hour's lines.
pub type LoggedHour { whole_rows: Extremes?, off_without_volts: Amps? }

pub fn in_history(history: History, hour: Hour) -> LoggedHour {
  LoggedHour {
    whole_rows: history.whole_rows.get(hour),
    off_without_volts: history.off_without_volts.get(hour),
  }
}

pub fn in_logs(logs: Logs, rectifier: Str, hour: Hour) -> LoggedHour {
  history = logs.histories.get(rectifier)
    else return LoggedHour { whole_rows: none, off_without_volts: none }
  in_history(history, hour)
}

// An hour is unlogged if it has no row, or only rows that are too high to believe.
type Status = running | off | unlogged

fn LoggedHour.status(self, audit: Audit, target: TargetAmps?) -> Status {
  if @off_without_volts is not none { return :off }
  extremes = @whole_rows else return :unlogged

  // This comes first, since a tiny target can make a row both off and too high to believe.
  if is_too_high_for(target, extremes.lowest.amps) { return :unlogged }
  if audit.is_off(extremes.lowest.amps) { :off } else { :running }
}

pub fn is_running(audit: Audit, logs: Logs, rectifier: Str, hour: Hour) -> Bool {
  claim result == was_running(audit, rectifier, logs.history(rectifier), hour)

  audit.service_of(rectifier).has(hour)
    and in_logs(logs, rectifier, hour).status(audit, audit.targets.get(rectifier)) == :running
}

// Returns the hours that were logged as running, and those that were logged as off, each in order.
pub fn running_and_off(audit: Audit, rectifier: Str, history: History) -> (List<Hour>, List<Hour>) {
  claim result.0.is_sorted()
  claim every hour in result.0 { is_logged_running(audit, rectifier, history, hour) }
  claim every hour: Hour {
    if is_logged_running(audit, rectifier, history, hour) { result.0.has(hour) }
  }

  target = audit.targets.get(rectifier)

  // Going through the whole rows is quicker than looking up each hour. An hour that has none is
  // only in the history for a line that shows it off.
  var running = List<Hour>()
  var off = history.off_without_volts.keys().filter(hour => not history.whole_rows.has(hour))
  for hour, whole_rows in history.whole_rows {
    logged = LoggedHour { whole_rows, off_without_volts: history.off_without_volts.get(hour) }
    match logged.status(audit, target) {
      :running => running.push(hour)
      :off => off.push(hour)
      :unlogged => {}
    }
  }

  (running.sorted(), off.sorted())
}

// The output that stands for an hour. It has no volts if it's from a line that lacks them.
pub data Standing { amps: Amps, volts: Volts?, state: State }

// The lowest current stands, and of two that are equal, a whole row's. Returns none if the hour has
// no line that counts.
pub fn LoggedHour.standing(self, audit: Audit, target: TargetAmps) -> Standing? {
  match (@whole_rows, @off_without_volts) {
    (none, none) => none
    (none, some(amps)) => standing_without_volts(amps, audit, target)
    (some(extremes), some(amps)) if amps < extremes.lowest.amps =>
      standing_without_volts(amps, audit, target)
    (some(extremes), _) => standing_among(extremes, audit, target)
  }
}

fn standing_without_volts(amps: Amps, audit: Audit, target: TargetAmps) -> Standing {
  Standing { amps, volts: none, state: audit.state_of(target, amps) }
}

// The highest stands if the lowest would hide a surge.
fn standing_among(extremes: Extremes, audit: Audit, target: TargetAmps) -> Standing {
  lowest = standing_of(extremes.lowest, audit, target)
  if lowest.state != :steady { return lowest }
  highest = standing_of(extremes.highest, audit, target)
  if highest.state == :steady { lowest } else { highest }
}

fn standing_of(output: Output, audit: Audit, target: TargetAmps) -> Standing {
  Standing { amps: output.amps, volts: output.volts, state: audit.state_of(target, output.amps) }
}

// What an hour was, in the terms that claims use.

// An hour outside a rectifier's service is neither a running one nor an idle one.
pub spec fn was_running(audit: Audit, rectifier: Str, history: History, hour: Hour) -> Bool {
  audit.service_of(rectifier).has(hour) and is_logged_running(audit, rectifier, history, hour)
}

pub spec fn was_idle(audit: Audit, rectifier: Str, history: History, hour: Hour) -> Bool {
  audit.service_of(rectifier).has(hour) and not is_logged_running(audit, rectifier, history, hour)
}

pub spec fn is_logged_running(audit: Audit, rectifier: Str, history: History, hour: Hour) -> Bool {
  not history.off_without_volts.has(hour)
    and history.whole_rows.get(hour) is some(extremes)
    and extremes.lowest.amps > audit.off_amps
    and not audit.is_too_high(rectifier, extremes.lowest.amps)
}
