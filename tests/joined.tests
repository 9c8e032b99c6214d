// Files that were joined into one, or whose logger wrote another header partway down.

import rectifier { Folders }
import ../src/samples { at, sample_audit }

with rectifier

test "volts under a later header don't pass for amps" {
  start = at("2026-01-01T00:00:00Z")
  var log = "rectifier,time,amps,volts\n"
  for hour in 0..700 { log += "R1,{start + 1h * hour},10,24\n" }
  log += "rectifier,time,volts,amps\n"
  for hour in 700..1416 { log += "R1,{start + 1h * hour},24,0\n" }
  Folders.logs["joined.csv"] = log

  months = rectifier.reconcile(sample_audit()).months
  expect months.map(month => (month.is_protected, month.outage_hours))
    == [(false, 44), (false, 672)]
}
