// The settled record of an audit.

import ./audit { Audit }
import ./logs { LogProblem, Logs }
import ./months { Month }
import ./outages { Outage }
import ./readings { Entry }

pub data Report {
  audit: Audit,
  // One for each month of the audit, in order.
  months: List<Month>,
  // Every outage that touches those months, in order of their starts.
  outages: List<Outage>,
  // Every reading in the monitors' files, whatever its month, in order of file and line.
  readings: List<Entry>,
  log_problems: List<LogProblem>,
}

pub fn settle(audit: Audit, logs: Logs, take readings: List<Entry>) -> Report {
  found = outages.find_all(audit, logs)
  verdicts = audit.months().map(month => months.judge(audit, logs, found, month))
  Report { audit, months: verdicts, outages: found, readings, log_problems: logs.problems }
}
