// Settles February 2026 from the sample files beside this one. Run it from the package's root.

import grants
import rectifier { Audit, DiskFolders, DiskSummary, Folders, SummaryFile }
import time { YearMonth }

fn february_audit() -> Audit {
  february = YearMonth { year: 2026, month: 2 }
  Audit {
    first_month: february,
    last_month: february,
    allowed_hours: 24,
    targets: Map.of_pairs([("R1", 12.0)]),  // Every rectifier, with its target in amps.
    utc_offset: -6h,
  }
}

fn main() {
  folders = DiskFolders {
    logs: grants.readable("demo/logs"),
    monitors: grants.readable("demo/monitors"),
  }

  report = with Folders = folders { rectifier.reconcile(february_audit()) }

  for month in report.months {
    Console.print("{month.month}: {if month.is_protected { "protected" } else { "not protected" }}")
    for reason in month.reasons { Console.print("  {reason}") }
  }

  Console.print("Outages:")
  for outage in report.outages { Console.print("  {outage}") }

  Console.print("To look into:")
  for problem in report.log_problems { Console.print("  {problem}") }
  for entry in report.readings {
    if entry.is_flagged() or entry.outcome is :unmatched(_) { Console.print("  {entry}") }
  }

  // Without `new_files`, only this user could read the summary.
  with SummaryFile = DiskSummary.new(grants.writable("demo", new_files: :default), "summary.csv") {
    rectifier.save_summary(report)
  }
}
