// A saved summary is only passed over if nothing ran on from it.

import rectifier { Reason, Report }
import ./support/bytes { report_of }
import ./support/healthy_february { good_log }

type Kind = monthly | by_rectifier

fn Kind.summary_of(self, report: Report) -> Text {
  if self == :monthly {
    rectifier.summary_of(report)
  } else {
    rectifier.summary_by_rectifier_of(report)
  }
}

table Cell   | text: Str {
  name       | "R1"
  number     | "7"
  millivolts | "-500"
  inches     | `6"`
  quoted     | `"R1"`
  blank      | ""
}

// A row of a log or an upload, whose columns may be in any order.
data Row { cells: List<Cell>, time_place: u8 }

fn Row.text(self) -> Text {
  var cells = @cells.map(cell => copy cell.text)
  cells.insert(Int(@time_place) % (cells.size + 1), "2026-02-10T00:00Z")
  cells.join(",")
}

test "no row can hide in a summary, wherever that was cut short" (kind: Kind, row: Row) {
  // The first summary's reasons have no quotes, and the second's do.
  for log in [good_log(), ""] {
    saved = kind.summary_of(report_of(log, ""))
    for kept in saved.find_or_end('\n')..=saved.size {
      joined = saved[..kept] + row.text()
      report = report_of(joined, joined)
      expect report.readings.size == joined.lines().size
      expect report.log_problems.size == joined.lines().size
    }
  }
}

test "a summary is passed over, whatever its reasons" (
  kind: Kind,
  first: Reason,
  others: List<Reason>,
) {
  var report = report_of("", "")
  report.months[0].reasons = [first] + others
  report.records[0].reasons = [first] + others
  saved = kind.summary_of(report)
  expect report_of(saved, saved) == report_of("", "")
}
