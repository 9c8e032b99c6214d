// Lets one test try both summaries.

import rectifier { Report }

pub type SummaryKind = monthly | by_rectifier

pub fn SummaryKind.text_of(self, report: Report) -> Text {
  match self {
    :monthly => rectifier.summary_of(report)
    :by_rectifier => rectifier.summary_by_rectifier_of(report)
  }
}

pub fn SummaryKind.save(self, report: Report) {
  match self {
    :monthly => rectifier.save_summary(report)
    :by_rectifier => rectifier.save_summary_by_rectifier(report)
  }
}
