// The words that each reason ends with. Reasons are worded with these, and a saved summary is
// recognized by them.
//
// To reword one, add a row and keep the old one. Otherwise the summaries that were already saved
// among the raw files become unreadable lines.

pub table Ending | words: Str {
  no_outage      | "no outage"
  allowed        | "which is allowed"
  hours_of_month | "of its hours"
  too_long       | "more than allowed"
  unknown_length | "its whole length"
  unlisted       | "the audit's rectifiers"
  no_reading     | "no reading counted"
  millivolts     | " mV"
}

pub fn ends_with_reason(text: Str) -> Bool {
  Ending.all.any(ending => text.ends_with(ending.words))
}
