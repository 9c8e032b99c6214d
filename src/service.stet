// The days on which a rectifier was in service.

import time { Date }

// These are whole days by the audit's clock, and both are included. Without one of them, the
// service has no limit on that side.
pub data Service { first_day: Date? = none, last_day: Date? = none }
  where are_in_order(first_day, last_day)

fn are_in_order(first_day: Date?, last_day: Date?) -> Bool {
  not (first_day is some(first) and last_day is some(last) and last < first)
}
