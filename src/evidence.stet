// What the raw files show, and what a report may say given them. Only claims use this.

import ./audit { Amps, Audit }
import ./calendar { Hour, Span, UtcOffset }
import ./logged_hours
import ./logs { LogProblem, Logs, Sample, Volts }
import ./outages { Outage }
import ./readings { Entry, DataLine }
import ./report
import ./saved_summaries { is_saved_summary }

pub data File { name: Text, contents: List<u8> }

// Says that some line of some log has this sample.
pub spec fn is_logged(files: [File], offset: UtcOffset, sample: Sample) -> Bool {
  any file in files {
    not is_saved_summary(file.contents) and logs.says(file.contents, offset, sample)
  }
}

// Says that `gathered` has just the hours of the lines that count, each with its extremes.
pub spec fn is_gathered(gathered: Logs, files: [File], audit: Audit) -> Bool {
  (every sample: Sample {
    if gathered.has(sample) {
      is_logged(files, audit.utc_offset, sample) and sample.counts(audit)
    }
  })
    and every sample: Sample {
      if is_logged(files, audit.utc_offset, sample) and sample.counts(audit) {
        gathered.brackets(sample)
      }
    }
}

pub spec fn are_bad_lines_in(problems: [LogProblem], files: [File], audit: Audit) -> Bool {
  every file in files {
    is_saved_summary(file.contents)
      or logs.are_bad_lines_in(problems, file.name, file.contents, audit)
  }
}

pub spec fn data_lines_in(files: [File]) -> [DataLine] {
  files.flat_map(file => if is_saved_summary(file.contents) {
    []
  } else {
    readings.data_lines_in(file.name, file.contents)
  })
}

// Says that some line of some log shows the rectifier off in that hour, with or without its volts.
spec fn is_logged_off(files: [File], audit: Audit, rectifier: Text, hour: Hour) -> Bool {
  any amps: Amps, volts: Volts? {
    is_logged(files, audit.utc_offset, Sample { rectifier, hour, amps, volts })
      and amps <= audit.off_amps
  }
}

// An hour of protection takes a whole row with a believable current, and no line that denies it.
spec fn is_shown_running(files: [File], audit: Audit, rectifier: Text, hour: Hour) -> Bool {
  opaque
  target = audit.targets.get(rectifier) else return false
  not is_logged_off(files, audit, rectifier, hour) and any amps: Amps, volts: Volts {
    is_logged(files, audit.utc_offset, Sample { rectifier, hour, amps, volts })
      and 0 < amps.units <= 10 * target.units
  }
}

// Says that each hour of the audit in a rectifier's service is in one of its outages, unless it's
// shown running.
pub spec fn are_idle_hours_in(found: [Outage], files: [File], audit: Audit) -> Bool {
  every rectifier, _ in audit.targets {
    every hour: Hour {
      if audit.period().has(hour)
          and audit.service_of(rectifier).has(hour)
          and not is_shown_running(files, audit, rectifier, hour) {
        any outage in found { outage.rectifier == rectifier and outage.span.has(hour) }
      }
    }
  }
}

pub spec fn are_in_service(found: [Outage], audit: Audit) -> Bool {
  every outage in found { audit.service_of(outage.rectifier).covers(outage.span) }
}

spec fn runs_during(files: [File], audit: Audit, rectifier: Text, stretch: Span) -> Bool {
  opaque
  any hour: Hour {
    stretch.has(hour) and is_shown_running(files, audit, rectifier, hour)
  }
}

// Says that each rectifier ran at some time in any stretch of its service that touches the month
// and is longer than the allowed hours, wherever that begins or ends.
pub spec fn has_no_long_outage(files: [File], audit: Audit, month: Span) -> Bool {
  every rectifier, _ in audit.targets {
    every stretch: Span {
      if stretch.overlaps(month)
          and audit.service_of(rectifier).covers(stretch)
          and stretch.hours() > audit.allowed_hours {
        runs_during(files, audit, rectifier, stretch)
      }
    }
  }
}

// Says that some line of some log shows the reading's rectifier off in its hour, or some whole row
// shows it drifting.
pub spec fn was_taken_while_unsteady(files: [File], audit: Audit, entry: Entry) -> Bool {
  reading = readings.reading_of(entry.outcome) else return false
  target = audit.targets.get(reading.rectifier) else return false
  hour = calendar.hour_of(reading.time, audit.utc_offset)
  is_logged_off(files, audit, reading.rectifier, hour) or any amps: Amps, volts: Volts {
    is_logged(files, audit.utc_offset, Sample { rectifier: reading.rectifier, hour, amps, volts })
      and audit.state_of(target, amps) != :steady
  }
}

// Says that a paired reading's current and voltage, or its lack of one, are some line's.
pub spec fn has_logged_output(files: [File], audit: Audit, entry: Entry) -> Bool {
  :paired(reading, interval) = entry.outcome else return true
  is_logged(files, audit.utc_offset, Sample {
    rectifier: reading.rectifier,
    hour: calendar.hour_of(reading.time, audit.utc_offset),
    amps: interval.amps,
    volts: interval.volts,
  })
}

// Carries the rule about long outages from the gathered logs back to the files.
pub proof fn files_show_no_long_outage(gathered: Logs, files: [File], audit: Audit, month: Span) {
  require is_gathered(gathered, files, audit)
  require every rectifier, _ in audit.targets {
    report.is_never_out_too_long(audit, rectifier, gathered.history(rectifier), month)
  }

  about has_no_long_outage(files, audit, month), is_gathered(gathered, files, audit)
  claim has_no_long_outage(files, audit, month)

  prove every rectifier: Text, stretch: Span {
    if audit.targets.has(rectifier)
        and audit.service_of(rectifier).covers(stretch)
        and not outages.was_out(audit, rectifier, gathered.history(rectifier), stretch) {
      runs_during(files, audit, rectifier, stretch)
    }
  } by {
    prove every hour: Hour {
      if logged_hours.was_running(audit, rectifier, gathered.history(rectifier), hour) {
        is_shown_running(files, audit, rectifier, hour)
      }
    } by {
      running_hour_is_shown(gathered, files, audit, rectifier, hour)
    }
  }
}

// Carries the rule that no outage is missed back to the files.
pub proof fn idle_hours_are_in_outages(
  gathered: Logs,
  files: [File],
  audit: Audit,
  found: [Outage],
) {
  require is_gathered(gathered, files, audit)
  require every rectifier, _ in audit.targets {
    outages.accounts_for(found, audit, rectifier, gathered.history(rectifier))
  }

  about are_idle_hours_in(found, files, audit), is_gathered(gathered, files, audit)
  claim are_idle_hours_in(found, files, audit)

  prove every rectifier: Text, hour: Hour {
    if audit.targets.has(rectifier)
        and audit.period().has(hour)
        and audit.service_of(rectifier).has(hour)
        and not is_shown_running(files, audit, rectifier, hour) {
      any outage in found { outage.rectifier == rectifier and outage.span.has(hour) }
    }
  } by {
    prove if logged_hours.was_running(audit, rectifier, gathered.history(rectifier), hour) {
      is_shown_running(files, audit, rectifier, hour)
    } by {
      running_hour_is_shown(gathered, files, audit, rectifier, hour)
    }

    prove outages.was_out(audit, rectifier, gathered.history(rectifier), Span {
      start: hour,
      end: hour + 1,
    })
  }
}

// Carries the rule about flags back to the files.
pub proof fn unsteady_reading_is_flagged(
  gathered: Logs,
  files: [File],
  audit: Audit,
  entry: Entry,
) {
  require is_gathered(gathered, files, audit), readings.follows_from(entry.outcome, audit, gathered)

  about was_taken_while_unsteady(files, audit, entry), is_gathered(gathered, files, audit)
  claim if was_taken_while_unsteady(files, audit, entry) { entry.is_flagged() }

  if readings.reading_of(entry.outcome) is some(reading) {
    hour = calendar.hour_of(reading.time, audit.utc_offset)
    if gathered.off_without_volts(reading.rectifier, hour) is some(amps) {
      prove gathered.has(Sample { rectifier: reading.rectifier, hour, amps, volts: none })
      prove amps <= audit.off_amps
    }
  }
}

proof fn running_hour_is_shown(
  gathered: Logs,
  files: [File],
  audit: Audit,
  rectifier: Text,
  hour: Hour,
) {
  require is_gathered(gathered, files, audit)
  require audit.targets.has(rectifier),
    logged_hours.was_running(audit, rectifier, gathered.history(rectifier), hour)
  claim is_shown_running(files, audit, rectifier, hour)

  if gathered.extremes(rectifier, hour) is some(kept) {
    lowest = Sample { rectifier, hour, amps: kept.lowest.amps, volts: kept.lowest.volts }
    prove gathered.has(lowest)
    prove is_logged(files, audit.utc_offset, lowest)
  }
}
