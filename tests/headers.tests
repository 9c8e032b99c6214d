// Which of a file's later lines are headers, and so end what can be read.

import rectifier { Folders }
import ./february { log_with, readings_of, rows, settle, verdict_of }

with rectifier

test "a remark, a row of units or a repeated header costs only itself" {
  line = each(
    "# rectifier inspected: amps and volts checked",
    ",,Amps,Volts",
    `"rectifier","time","amps","volts"`,
  )
  Folders.logs["a.csv"] = log_with("{line}\n")
  report = settle()
  expect verdict_of(report) == (true, 0) and report.months[0].reasons == [:no_outage]
  expect report.log_problems.map(problem => "{problem.source}") == ["a.csv:242"]
}

test "a failed reading that mentions the columns costs only itself" {
  Folders.logs["a.csv"] = log_with("")
  Folders.monitors["b.csv"] = """
    coupon,rectifier,time,millivolts
    Coupon 3,Rectifier 12,timeout,
    C1,R1,2026-02-10T01:15Z,-900
    C1,R1,2026-02-10T02:15Z,-900
    """
  report = settle()
  expect report.readings[0].outcome == :unmatched(:unreadable(:bad_time))
  expect readings_of(report)[1..] == [
    "b.csv:3: C1 was read with R1 steady at 10.000 A",
    "b.csv:4: C1 was read with R1 steady at 10.000 A",
  ]
}

test "a header that names only two of the columns ends what can be read" {
  Folders.logs["a.csv"] = log_with("rectifier,time,V,A\n{rows(0, 480, "24,0")}", hours: 480)
  report = settle()
  expect verdict_of(report) == (false, 456) and report.log_problems.size == 481
}
