import ./samples { at, sample_audit }

fn logs_of(files: [Str]) -> Logs {
  var logs = Logs {}
  for index, rows in files {
    logs.add_file("{index}.csv", "rectifier,time,amps,volts\n{rows}", sample_audit())
  }

  logs
}

fn Logs.output_at(self, rectifier: Str, moment: Str) -> Output? {
  @extremes(rectifier, calendar.hour_of(at(moment), 0h))?.lowest
}

test "a row stands for the hour that its time is in" {
  logs = logs_of(["R1,2026-01-05T03:00:07Z,9.5,24\nR2,2026-01-04T21:00-06:00,4,12.25"])
  expect logs.output_at("R1", "2026-01-05T03:00:00Z") == Output { amps: 9.5, volts: 24.0 }
  expect logs.output_at("R2", "2026-01-05T03:59:00Z") == Output { amps: 4.0, volts: 12.25 }
  expect logs.output_at("R1", "2026-01-05T04:00:00Z") is none
  expect logs.problems.is_empty()
}

test "overlapping downloads that agree aren't a problem" {
  logs = logs_of(["R1,2026-01-05T03:00Z,9.5,24", "R1,2026-01-05T03:00Z,9.50,24.0"])
  expect logs.history("R1").hours().size == 1 and logs.problems.is_empty()
}

test "of two rows that disagree, the lower current stands" {
  (on, off) = ("R1,2026-01-05T03:00Z,9.5,24", "R1,2026-01-05T03:30Z,0,30")
  logs = logs_of(each([on, off], [off, on]))
  expect logs.output_at("R1", "2026-01-05T03:00:00Z") == Output { amps: 0.0, volts: 30.0 }
  expect logs.problems.map(problem => "{problem}")
    == ["1.csv:2: disagrees with an earlier row for the same hour"]
}

test "rows that disagree only in voltage conflict, and their order doesn't matter" {
  (low, high) = ("R1,2026-01-05T03:00Z,9.5,24", "R1,2026-01-05T03:00Z,9.5,30")
  logs = logs_of(each([low, high], [high, low]))
  expect logs.output_at("R1", "2026-01-05T03:00:00Z") == Output { amps: 9.5, volts: 24.0 }
  expect logs.problems.map(problem => problem.kind) == [:conflict]
}

test "a flawed row is reported, and logs nothing" {
  rows = """
    ,2026-01-05T03:00Z,9.5,24
    R1,yesterday,9.5,24
    R1,2026-01-05T03:00Z,ERR,24
    R1,2026-01-05T03:00Z,9.5,
    R1,2026-01-05T03:00Z,9
    R1,"2026
    """
  logs = logs_of([rows])
  expect logs.histories.is_empty()
  expect logs.problems.map(problem => "{problem}") == [
    "0.csv:2: rectifier is blank",
    "0.csv:3: time isn't a date and a time with an offset, such as 2026-01-31T08:00Z",
    "0.csv:4: amps isn't a number",
    "0.csv:5: volts is blank",
    "0.csv:6: the line doesn't have one cell for each column",
    "0.csv:7: a quote isn't closed",
  ]
}
