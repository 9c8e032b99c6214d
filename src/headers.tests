fn ends_log(line: Str) -> Bool {
  is_other_header(line, "rectifier,time,amps,volts,note", ["rectifier", "time", "amps", "volts"])
}

test "a header is found even if it's damaged, or runs on from a row" {
  expect ends_log(
    each(
      `"rectifier,time,volts,amps,note`,
      "\u{feff}rectifier,time,V,A,note",
      "R1,2026-02-10T00:00Z,10,24,okrectifier,time,volts,amps,note",
      `"R1","2026-02-10T0"rectifier","time","volts","amps","note"`,
    )
  )
}

test "a header that only ends like the file's own is a different one" {
  before = each("site,", "old_", "a,b,c,d,", "2026-02-10 00:30Z,")
  expect ends_log("{before}rectifier,time,amps,volts,note")
}

test "a repeat may run on from a row, even one that was cut short" {
  row = each("R1,20260210T0000Z,10,24,ok", "R1,2026-02-10 00:00Z,10,24,ok", "R1,2026-0")
  expect not ends_log("{row}{each("", "\u{feff}")}Rectifier, time,\"amps\",volts,note")
}

test "units that have moved, or come with another name, make a header" {
  expect ends_log(each(",,Volts,Amps,", ",Amps,Volts,,", ",,Amps,Amps,", ",Time,Amps,Volts,"))
}

test "a row with two names in it has to be full, and have a time" {
  expect not ends_log("rectifier,2026-02-10T00:00Z,10,24,time")
  expect ends_log(each("rectifier,2026-02-10T00:00Z,10,time", "rectifier,noon,10,24,time"))
}

test "one name isn't enough, and other columns' names don't count" {
  expect not ends_log(each("unit,time,V,A,note", "rectifier;time;volts;amps;note"))
}

test "inch marks don't hide a header's names, or the commas between them" {
  expect ends_log(
    each(
      `6" pipe,time,amps,V,8" pipe`,
      `R1,2026-02-10T00:00Z,10,24,6" mainunit,time,amps,V,8" pipe`,
    )
  )
}

test "a remark may quote the columns' names partway through a cell" {
  remark = each(`# saw "rectifier, time, amps, volts"`, `R1,noon,10,24, "the, time, amps, too"`)
  expect not is_other_header(remark, "rectifier,time,amps,volts", [
    "rectifier", "time", "amps", "volts",
  ])
  expect not ends_log(remark)
}
