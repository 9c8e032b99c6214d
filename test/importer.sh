#!/bin/sh
# Adds the package to a new program, with no more than a grant to use the folders that it's handed,
# and runs that on real files: three years of a pipeline, and then links and pipes.
set -e
package=$PWD
rectifiers=${RECTIFIERS:-20}
work=$(mktemp -d)
trap 'rm -rf "$work"' EXIT
cd "$work"

mkdir src logs monitors
cp "$package/package.stet" .
cat > src/main.stet <<'END'
import acme/rectifier {
  Audit, Coupon, Criterion, DiskFolders, DiskSummary, Folders, Service, SummaryFile,
}
import grants
import time { Date, YearMonth }

fn main() {
  [count, dates] = Env.args() else panic("pass the number of rectifiers, and dated or undated")
  var targets = Map<Text, rectifier.TargetAmps>()
  var must_report = List<Coupon>()
  for number in 1..=(count.to_int() else panic("not a number")) {
    targets["R{number}"] = 10.0
    must_report.push(Coupon { rectifier: "R{number}", name: "C{number}" })
  }

  var service = Map<Text, Service>()
  if dates == "dated" {
    service["R1"] = Service { first_day: Date { year: 2025, month: 3, day: 2 } }
    service["R2"] = Service { last_day: Date { year: 2025, month: 3, day: 1 } }
  }

  audit = Audit {
    first_month: YearMonth { year: 2024, month: 1 },
    last_month: YearMonth { year: 2026, month: 12 },
    allowed_hours: 24,
    targets,
    criterion: Criterion { millivolts: -850.0, must_report },
    service,
  }

  folders = DiskFolders { logs: grants.readable("logs"), monitors: grants.readable("monitors") }
  report = with Folders = folders { rectifier.reconcile(audit) }
  with SummaryFile = DiskSummary.new(grants.writable("."), "summary.csv") {
    rectifier.save_summary(report)
  }

  with SummaryFile = DiskSummary.new(grants.writable("."), "records.csv") {
    rectifier.save_summary_by_rectifier(report)
  }

  Console.print("{report.outages.size} {report.readings.size} {report.log_problems.size}")
}
END

# Adding it exits with 3 to ask for the grant.
stet add "$package" acme/rectifier > add.log 2>&1 || [ $? = 3 ]
echo '  may use files' >> package.stet
stet build src/main.stet -o program

# Each rectifier is off for the first two hours of every day, and R1 for all of 1 March 2025 too,
# which makes one outage of 26 hours. Each has a reading at half past one and at half past noon.
# Only R2's of 2 March 2025 miss the criterion.
python3 - "$rectifiers" <<'END'
import sys
from datetime import datetime, timedelta
hours = [datetime(2023, 12, 31, 23) + timedelta(hours=n) for n in range(1 + 1096 * 24)]
stamps = [f"{hour:%Y-%m-%dT%H}" for hour in hours]
for number in range(1, int(sys.argv[1]) + 1):
    with open(f"logs/R{number}.csv", "w") as log, open(f"monitors/C{number}.csv", "w") as monitor:
        log.write("rectifier,time,amps,volts\n")
        monitor.write("coupon,rectifier,time,millivolts\n")
        for hour, stamp in zip(hours, stamps):
            is_off = hour.hour < 2 or (number == 1 and stamp.startswith("2025-03-01"))
            log.write(f"R{number},{stamp}:00Z,{0 if is_off else 10.2},24.5\n")
            if hour.hour in (1, 12):
                misses = number == 2 and stamp.startswith("2025-03-02")
                monitor.write(f"C{number},R{number},{stamp}:30Z,{-700 if misses else -900}\n")
END

[ "$(./program "$rectifiers" undated)" = "$((1096 * rectifiers - 1)) $((2192 * rectifiers)) 0" ]
[ "$(grep -c ',protected,' summary.csv)" = 35 ]
grep -q "^2024-02,protected,696,58,24,$((58 * rectifiers)),$((29 * rectifiers)),0,0,0," summary.csv
tr -d '"' < summary.csv |
  grep -q '^2025-03,not protected,744,84,.*R1 was out for 26 hours from 2025-03-01T00.*; coupon C2 of R2'
[ "$(grep -c ',protected,' records.csv)" = $((36 * rectifiers - 2)) ]
grep -q '^2024-02,R2,protected,696,58,0,1,0,0,' records.csv
grep -q '^2025-03,R1,not protected,744,84,0,1,0,0,' records.csv
tr -d '"' < records.csv | grep -q '^2025-03,R2,not protected,744,62,0,1,1,0,.* 1 of 31 .* -700.000 mV$'

# If R1 was installed on 2 March 2025, and R2 retired the day before, neither spoils that month.
# They have 670 and 426 days in service, in 22 and 15 months.
[ "$(./program "$rectifiers" dated)" = "$((1096 * (rectifiers - 1))) $((2192 * rectifiers)) 0" ]
[ "$(grep -c ',protected,' summary.csv)" = 36 ]
[ "$(grep -c ',protected,' records.csv)" = $((36 * (rectifiers - 2) + 22 + 15)) ]
grep -q '^2025-03,R1,protected,720,60,0,1,0,0,' records.csv
grep -q '^2025-03,R2,protected,24,2,0,1,0,0,' records.csv

# Nothing changes if lines end with CR, begin with invisible characters and have a column of Latin-1
# with an inch mark, or if the summaries are put among the files with CR LF.
cp summary.csv summary.before
cp records.csv records.before
python3 - <<'END'
from pathlib import Path
for path in [*Path("logs").iterdir(), *Path("monitors").iterdir()]:
    lines = path.read_bytes().splitlines()
    path.write_bytes(b"".join(b'\0\f\x1a' + line + b',6" at 5\xb0C\r' for line in lines))
for folder, name in [("logs", "summary.csv"), ("monitors", "records.csv")]:
    Path(folder, name).write_bytes(Path(name).read_bytes().replace(b"\n", b"\r\n"))
END
[ "$(./program "$rectifiers" dated)" = "$((1096 * (rectifiers - 1))) $((2192 * rectifiers)) 0" ]
cmp summary.csv summary.before
cmp records.csv records.before

fails_with() {
  if ./program 1 undated 2> error.log; then echo "expected a failure: $1"; exit 1; fi
  grep -q "$1" error.log || { cat error.log; exit 1; }
}

rm logs/* monitors/*
printf 'rectifier,time,amps,volts\nR1,2025-01-01T00:00Z,10,24\n' > logs/R1.csv
ln -s R1.csv logs/latest.csv
[ "$(./program 1 undated)" = '2 0 0' ]

cp logs/R1.csv outside.csv
ln -s ../outside.csv logs/escape.csv
fails_with "can't read the logs.*escape.csv"
rm logs/escape.csv

ln -s ../logs/R1.csv logs/back.csv
fails_with "can't read the logs.*back.csv"
rm logs/back.csv

mkfifo monitors/pipe
fails_with "can't read the monitors.*pipe"
