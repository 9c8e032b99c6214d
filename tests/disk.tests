// Runs the real providers on a simulated disk.

import grants
import rectifier { DiskFolders, DiskSummary, Folders, ReadError, Report, SummaryFile }
import system { FakeDisk }
import ../src/samples { sample_audit }
import ./support/summary_kinds { SummaryKind }

fn sample_disk() -> FakeDisk {
  var disk = FakeDisk.new()
  log = "rectifier,time,amps,volts\nR1,2026-01-05T00:00Z,10,24\n"
  upload = "coupon,rectifier,time,millivolts\nC1,R1,2026-01-05T00:30Z,-900\n"
  disk.write_file("site/logs/2026/january.csv", log)
  disk.write_file("site/logs/.trash/old.csv", "junk")
  disk.write_file("site/monitors/upload.txt", upload)
  disk.write_file("site/monitors/.upload.part", "junk")
  disk.write_file("site/other.csv", "junk")
  disk
}

with Fs, Disk, FileInfo, FileControl = sample_disk()

fn reconcile_site(monitors: Path = "site/monitors") -> Report {
  folders = DiskFolders { logs: grants.readable("site/logs"), monitors: grants.readable(monitors) }
  with Folders = folders { rectifier.reconcile(sample_audit()) }
}

test "subfolders are read, hidden names aren't, and nothing is changed" {
  changes = Fs.changes_tried
  report = reconcile_site()
  expect report.readings.map(entry => "{entry}")
    == ["upload.txt:2: C1 was read with R1 steady at 10.000 A"]
  expect report.log_problems.is_empty()
  expect Fs.changes_tried == changes
}

test "only a dot hides a name, at any depth" {
  names = ["_a.csv", "b.csv.bak", "c", "d.old/e.tmp", "d.old/.f.csv", "d.old/.g/h.csv", "~i.csv"]
  for name in names { Fs.write_file("site/monitors/{name}", "junk") }
  expect reconcile_site().readings.map(entry => entry.source.file)
    == ["_a.csv", "b.csv.bak", "c", "d.old/e.tmp", "upload.txt", "~i.csv"]
}

test "a missing folder isn't taken for an empty one" {
  expect reconcile_site("site/nowhere") fails ReadError { folder: :monitors, .. }
}

test "a failing disk gives the whole report or none" {
  whole = reconcile_site()
  simulate(() => {
    report = reconcile_site() catch _ { return }
    expect report == whole
  })
}

fn save_to(name: Str, report: Report, kind: SummaryKind = :monthly) {
  with SummaryFile = DiskSummary.new(grants.writable("site"), name) { kind.save(report) }
}

test "only the summary is written, and the next run doesn't take it for a raw file" {
  name = each("summary.csv", "logs/summary.csv", "monitors/records.csv")
  kind = each(SummaryKind.all)
  report = reconcile_site()
  var expected = copy Fs.files
  expected["site/{name}"] = copy kind.text_of(report).bytes
  save_to(name, report, kind)
  expect Fs.files == expected
  expect reconcile_site() == report
}

test "a save replaces even a raw log" {
  report = reconcile_site()
  save_to("logs/2026/january.csv", report)
  expect Fs.files.get("site/logs/2026/january.csv") == copy rectifier.summary_of(report).bytes
}

test "the summary's name can't lead out of its folder" {
  files = Fs.files
  expect save_to(each("../summary.csv", "/summary.csv", ""), reconcile_site()) fails _
  expect Fs.files == files
}

test "the summary's name can't begin with ./" {
  files = Fs.files
  expect save_to("./summary.csv", reconcile_site()) fails _
  expect Fs.files == files
}

test "a failing disk leaves the old summary or the new one" {
  report = reconcile_site()
  summary = rectifier.summary_of(report)
  Fs.write_file("site/summary.csv", "old")
  simulate(() => {
    save_to("summary.csv", report) catch _ { return }
    expect Fs.files.get("site/summary.csv") == copy summary.bytes
  })

  expect Fs.files.get("site/summary.csv") is some(kept) and (kept == "old" or kept == summary.bytes)
}
