// Draws the lines of a log, an upload or a saved summary, with good and bad ones in any order.

import rectifier { Folder, Report }
import ./bytes { file_of, lines_of, report_of }

type Content = raw | summary | summary_by_rectifier
type Kind = good | failing | quoted | cut_short | open_quote | own_header | other_header | blank

pub data Draft { content: Content, added: List<Kind>, has_first_line: Bool }

table line_of(folder: Folder, kind: Kind) -> Str {
  :logs     | :own_header   => "rectifier,time,amps,volts"
  :logs     | :other_header => "rectifier,time,V,A"
  :logs     | :good         => "R1,2026-02-10T12:00Z,10,24"
  :logs     | :failing      => "R1,2026-02-10T13:00Z,0,"
  :logs     | :quoted       => `"R1","2026-02-10T14:00Z","10","24"`
  :monitors | :own_header   => "coupon,rectifier,time,millivolts"
  :monitors | :other_header => "coupon,unit,time,mV"
  :monitors | :good         => "C1,R1,2026-02-10T12:00Z,-900"
  :monitors | :failing      => "C1,R1,2026-02-10T14:00Z,-600"
  :monitors | :quoted       => `"C1","R1","2026-02-10T13:00Z","-900"`
  _         | :cut_short    => "R1,2026-0"
  _         | :open_quote   => `"R1`
  _         | :blank        => " "
}

pub fn Draft.lines(self, folder: Folder) -> List<List<u8>> {
  opening: Text = match @content {
    :raw => line_of(folder, :own_header)
    :summary => rectifier.summary_of(report_of("", ""))
    :summary_by_rectifier => rectifier.summary_by_rectifier_of(report_of("", ""))
  }

  lines = lines_of(opening) + @added.map(kind => copy line_of(folder, kind).bytes)
  if @has_first_line { lines } else { lines[1..] }
}

// Returns the report on two drafts whose lines have nothing before them, and end with LF.
pub fn plain_report_of(log: Draft, upload: Draft) -> Report {
  report_of(file_of(log.lines(:logs)), file_of(upload.lines(:monitors)))
}
