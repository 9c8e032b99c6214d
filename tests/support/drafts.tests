// Draws the lines of a log, an upload or a saved summary, with good and bad ones in any order.

import rectifier { Folder, Report }
import ./bytes { file_of, lines_of, report_of }
import ./summary_kinds { SummaryKind }

pub type LineKind =
  | own_header
  | renamed_header
  | reordered_header
  | good
  | failing
  | quoted
  | named_like_a_header
  | cut_short
  | open_quote
  | blank

pub table line_of(folder: Folder, kind: LineKind) -> Str {
  :logs     | :own_header          => "rectifier,time,amps,volts"
  :logs     | :renamed_header      => "rectifier,time,V,A"
  :logs     | :reordered_header    => "rectifier,time,volts,amps"
  :logs     | :good                => "R1,2026-02-10T12:00Z,10,24"
  :logs     | :failing             => "R1,2026-02-10T13:00Z,0,"
  :logs     | :quoted              => `"R1","2026-02-10T14:00Z","10","24"`
  :logs     | :named_like_a_header => "rectifier,2026-02-10T12:00Z,10,volts"
  :monitors | :own_header          => "coupon,rectifier,time,millivolts"
  :monitors | :renamed_header      => "coupon,unit,time,mV"
  :monitors | :reordered_header    => "rectifier,coupon,time,millivolts"
  :monitors | :good                => "C1,R1,2026-02-10T12:00Z,-900"
  :monitors | :failing             => "C1,R1,2026-02-10T14:00Z,-600"
  :monitors | :quoted              => `"C1","R1","2026-02-10T13:00Z","-900"`
  :monitors | :named_like_a_header => "coupon,rectifier,2026-02-10T12:00Z,-900"
  _         | :cut_short           => "R1,2026-0"
  _         | :open_quote          => `"R1`
  _         | :blank               => " "
}

// It opens with that summary, or else with the folder's own header.
pub data Draft { summary: SummaryKind?, added: List<LineKind>, has_first_line: Bool }

pub fn Draft.lines(self, folder: Folder) -> List<List<u8>> {
  opening: Text = match @summary {
    none => line_of(folder, :own_header)
    some(kind) => kind.text_of(report_of("", ""))
  }

  lines = lines_of(opening) + @added.map(kind => copy line_of(folder, kind).bytes)
  if @has_first_line { lines } else { lines[1..] }
}

// Returns the report on two drafts whose lines have nothing before them, and end with LF.
pub fn plain_report_of(log: Draft, upload: Draft) -> Report {
  report_of(file_of(log.lines(:logs)), file_of(upload.lines(:monitors)))
}
