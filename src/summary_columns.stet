// The columns of the two summaries, for writing them and for recognizing saved ones.

pub type Content = month | name | verdict | count | reasons

// A column's heading is its name here.
pub table Column                | holds: Content {
  month                         | :month
  rectifier                     | :name
  verdict                       | :verdict
  hours                         | :count
  outage_hours                  | :count
  drifting_hours                | :count
  allowed_hours                 | :count
  readings                      | :count
  off_readings                  | :count
  drifting_readings             | :count
  unmatched_readings            | :count
  coupons                       | :count
  failed_coupons                | :count
  unreadable_lines_in_all_files | :count
  reasons                       | :reasons
}

pub const monthly_columns: List<Column> = [
  :month,
  :verdict,
  :hours,
  :outage_hours,
  :allowed_hours,
  :readings,
  :off_readings,
  :drifting_readings,
  :unmatched_readings,
  :unreadable_lines_in_all_files,
  :reasons,
]

pub const by_rectifier_columns: List<Column> = [
  :month,
  :rectifier,
  :verdict,
  :hours,
  :outage_hours,
  :drifting_hours,
  :coupons,
  :failed_coupons,
  :unreadable_lines_in_all_files,
  :reasons,
]

pub const monthly_header = header_of(monthly_columns)
pub const by_rectifier_header = header_of(by_rectifier_columns)

fn header_of(columns: [Column]) -> Text { columns.map(column => column.name).join(",") }

pub fn verdict_cell(is_protected: Bool) -> Str {
  if is_protected { "protected" } else { "not protected" }
}
