// The columns of the reports' tables, and how they're lined up.
part of report

// A column's name is its heading.
table ReportColumn | places: Places {
  rank             | 0
  from_m           | 2
  to_m             | 2
  risk             | 2
  climb_m          | 3
  steep_m          | 2
  fall_line_m      | 2
  worn_m           | 2
  today_m          | 2
  hours            | 2
  walking          | 2
}

const stretch_columns = [
  ReportColumn.rank,
  :from_m,
  :to_m,
  :risk,
  :climb_m,
  :steep_m,
  :fall_line_m,
  :worn_m,
]

const camping_columns = joined(stretch_columns, [ReportColumn.today_m])
const oversized_columns = joined(stretch_columns, [ReportColumn.hours, :walking])

// A table's columns are an array, since a loop of a fixed size is faster.
fn joined<n, m>(first: [ReportColumn; n], rest: [ReportColumn; m]) -> [ReportColumn; n + m] {
  var both = [first[0]; n + m]
  both[..n].copy_from(first)
  both[n..].copy_from(rest)
  both
}

// A number for each column, in units of its last decimal place.
type Row { cells: [Int; ReportColumn.all.size] = [0; ReportColumn.all.size] }

inline fn Row.cell(self, column: ReportColumn) -> Int { @cells[Int(column)] }
inline fn Row.set(edit self, column: ReportColumn, units: Int) { @cells[Int(column)] = units }

// Fills in the `stretch_columns`.
inline fn Row.new(rank: Int, stretch: Stretch) -> Row {
  var row = Row {}
  row.set(:rank, rank)
  row.set(:from_m, stretch.from)
  row.set(:to_m, stretch.to)
  row.set(:risk, stretch.totals.risk())
  row.set(:climb_m, stretch.totals.climb_mm())
  row.set(:steep_m, stretch.totals.steep_cm)
  row.set(:fall_line_m, stretch.totals.fall_line_cm)
  row.set(:worn_m, stretch.totals.worn_cm)
  row
}

const column_gap = "  "

// Returns the width of each column in a table of these items, with the gap before it.
inline fn widths_of<Item, n>(
  columns: [ReportColumn; n],
  items: [Item],
  row_of: fn(Item) -> Row,
) -> [Size; n] {
  var most = [0; n], widths: [Size; n] = [0; n]
  for item in items {
    row = row_of(item)
    for at, column in columns { most[at] = max(most[at], row.cell(column)) }
  }

  for at, column in columns {
    gap = if at == 0 { 0 } else { column_gap.size }
    widths[at] = gap + max(column.name.size, width_of(most[at], column.places))
  }

  widths
}

inline fn add_headings<n>(edit out: Page, columns: [ReportColumn; n], widths: [Size; n]) {
  for at, column in columns { out.add_padded(column.name, widths[at]) }
}

inline fn add_row<n>(edit out: Page, columns: [ReportColumn; n], widths: [Size; n], row: Row) {
  for at, column in columns { out.add_number(row.cell(column), column.places, widths[at]) }
}

// The cells are all numbers, so none needs quotes.
inline fn add_csv_row<n>(edit out: Page, columns: [ReportColumn; n], row: Row) {
  for at, column in columns {
    if at > 0 { out.add(",") }
    out.add_number(row.cell(column), column.places)
  }

  out.add("\n")
}

// Puts the rows in trail order, and adds them under their headings.
inline fn add_table<n>(edit out: Page, columns: [ReportColumn; n], edit rows: [Row]) {
  rows.sort_by(row => row.cell(:from_m))
  widths = widths_of(columns, rows, row => row)
  add_headings(edit out, columns, widths)
  out.add("\n")
  for row in rows {
    add_row(edit out, columns, widths, row)
    out.add("\n")
  }
}

// Returns the end of a line whose last cell is text. The library takes out whatever could break the
// table, such as a control character, and a cell that's then empty gets no gap.
fn last_cell(text: Str) -> Text {
  line = unicode.format_table([[text]], [])
  if line == "\n" { line } else { column_gap + line }
}
