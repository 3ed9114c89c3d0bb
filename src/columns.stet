// Lines up a table of ASCII text, without moving a word to another row or column.
import ./lines

pub data Row { label: Text, cells: [Text; 3] }

// Labels are aligned left and cells right, with two spaces between columns.
pub fn aligned(rows: [Row]) -> List<Text> {
  claim result.size == rows.size
  claim every at, row in rows { shows(result[at], row) }

  label_width = widest(rows, row => row.label.size)
  widths = [
    widest(rows, row => row.cells[0].size),
    widest(rows, row => row.cells[1].size),
    widest(rows, row => row.cells[2].size),
  ]
  rows.map(row => row_text(row, label_width, widths))
}

inline fn widest(rows: [Row], width_of: fn(Row) -> Size) -> Size { rows.map(width_of).max() else 0 }

fn row_text(row: Row, label_width: Size, widths: [Size; 3]) -> Text {
  claim shows(result, row)

  label = row.label.pad_end(label_width)
  prove words(label) == words(row.label) by {
    if label.size > row.label.size {
      a_gap_parts_words(row.label, label.size - row.label.size, [])
    }
  }

  with_one = with_cell(label, row.cells[0], widths[0])
  with_two = with_cell(with_one, row.cells[1], widths[1])
  with_cell(with_two, row.cells[2], widths[2])
}

fn with_cell(line: Str, cell: Str, width: Size) -> Text {
  claim result.starts_with(line) and words(result) == words(line) + words(cell)
  claim if lines.is_one_line(line) and lines.is_one_line(cell) { lines.is_one_line(result) }

  padded = cell.pad_start(width)
  spec gap = 2 + padded.size - cell.size
  proof a_gap_parts_words(line, gap, cell)
  "{line}  {padded}"
}

pub spec fn shows(line: [u8], row: Row) -> Bool {
  line.starts_with(row.label)
    and words(line) == row.words()
    and (lines.is_one_line(line) or not row.is_one_line())
}

pub spec fn Row.words(self) -> [List<u8>] {
  words(@label) + words(@cells[0]) + words(@cells[1]) + words(@cells[2])
}

pub spec fn Row.is_one_line(self) -> Bool {
  lines.is_one_line(@label) and @cells.all(cell => lines.is_one_line(cell))
}

// What stands between the spaces.
pub spec fn words(line: [u8]) -> [List<u8>] { line.parts(' ').filter(part => part.size > 0) }

proof fn a_gap_parts_words(left: [u8], gap: Int, right: [u8]) {
  require gap >= 1
  decreases gap
  claim words(left + repeated_byte(' ', gap) + right) == words(left) + words(right)

  rest = repeated_byte(' ', gap - 1) + right
  parts_join(left, ' ', rest)
  if gap > 1 { a_gap_parts_words([], gap - 1, right) }
}
