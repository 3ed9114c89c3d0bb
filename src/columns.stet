// Lines up a table of ASCII text, without moving a word to another row or column.
import ./lines

pub data Row { label: Text, cells: List<Text> }

// Labels are aligned left and cells right, with two spaces between columns.
pub fn aligned(rows: [Row], cell_count: Size) -> List<Text> {
  proved require every row in rows { row.cells.size == cell_count }
  claim result.size == rows.size
  claim every at, row in rows { shows(result[at], row) }

  label_width = widest(rows, row => row.label.size)
  widths = List.filled_by(cell_count, column => widest(rows, row => row.cells[column].size))
  rows.map(row => row_text(row, label_width, widths))
}

inline fn widest(rows: [Row], width_of: fn(Row) -> Size) -> Size { rows.map(width_of).max() else 0 }

fn row_text(row: Row, label_width: Size, widths: [Size]) -> Text {
  proved require row.cells.size == widths.size
  claim shows(result, row)

  var line = row.label.pad_end(label_width)
  prove words(line) == words(row.label) by {
    if line.size > row.label.size { a_gap_parts_words(row.label, line.size - row.label.size, []) }
  }

  for column, cell in row.cells {
    invariant line.starts_with(row.label) and (lines.is_one_line(line) or not row.is_one_line())
    invariant words(line) == words(row.label) + row.cells[..column].flat_map(done => words(done))

    line = with_cell(line, cell, widths[column])
  }

  line
}

fn with_cell(line: Str, cell: Str, width: Size) -> Text {
  claim result.starts_with(line) and words(result) == words(line) + words(cell)
  claim if lines.is_one_line(line) and lines.is_one_line(cell) { lines.is_one_line(result) }

  padded = cell.pad_start(width)
  spec gap = 2 + padded.size - cell.size
  proof a_gap_parts_words(line, gap, cell)
  "{line}  {padded}"
}

pub spec fn shows(line: [u8], row: Row) -> Bool {
  line.starts_with(row.label)
    and words(line) == row.words()
    and (lines.is_one_line(line) or not row.is_one_line())
}

pub spec fn Row.words(self) -> [List<u8>] { words(@label) + @cells.flat_map(cell => words(cell)) }

pub spec fn Row.is_one_line(self) -> Bool {
  lines.is_one_line(@label) and @cells.all(cell => lines.is_one_line(cell))
}

// What stands between the spaces.
pub spec fn words(line: [u8]) -> [List<u8>] { line.parts(' ').filter(part => part.size > 0) }

// Each cell is one word, on one line.
pub spec fn are_words(cells: [Text]) -> Bool {
  every cell in cells {
    cell.size > 0 and not cell.bytes.has(' ') and lines.is_one_line(cell)
  }
}

pub proof fn each_cell_is_its_word(cells: [Text]) {
  require are_words(cells)
  claim cells.flat_map(cell => words(cell)) == cells

  if cells.size > 0 { each_cell_is_its_word(cells[..cells.size - 1]) }
}

proof fn a_gap_parts_words(left: [u8], gap: Int, right: [u8]) {
  require gap >= 1
  decreases gap
  claim words(left + repeated_byte(' ', gap) + right) == words(left) + words(right)

  rest = repeated_byte(' ', gap - 1) + right
  parts_join(left, ' ', rest)
  if gap > 1 { a_gap_parts_words([], gap - 1, right) }
}
