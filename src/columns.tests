import unicode

type Width = Int where 1 <= it <= 20

test "it lays out a table as the library does" (sizes: List<[Width; 5]>) {
  cell_count = each(3, 4)
  cells = sizes.map(row => row[..=cell_count].map(width => "x".repeat(width)))
  rows = cells.map(row => Row { label: row[0], cells: row[1..].list() })
  expect lines.text_of(aligned(rows, cell_count))
    == unicode.format_table(cells, [:left, :right, :right, :right, :right])
}
