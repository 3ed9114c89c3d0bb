import unicode

type Width = Int where 1 <= it <= 20

test "it lays out a table as the library does" (sizes: List<[Width; 4]>) {
  cells = sizes.map(row => row.map(width => "x".repeat(width)))
  rows = cells.map(row => Row { label: row[0], cells: [row[1], row[2], row[3]] })
  expect lines.text_of(aligned(rows))
    == unicode.format_table(cells, [:left, :right, :right, :right])
}
