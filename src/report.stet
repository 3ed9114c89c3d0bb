// Lays out what every printed plan has: a heading, a body with a line for each read, a blank line
// and the comparison. tape_report.stet and library_report.stet fill in the body and the figures.
import ./catalogue
import ./columns { Row, are_words, words }
import ./cost
import ./lines
import ./tape { File, Spot }

// The columns' titles, and each order's figures to go under them.
pub data Comparison {
  titles: List<Text>,
  chosen: List<Text>,
  by_address: List<Text>,
  by_request: List<Text>,
}

// Each row has one word in each column.
pub spec fn Comparison.is_regular(self) -> Bool {
  @titles.size == @chosen.size == @by_address.size == @by_request.size
    and are_words(@titles)
    and are_words(@chosen)
    and are_words(@by_address)
    and are_words(@by_request)
}

// All but the files' lines are comments, so the whole text can be given to `replay`.
pub fn plan_text(order: [File], body: [Text], comparison: Comparison) -> Text {
  proved require catalogue.is_list_of(body, order) and comparison.is_regular()
  claim has_frame(result.lines(), order.size, comparison.titles)
  claim body_of(result.lines()) == body
  claim chosen_figures(result.lines()) == comparison.chosen
  claim address_figures(result.lines()) == comparison.by_address
  claim request_figures(result.lines()) == comparison.by_request
  claim catalogue.is_list_of(result.lines(), order)

  rows = comparison_lines(order.size, comparison)
  var all: List<Text> = [catalogue.plan_heading]
  all.extend(body)
  all.push("")
  all.extend(rows)
  prove lines.can_be_joined(all)
  text = lines.text_of(all)
  spec printed = text.lines()
  spec end = body.size + 1
  proof catalogue.comments_leave_a_list(printed[end..], 0, [])
  proof catalogue.lists_join(printed[..1], [], printed[1..end], order)
  proof catalogue.lists_join(printed[..end], order, printed[end..], [])
  text
}

// The reads begin from the load point.
pub fn read_lines(order: [File]) -> List<Text> {
  proved require catalogue.can_all_be_listed(order)
  claim shows_reads(result, order)
  claim every at, file in order { catalogue.asks_for(result[at], file) }

  var reads = List<Text>(), head = tape.load_point
  for at, file in order {
    invariant reads.size == at and head == cost.head_after(order[..at])

    reads.push(read_line(head, file))
    head = file.end()
  }

  reads
}

fn read_line(head: Spot, file: File) -> Text {
  proved require catalogue.can_be_listed(file.name)
  claim shows_read(result, head, file) and catalogue.asks_for(result, file)

  start = file.start()
  details = "{start.wrap}\t{start.offset}\t{cost.hop_ms(head, start)}"
  proof parts_join(file.name, '\t', details)
  proof catalogue.columns_of_numbers_are_ignored(file, details)
  "{file.name}\t{details}"
}

fn comparison_lines(count: Size, comparison: Comparison) -> List<Text> {
  proved require comparison.is_regular()
  claim result.size == 4
  claim words(result[0]) == count_words(count) + comparison.titles
  claim words(result[1]) == words("# this plan") + comparison.chosen
  claim words(result[2]) == words("# address order") + comparison.by_address
  claim words(result[3]) == words("# request order") + comparison.by_request
  claim every line in result { line.starts_with("# ") and lines.is_one_line(line) }

  rows = [
    comment_row(count_label(count), comparison.titles),
    comment_row("# this plan", comparison.chosen),
    comment_row("# address order", comparison.by_address),
    comment_row("# request order", comparison.by_request),
  ]
  columns.aligned(rows, cell_count: comparison.titles.size)
}

fn comment_row(label: Str, cells: [Text]) -> Row {
  proved require label.starts_with("# ") and lines.is_one_line(label) and are_words(cells)
  claim result.label.starts_with("# ") and result.is_one_line()
  claim result.cells.size == cells.size and result.words() == words(label) + cells

  proof columns.each_cell_is_its_word(cells)
  Row { label, cells }
}

fn count_label(count: Size) -> Text {
  claim result.starts_with("# ") and lines.is_one_line(result)
  claim words(result) == count_words(count)

  label = "# {count.with_noun("file", "files")}"
  spec noun = if count == 1 { "file" } else { "files" }
  prove label == "#".bytes + [' '] + decimal_with_commas(count) + [' '] + noun
  prove words(label) == ["#", decimal_with_commas(count), noun]
  label
}

// The rest of this file is what a printed plan says, line by line, as someone would read it.
pub spec fn has_frame(printed: [Str], count: Int, titles: [List<u8>]) -> Bool {
  printed.size >= 6
    and printed[0] == "# name\twrap\toffset\thop_ms"
    and printed[printed.size - 5] == ""
    and words(printed[printed.size - 4]) == count_words(count) + titles
}

spec fn count_words(count: Int) -> [List<u8>] {
  noun = if count == 1 { "file" } else { "files" }
  ["#", decimal_with_commas(count), noun]
}

pub spec fn body_of(printed: [Str]) -> [Str] {
  require printed.size >= 6

  printed[1..printed.size - 5]
}

pub spec fn shows_reads(printed: [[u8]], order: [File]) -> Bool {
  printed.size == order.size
    and every at, file in order { shows_read(printed[at], cost.head_after(order[..at]), file) }
}

spec fn shows_read(line: [u8], head: Spot, file: File) -> Bool {
  cells = line.parts('\t')
  cells.size == 4
    and cells[0] == file.name
    and parsed_int(cells[1]) == file.start().wrap
    and parsed_int(cells[2]) == file.start().offset
    and parsed_int(cells[3]) == cost.hop_ms(head, file.start())
}

pub spec fn chosen_figures(printed: [Str]) -> [List<u8>] {
  figures_in(printed.get(printed.size - 3) else "", "# this plan")
}

pub spec fn address_figures(printed: [Str]) -> [List<u8>] {
  figures_in(printed.get(printed.size - 2) else "", "# address order")
}

pub spec fn request_figures(printed: [Str]) -> [List<u8>] {
  figures_in(printed.get(printed.size - 1) else "", "# request order")
}

// The words after a row's label. A row that lacks the label has none.
spec fn figures_in(line: [u8], label: [u8]) -> [List<u8>] {
  (row, start) = (words(line), words(label))
  if row.size >= start.size and row[..start.size] == start { row[start.size..] } else { [] }
}
