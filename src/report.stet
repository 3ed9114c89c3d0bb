// Words the results for the person who asked.
import ./catalogue
import ./clock
import ./columns { Row, words }
import ./cost
import ./lines
import ./plan { Plan, Route }
import ./tape { File, Spot }

// All but the files' lines are comments, so the whole text can be given to `replay`.
pub fn plan_text(plan: Plan) -> Text {
  proved require catalogue.can_all_be_listed(plan.chosen.order)
  claim shows_plan(result.lines(), plan.chosen.order, plan.by_address.order, plan.by_request.order)
  claim catalogue.is_list_of(result.lines(), plan.chosen.order)

  reads = read_lines(plan.chosen.order)
  comparison = comparison_lines(plan)
  var all: List<Text> = [catalogue.plan_heading]
  all.extend(reads)
  all.push("")
  all.extend(comparison)
  prove lines.can_be_joined(all)
  text = lines.text_of(all)
  spec printed = text.lines()
  proof catalogue.comments_leave_a_list(printed, 1, plan.chosen.order)
  text
}

pub fn read_lines(order: [File]) -> List<Text> {
  proved require catalogue.can_all_be_listed(order)
  claim result.size == order.size
  claim every at, file in order {
    shows_read(result[at], cost.head_after(order[..at]), file)
      and catalogue.asks_for(result[at], file)
  }

  var reads = List<Text>(), head = tape.load_point
  for at, file in order {
    invariant reads.size == at and head == cost.head_after(order[..at])

    reads.push(read_line(head, file))
    head = file.end()
  }

  reads
}

fn read_line(head: Spot, file: File) -> Text {
  proved require catalogue.can_be_listed(file.name)
  claim shows_read(result, head, file) and catalogue.asks_for(result, file)

  start = file.start()
  details = "{start.wrap}\t{start.offset}\t{cost.hop_ms(head, start)}"
  proof parts_join(file.name, '\t', details)
  proof catalogue.columns_of_numbers_are_ignored(file, details)
  "{file.name}\t{details}"
}

fn comparison_lines(plan: Plan) -> List<Text> {
  claim shows_comparison(result, plan.chosen.order, plan.by_address.order, plan.by_request.order)
  claim every line in result { line.starts_with("# ") and lines.is_one_line(line) }

  rows = [
    heading(plan.chosen.order.size),
    comparison_row("# this plan", plan.chosen),
    comparison_row("# address order", plan.by_address),
    comparison_row("# request order", plan.by_request),
  ]
  columns.aligned(rows, cell_count: 3)
}

fn heading(count: Size) -> Row {
  claim result.cells.size == 3
  claim is_comment(result) and is_heading(result.words(), count)

  row = Row { label: count_label(count), cells: ["winding", "reading", "total"] }
  proof columns.the_words_of_a_short_row(row)
  row
}

pub fn count_label(count: Size) -> Text {
  claim result.starts_with("# ") and lines.is_one_line(result)
  claim words(result) == count_words(count)

  label = "# {count.with_noun("file", "files")}"
  spec noun = if count == 1 { "file" } else { "files" }
  prove label == "#".bytes + [' '] + decimal_with_commas(count) + [' '] + noun
  prove words(label) == ["#", decimal_with_commas(count), noun]
  label
}

fn comparison_row(label: Str, route: Route) -> Row {
  proved require label.starts_with("# ") and lines.is_one_line(label)
  claim result.cells.size == 3
  claim is_comment(result) and has_times(result.words(), words(label), route.order)

  reading_ms = cost.total_read_ms(route.order)
  Row {
    label,
    cells: [clock.text(route.ms - reading_ms), clock.text(reading_ms), clock.text(route.ms)],
  }
}

// What a printed plan says, line by line, as someone would read it.
pub spec fn shows_plan(
  printed: [Str],
  order: [File],
  by_address: [File],
  by_request: [File],
) -> Bool {
  printed.size == order.size + 6
    and printed[0] == "# name\twrap\toffset\thop_ms"
    and (every at, file in order {
      shows_read(printed[at + 1], cost.head_after(order[..at]), file)
    })
    and printed[order.size + 1] == ""
    and shows_comparison(printed[order.size + 2..], order, by_address, by_request)
}

pub spec fn shows_read(line: [u8], head: Spot, file: File) -> Bool {
  cells = line.parts('\t')
  cells.size == 4
    and cells[0] == file.name
    and parsed_int(cells[1]) == file.start().wrap
    and parsed_int(cells[2]) == file.start().offset
    and parsed_int(cells[3]) == cost.hop_ms(head, file.start())
}

spec fn shows_comparison(
  rows: [[u8]],
  order: [File],
  by_address: [File],
  by_request: [File],
) -> Bool {
  rows.size == 4
    and is_heading(words(rows[0]), order.size)
    and has_times(words(rows[1]), words("# this plan"), order)
    and has_times(words(rows[2]), words("# address order"), by_address)
    and has_times(words(rows[3]), words("# request order"), by_request)
}

spec fn is_heading(row: [List<u8>], count: Int) -> Bool {
  row == count_words(count) + ["winding", "reading", "total"]
}

pub spec fn count_words(count: Int) -> [List<u8>] {
  noun = if count == 1 { "file" } else { "files" }
  ["#", decimal_with_commas(count), noun]
}

// The row has its label, and then the winding, reading and total. The drive takes `recall_ms`.
spec fn has_times(row: [List<u8>], label: [List<u8>], order: [File]) -> Bool {
  row.size == label.size + 3
    and row[..label.size] == label
    and clock.shows(row[label.size], cost.recall_ms(order) - cost.reading_ms(order))
    and clock.shows(row[label.size + 1], cost.reading_ms(order))
    and clock.shows(row[label.size + 2], cost.recall_ms(order))
}

pub spec fn is_comment(row: Row) -> Bool { row.label.starts_with("# ") and row.is_one_line() }
