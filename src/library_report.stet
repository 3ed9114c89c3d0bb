// Words a plan for several cartridges.
import ./catalogue
import ./clock
import ./columns { Row, words }
import ./cost
import ./library { Schedule, Visit }
import ./library_plan { LibraryPlan }
import ./lines
import ./report

// All but the files' lines are comments, so the whole text can be given to `replay`.
pub fn plan_text(plan: LibraryPlan) -> Text {
  proved require catalogue.can_all_be_listed(plan.chosen.order)
  claim shows_plan(result.lines(), plan)
  claim catalogue.is_list_of(result.lines(), plan.chosen.order)

  visits = schedule_lines(plan.chosen)
  comparison = comparison_lines(plan)
  var all: List<Text> = [catalogue.plan_heading]
  all.extend(visits)
  all.push("")
  all.extend(comparison)
  prove lines.can_be_joined(all)
  text = lines.text_of(all)
  spec printed = text.lines()
  spec end = visits.size + 1
  proof catalogue.comments_leave_a_list(printed[end..], 0, [])
  proof catalogue.lists_join(printed[..1], [], printed[1..end], plan.chosen.order)
  proof catalogue.lists_join(printed[..end], plan.chosen.order, printed[end..], [])
  text
}

fn schedule_lines(schedule: Schedule) -> List<Text> {
  proved require catalogue.can_all_be_listed(schedule.order)
  claim shows_visits(result, schedule.visits) and catalogue.is_list_of(result, schedule.order)

  var all = List<Text>()
  for at, visit in schedule.visits {
    invariant catalogue.is_list_of(all, schedule.visits[..at].flat_map(done => done.reads))

    more = visit_lines(visit)
    proof catalogue.lists_join(
      all,
      schedule.visits[..at].flat_map(done => done.reads),
      more,
      visit.reads,
    )
    all.extend(more)
  }

  all
}

fn visit_lines(visit: Visit) -> List<Text> {
  proved require library.is_whole(visit) and catalogue.can_all_be_listed(visit.reads)
  claim shows_visit(result, visit) and catalogue.is_list_of(result, visit.reads)

  var all: List<Text> = [visit_heading(visit)]
  all.extend(report.read_lines(visit.reads))
  proof catalogue.comments_leave_a_list(all, 1, visit.reads)
  all
}

fn visit_heading(visit: Visit) -> Text {
  proved require library.is_whole(visit)
  claim is_visit_heading(result, visit)
  claim result.starts_with("# ") and lines.is_one_line(result)

  (from, to) = (clock.text(visit.from_ms), clock.text(visit.to_ms))
  times = "{from} to {to}"
  prove times.parts(' ') == [from, "to", to] by {
    parts_join(from, ' ', "to".bytes + [' '] + to)
    parts_join("to", ' ', to)
  }

  place = "drive {visit.drive} from"
  prove place.parts(' ') == ["drive", signed_decimal(visit.drive), "from"]
  name = "# {visit.cartridge} in"
  prove name.parts(' ') == ["#", visit.cartridge, "in"]
  proof parts_join(place, ' ', times)
  proof parts_join(name, ' ', place.bytes + [' '] + times)
  "{name} {place} {times}"
}

fn comparison_lines(plan: LibraryPlan) -> List<Text> {
  claim shows_comparison(result, plan)
  claim every line in result { line.starts_with("# ") and lines.is_one_line(line) }

  rows = [
    heading(plan.chosen.order.size),
    comparison_row("# this plan", plan.chosen),
    comparison_row("# address order", plan.by_address),
    comparison_row("# request order", plan.by_request),
  ]
  columns.aligned(rows, cell_count: 4)
}

fn heading(count: Size) -> Row {
  claim result.cells.size == 4
  claim report.is_comment(result) and is_heading(result.words(), count)

  row = Row { label: report.count_label(count), cells: ["mounts", "winding", "reading", "finish"] }
  proof columns.the_words_of_a_short_row(row)
  row
}

fn comparison_row(label: Str, schedule: Schedule) -> Row {
  proved require label.starts_with("# ") and lines.is_one_line(label)
  claim result.cells.size == 4
  claim report.is_comment(result) and has_totals(result.words(), words(label), schedule)

  Row {
    label,
    cells: [
      schedule.visits.size.with_commas(),
      clock.text(schedule.winding_ms),
      clock.text(schedule.reading_ms),
      clock.text(schedule.finish_ms),
    ],
  }
}

// What a printed plan says, line by line, as someone would read it.
pub spec fn shows_plan(printed: [Str], plan: LibraryPlan) -> Bool {
  printed.size >= 6
    and printed[0] == "# name\twrap\toffset\thop_ms"
    and shows_visits(printed[1..printed.size - 5], plan.chosen.visits)
    and printed[printed.size - 5] == ""
    and shows_comparison(printed[printed.size - 4..], plan)
}

spec fn shows_visits(printed: [[u8]], visits: [Visit]) -> Bool {
  last = visits.last() else return printed.size == 0
  first_line = printed.size - last.reads.size - 1
  first_line >= 0
    and shows_visits(printed[..first_line], visits[..visits.size - 1])
    and shows_visit(printed[first_line..], last)
}

spec fn shows_visit(printed: [[u8]], visit: Visit) -> Bool {
  printed.size == visit.reads.size + 1
    and is_visit_heading(printed[0], visit)
    and every at, file in visit.reads {
      report.shows_read(printed[at + 1], cost.head_after(visit.reads[..at]), file)
    }
}

spec fn is_visit_heading(line: [u8], visit: Visit) -> Bool {
  parts = line.parts(' ')
  parts.size == 9
    and parts[..6] == ["#", visit.cartridge, "in", "drive", signed_decimal(visit.drive), "from"]
    and clock.shows(parts[6], visit.from_ms)
    and parts[7] == "to"
    and clock.shows(parts[8], visit.to_ms)
}

spec fn shows_comparison(rows: [[u8]], plan: LibraryPlan) -> Bool {
  rows.size == 4
    and is_heading(words(rows[0]), plan.chosen.order.size)
    and has_totals(words(rows[1]), words("# this plan"), plan.chosen)
    and has_totals(words(rows[2]), words("# address order"), plan.by_address)
    and has_totals(words(rows[3]), words("# request order"), plan.by_request)
}

spec fn is_heading(row: [List<u8>], count: Int) -> Bool {
  row == report.count_words(count) + ["mounts", "winding", "reading", "finish"]
}

// The row has its label, and then the mounts, winding, reading and finish.
spec fn has_totals(row: [List<u8>], label: [List<u8>], schedule: Schedule) -> Bool {
  row.size == label.size + 4
    and row[..label.size] == label
    and row[label.size] == decimal_with_commas(schedule.visits.size)
    and clock.shows(row[label.size + 1], schedule.winding_ms)
    and clock.shows(row[label.size + 2], schedule.reading_ms)
    and clock.shows(row[label.size + 3], schedule.finish_ms)
}
