// Words a plan for several cartridges, in report.stet's layout.
import ./catalogue
import ./clock
import ./columns
import ./library { Schedule, Visit }
import ./library_plan { LibraryPlan }
import ./lines
import ./report { Comparison }

pub fn plan_text(plan: LibraryPlan) -> Text {
  proved require catalogue.can_all_be_listed(plan.chosen.order)
  claim shows_plan(result.lines(), plan)
  claim catalogue.is_list_of(result.lines(), plan.chosen.order)

  comparison = Comparison {
    titles: ["mounts", "winding", "reading", "finish"],
    chosen: totals(plan.chosen),
    by_address: totals(plan.by_address),
    by_request: totals(plan.by_request),
  }

  report.plan_text(plan.chosen.order, schedule_lines(plan.chosen), comparison)
}

fn schedule_lines(schedule: Schedule) -> List<Text> {
  proved require catalogue.can_all_be_listed(schedule.order)
  claim shows_visits(result, schedule.visits) and catalogue.is_list_of(result, schedule.order)

  var all = List<Text>()
  for at, visit in schedule.visits {
    invariant catalogue.is_list_of(all, schedule.visits[..at].flat_map(done => done.reads))

    more = visit_lines(visit)
    proof catalogue.lists_join(
      all,
      schedule.visits[..at].flat_map(done => done.reads),
      more,
      visit.reads,
    )
    all.extend(more)
  }

  all
}

fn visit_lines(visit: Visit) -> List<Text> {
  proved require library.is_whole(visit) and catalogue.can_all_be_listed(visit.reads)
  claim shows_visit(result, visit) and catalogue.is_list_of(result, visit.reads)

  var all: List<Text> = [visit_heading(visit)]
  all.extend(report.read_lines(visit.reads))
  proof catalogue.comments_leave_a_list(all, 1, visit.reads)
  all
}

fn visit_heading(visit: Visit) -> Text {
  proved require library.is_whole(visit)
  claim is_visit_heading(result, visit)
  claim result.starts_with("# ") and lines.is_one_line(result)

  (from, to) = (clock.text(visit.from_ms), clock.text(visit.to_ms))
  times = "{from} to {to}"
  prove times.parts(' ') == [from, "to", to] by {
    parts_join(from, ' ', "to".bytes + [' '] + to)
    parts_join("to", ' ', to)
  }

  place = "drive {visit.drive} from"
  prove place.parts(' ') == ["drive", signed_decimal(visit.drive), "from"]
  name = "# {visit.cartridge} in"
  prove name.parts(' ') == ["#", visit.cartridge, "in"]
  proof parts_join(place, ' ', times)
  proof parts_join(name, ' ', place.bytes + [' '] + times)
  "{name} {place} {times}"
}

fn totals(schedule: Schedule) -> List<Text> {
  claim columns.are_words(result) and shows_totals(result, schedule)

  [
    schedule.visits.size.with_commas(),
    clock.text(schedule.winding_ms),
    clock.text(schedule.reading_ms),
    clock.text(schedule.finish_ms),
  ]
}

// What a printed plan says, as someone would read it.
pub spec fn shows_plan(printed: [Str], plan: LibraryPlan) -> Bool {
  report.has_frame(printed, plan.chosen.order.size, ["mounts", "winding", "reading", "finish"])
    and shows_visits(report.body_of(printed), plan.chosen.visits)
    and shows_totals(report.chosen_figures(printed), plan.chosen)
    and shows_totals(report.address_figures(printed), plan.by_address)
    and shows_totals(report.request_figures(printed), plan.by_request)
}

spec fn shows_visits(printed: [[u8]], visits: [Visit]) -> Bool {
  last = visits.last() else return printed.size == 0
  first_line = printed.size - last.reads.size - 1
  first_line >= 0
    and shows_visits(printed[..first_line], visits[..visits.size - 1])
    and shows_visit(printed[first_line..], last)
}

spec fn shows_visit(printed: [[u8]], visit: Visit) -> Bool {
  printed.size >= 1
    and is_visit_heading(printed[0], visit)
    and report.shows_reads(printed[1..], visit.reads)
}

spec fn is_visit_heading(line: [u8], visit: Visit) -> Bool {
  parts = line.parts(' ')
  parts.size == 9
    and parts[..6] == ["#", visit.cartridge, "in", "drive", signed_decimal(visit.drive), "from"]
    and clock.shows(parts[6], visit.from_ms)
    and parts[7] == "to"
    and clock.shows(parts[8], visit.to_ms)
}

// The figures are the mounts, winding, reading and finish.
spec fn shows_totals(figures: [List<u8>], schedule: Schedule) -> Bool {
  figures.size == 4
    and figures[0] == decimal_with_commas(schedule.visits.size)
    and clock.shows(figures[1], schedule.winding_ms)
    and clock.shows(figures[2], schedule.reading_ms)
    and clock.shows(figures[3], schedule.finish_ms)
}
