// Words a plan for several cartridges.
import ./clock
import ./columns { Row }
import ./library { Schedule, Visit }
import ./library_plan { LibraryPlan }
import ./lines
import ./report

// All but the files' lines are comments, so the whole text can be given to `replay`.
pub fn plan_text(plan: LibraryPlan) -> Text {
  var all: List<Text> = [report.reads_heading]
  for visit in plan.chosen.visits {
    all.push(visit_line(visit))
    all.extend(report.read_lines(visit.reads))
  }

  all.push("")
  all.extend(comparison_lines(plan))
  lines.text_of(all)
}

fn visit_line(visit: Visit) -> Text {
  (from, to) = (clock.text(visit.from_ms), clock.text(visit.to_ms))
  "# {visit.cartridge} in drive {visit.drive} from {from} to {to}"
}

fn comparison_lines(plan: LibraryPlan) -> List<Text> {
  label = report.count_label(plan.chosen.order.size)
  rows = [
    Row { label, cells: ["mounts", "winding", "reading", "finish"] },
    comparison_row("# this plan", plan.chosen),
    comparison_row("# address order", plan.by_address),
    comparison_row("# request order", plan.by_request),
  ]
  columns.aligned(rows, cell_count: 4)
}

fn comparison_row(label: Str, schedule: Schedule) -> Row {
  Row {
    label,
    cells: [
      schedule.visits.size.with_commas(),
      clock.text(schedule.winding_ms),
      clock.text(schedule.reading_ms),
      clock.text(schedule.finish_ms),
    ],
  }
}
