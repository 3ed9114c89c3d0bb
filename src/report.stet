// Words the results for the person who asked.
import ./clock
import ./columns { Row }
import ./cost
import ./lines
import ./plan { Plan, Route }
import ./tape { File }

// All but the files' lines are comments, so the whole text can be given to `replay`.
pub fn plan_text(plan: Plan) -> Text { order_text(plan.chosen.order) + comparison_text(plan) }

fn order_text(order: [File]) -> Text {
  var text = "# name\twrap\toffset\thop_ms\n", head = tape.load_point
  for file in order {
    start = file.start()
    text.add("{file.name}\t{start.wrap}\t{start.offset}\t{cost.hop_ms(head, start)}\n")
    head = file.end()
  }

  text
}

fn comparison_text(plan: Plan) -> Text {
  count = plan.chosen.order.size.with_noun("file", "files")
  rows = [
    Row { label: "# {count}", cells: ["winding", "reading", "total"] },
    comparison_row("# this plan", plan.chosen),
    comparison_row("# address order", plan.by_address),
    comparison_row("# request order", plan.by_request),
  ]
  "\n{lines.text_of(columns.aligned(rows))}"
}

fn comparison_row(label: Str, route: Route) -> Row {
  reading_ms = cost.total_read_ms(route.order)
  Row {
    label,
    cells: [clock.text(route.ms - reading_ms), clock.text(reading_ms), clock.text(route.ms)],
  }
}
