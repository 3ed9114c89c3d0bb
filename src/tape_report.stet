// Words a plan for one tape, in report.stet's layout.
import ./catalogue
import ./clock
import ./columns
import ./cost
import ./plan { Plan, Route }
import ./report { Comparison }
import ./tape { File }

pub fn plan_text(plan: Plan) -> Text {
  proved require catalogue.can_all_be_listed(plan.chosen.order)
  claim shows_plan(result.lines(), plan.chosen.order, plan.by_address.order, plan.by_request.order)
  claim catalogue.is_list_of(result.lines(), plan.chosen.order)

  reads = report.read_lines(plan.chosen.order)
  proof catalogue.comments_leave_a_list(reads, 0, plan.chosen.order)
  comparison = Comparison {
    titles: ["winding", "reading", "total"],
    chosen: times(plan.chosen),
    by_address: times(plan.by_address),
    by_request: times(plan.by_request),
  }

  report.plan_text(plan.chosen.order, reads, comparison)
}

fn times(route: Route) -> List<Text> {
  claim columns.are_words(result) and shows_times(result, route.order)

  reading_ms = cost.total_read_ms(route.order)
  [clock.text(route.ms - reading_ms), clock.text(reading_ms), clock.text(route.ms)]
}

// What a printed plan says, as someone would read it.
pub spec fn shows_plan(
  printed: [Str],
  order: [File],
  by_address: [File],
  by_request: [File],
) -> Bool {
  report.has_frame(printed, order.size, ["winding", "reading", "total"])
    and report.shows_reads(report.body_of(printed), order)
    and shows_times(report.chosen_figures(printed), order)
    and shows_times(report.address_figures(printed), by_address)
    and shows_times(report.request_figures(printed), by_request)
}

// The figures are the winding, reading and total. The drive takes `recall_ms`.
spec fn shows_times(figures: [List<u8>], order: [File]) -> Bool {
  figures.size == 3
    and clock.shows(figures[0], cost.recall_ms(order) - cost.reading_ms(order))
    and clock.shows(figures[1], cost.reading_ms(order))
    and clock.shows(figures[2], cost.recall_ms(order))
}
