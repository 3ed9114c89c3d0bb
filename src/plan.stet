// Chooses the order of a recall.
import ./cost
import ./drive
import ./greedy
import ./improve
import ./tape { File }

// An order of reads, and the time that it's predicted to take.
pub type Route { pub readonly order: List<File>, pub readonly ms: Int }

pub data Plan { chosen: Route, by_address: Route, by_request: Route }

pub fn Route.new(take order: List<File>) -> Route { Route { ms: cost.predict_ms(order), order } }

pub fn Plan.new(requested: [File]) -> Plan {
  by_request = Route.new(first_mentions(requested))
  by_address = Route.new(by_request.order.sorted_by(file => file.address))
  nearest_first = by_request.rearranged(greedy.turns(by_request.order))
  draft = faster(faster(by_request, by_address), nearest_first)
  improved = draft.rearranged(improve.turns(draft.order))
  Plan { chosen: faster(draft, improved), by_address, by_request }
}

// A search only says when each file's turn comes, so no slip in one can lose or repeat a file.
fn Route.rearranged(self, turn_of: [Int]) -> Route {
  require turn_of.size == @order.size

  positions = List.filled_by(@order.size, at => at).sorted_by(at => turn_of[at])
  Route.new(positions.map(at => @order[at]))
}

fn faster(take first: Route, take second: Route) -> Route {
  if second.ms < first.ms { second } else { first }
}

fn first_mentions(requested: [File]) -> List<File> {
  var seen = Set<File>(), files = List<File>()
  for file in requested {
    if not seen.has(file) {
      seen.add(file)
      files.push(file)
    }
  }

  files
}
