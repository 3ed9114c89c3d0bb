// Chooses the order of a recall.
import ./cost
import ./drive
import ./tape { File }

// An order of reads, and the time that it's predicted to take.
pub type Route { pub readonly order: List<File>, pub readonly ms: Int }

pub data Plan { chosen: Route, by_address: Route, by_request: Route }

pub fn Route.new(take order: List<File>) -> Route { Route { ms: cost.predict_ms(order), order } }

pub fn Plan.new(requested: [File]) -> Plan {
  by_request = Route.new(first_mentions(requested))
  by_address = Route.new(by_request.order.sorted_by(file => file.address))
  Plan { chosen: faster(by_request, by_address), by_address, by_request }
}

fn faster(take first: Route, take second: Route) -> Route {
  if second.ms < first.ms { second } else { first }
}

fn first_mentions(requested: [File]) -> List<File> {
  var seen = Set<File>(), files = List<File>()
  for file in requested {
    if not seen.has(file) {
      seen.add(file)
      files.push(file)
    }
  }

  files
}
