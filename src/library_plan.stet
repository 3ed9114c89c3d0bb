// Chooses the order of a recall from several cartridges, on several drives.
import ./library { DriveCount, Schedule }
import ./lineup
import ./plan { Plan }
import ./tape { File }

pub data LibraryPlan { chosen: Schedule, by_address: Schedule, by_request: Schedule }

pub fn LibraryPlan.new(requested: [File], drives: DriveCount) -> LibraryPlan {
  proved require requested.size <= tape.most_files

  wanted = plan.first_mentions(requested)
  by_request = library.replay(wanted, drives)
  by_address = library.replay(wanted.sorted_by(file => (file.cartridge[..], file.address)), drives)
  lined_up = library.replay(one_visit_each(wanted, drives), drives)

  // The lineup already does as well as address order. Comparing them makes that easy to prove.
  chosen = sooner(sooner(lined_up, by_address), by_request)
  LibraryPlan { chosen, by_address, by_request }
}

fn one_visit_each(wanted: [File], drives: DriveCount) -> List<File> {
  proved require wanted.size <= tape.most_files

  // The sort keeps each cartridge's files in request order, as they'd be if it were planned alone.
  by_label = wanted.sorted_by(file => file.cartridge[..])
  routes = by_label.chunks_by(file => file.cartridge).map(files => Plan.new(files).chosen.order)
  lengths_ms = routes.map(route => library.visit_ms(route))
  lineup.choose(lengths_ms, drives).flat_map(visit => routes[visit])
}

fn sooner(take first: Schedule, take second: Schedule) -> Schedule {
  if second.finish_ms < first.finish_ms { second } else { first }
}
