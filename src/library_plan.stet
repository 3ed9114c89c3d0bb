// Chooses the order of a recall from several cartridges, on several drives.
import ./library { DriveCount, Schedule }
import ./limits
import ./lineup
import ./plan { Plan }
import ./tape { File }

pub data LibraryPlan { chosen: Schedule, by_address: Schedule, by_request: Schedule }

pub fn LibraryPlan.new(requested: [File], drives: DriveCount) -> LibraryPlan {
  proved require requested.size <= limits.most_files
  claim never panics
  claim terminates

  // Every requested file is read exactly once, and nothing else is read.
  claim every file in requested { result.chosen.order.count_of(file) == 1 }
  claim every file in result.chosen.order { requested.has(file) }

  // Each schedule is what the library does with its order, and the plan's finishes soonest.
  claim result.chosen == library.replay(result.chosen.order, drives)
  claim result.by_address == library.replay(result.by_address.order, drives)
  claim result.by_request == library.replay(result.by_request.order, drives)
  claim result.chosen.finish_ms <= min(result.by_address.finish_ms, result.by_request.finish_ms)

  // The simpler orders are what their names say.
  claim result.by_request.order == plan.without_repeats(requested)
  claim is_permutation(result.by_address.order, result.by_request.order)
  claim result.by_address.order.is_sorted_by(file => (file.cartridge, file.address))

  wanted = plan.first_mentions(requested)
  by_request = library.replay(wanted, drives)
  by_address = library.replay(wanted.sorted_by(file => (file.cartridge[..], file.address)), drives)
  lined_up = library.replay(one_visit_each(wanted, drives), drives)

  // The lineup already does as well as address order. Comparing them makes that easy to prove.
  chosen = sooner(sooner(lined_up, by_address), by_request)
  prove is_permutation(chosen.order, wanted)
  LibraryPlan { chosen, by_address, by_request }
}

fn one_visit_each(wanted: [File], drives: DriveCount) -> List<File> {
  proved require wanted.size <= limits.most_files
    and every file: File { wanted.count_of(file) <= 1 }
  claim never panics
  claim terminates
  claim is_permutation(result, wanted)

  // The sort keeps each cartridge's files in request order, as they'd be if it were planned alone.
  by_label = wanted.sorted_by(file => file.cartridge[..])
  runs = by_label.chunks_by(file => file.cartridge)
  proof library.runs_make_the_order(by_label)
  var routes = List<List<File>>(), lengths_ms = List<Int>()
  for at, files in runs {
    invariant routes.size == at and lengths_ms.size == at
    invariant is_permutation(routes.flat_map(route => route), runs[..at].flat_map(run => run))
    invariant every ms in lengths_ms { ms >= 0 }
    invariant lengths_ms.sum() <= library.longest_visit_ms * runs[..at].sum(run => run.size)

    prove every file: File { files.count_of(file) <= 1 } by {
      counts_add_up(runs, file)
      permutation_count_of(by_label, wanted, file)
    }

    proof plan.different_files_have_no_repeats(files)
    route = Plan.new(files).chosen.order
    prove is_permutation(route, files)
    lengths_ms.push(library.visit_ms(route))
    routes.push(route)
  }

  visits = lineup.choose(lengths_ms, drives)
  proof reordering_keeps_the_files(routes, visits)
  visits.flat_map(visit => routes[visit])
}

proof fn reordering_keeps_the_files(routes: [List<File>], visits: [Int]) {
  require is_permutation(visits, range_list(0, routes.size))
  claim is_permutation(visits.flat_map(visit => routes[visit]), routes.flat_map(route => route))

  reordered = visits.map(visit => routes[visit])

  // Reordering the visits only reorders their routes.
  prove is_permutation(reordered, routes) by {
    permutation_map(visits, range_list(0, routes.size), visit => routes.get(visit) else [])
    prove range_list(0, routes.size).map(visit => routes.get(visit) else []) == routes
    prove visits.map(visit => routes.get(visit) else []) == reordered
  }

  flat_map_same(visits, visit => routes[visit], reordered, route => route)
  prove every file: File {
    reordered.flat_map(route => route).count_of(file)
      == routes.flat_map(route => route).count_of(file)
  } by {
    // Each side is a sum over the routes.
    counts_add_up(reordered, file)
    counts_add_up(routes, file)

    // Their order doesn't change a sum.
    permutation_sum(reordered, routes, route => route.count_of(file))
  }
}

proof fn counts_add_up(routes: [List<File>], file: File) {
  claim routes.flat_map(route => route).count_of(file) == routes.sum(route => route.count_of(file))
}

fn sooner(take first: Schedule, take second: Schedule) -> Schedule {
  if second.finish_ms < first.finish_ms { second } else { first }
}
