import random
import ./fixtures { FewDrives, Shelved, file_on, once_each, scattered }
import ./tape { Label }

fn labels(schedule: Schedule) -> List<Label> { schedule.visits.map(visit => visit.cartridge) }

fn check_rules(requested: [File], drives: DriveCount) {
  planned = LibraryPlan.new(requested, drives)
  chosen = planned.chosen
  by_request = once_each(requested)
  expect chosen.order.size == by_request.size and Set.of(chosen.order) == Set.of(by_request)

  by_address = by_request.sorted_by(file => file.address).sorted_by(file => file.cartridge)
  expect planned.by_request == library.replay(by_request, drives)
  expect planned.by_address == library.replay(by_address, drives)
  expect chosen == library.replay(chosen.order, drives)
  for other in [by_request, by_address, requested.list()] {
    expect chosen.finish_ms <= library.replay(other, drives).finish_ms
  }

  // Each cartridge has one visit, with its own plan's route, unless request order is sooner.
  lined_up = library.replay(one_visit_each(by_request, drives), drives)
  is_request_sooner = planned.by_request.finish_ms < lined_up.finish_ms
  expect chosen == if is_request_sooner { planned.by_request } else { lined_up }
  expect labels(lined_up).sorted() == Set.of(requested.map(file => file.cartridge)).keys().sorted()
  for visit in lined_up.visits {
    alone = requested.filter(file => file.cartridge == visit.cartridge)
    expect visit.reads == Plan.new(alone).chosen.order
  }
}

test "the rules hold for a few cartridges" (shelved: List<Shelved>, drives: FewDrives) {
  check_rules(shelved.map(item => item.file()), drives)
}

test "the rules hold for more than eight cartridges" {
  var rng = random.new(each(0..10))
  requested = scattered(60, rng.below(1000))
    .map(file => { file_on("T{rng.below(12)}", file.address, file.blocks) })
  check_rules(requested, each(1, 2, 3, 5, 64))
}

// Longest first would finish later than address order does, and request order later still.
test "more than eight cartridges never lose to address order" {
  minutes = [7, 7, 6, 4, 4, 6, 5, 5, 4]
  files = List.filled_by(9, at => file_on("T{at}", 0, (60_000 * minutes[at] - 55_000) / 10))
  requested = files.sorted_by(file => file.blocks)
  check_rules(requested, 4)
  expect LibraryPlan.new(requested, 4).chosen.order == files
}

test "visits that tie are ranked by label in ASCII order" {
  requested = ["a1", "B9", "7", "B10", "A1"].map(label => file_on(label, 0, 1))
  expect labels(LibraryPlan.new(requested, 1).chosen) == ["7", "A1", "B10", "B9", "a1"]
}

test "request order becomes the plan if visiting a cartridge twice is sooner" {
  requested = [
    file_on("A", 0, 100_000),
    file_on("B", 0, 200_000),
    file_on("C", 0, 200_000),
    file_on("A", 100_000, 100_000),
  ]
  expect LibraryPlan.new(requested, 2).chosen.order == requested
  expect labels(LibraryPlan.new(requested, each(1, 3)).chosen) == ["A", "B", "C"]
}

// A repeat changes which drive each later visit gets, so it isn't obvious that it can't help.
test "a list's repeats never make it finish sooner" (shelved: List<Shelved>, drives: FewDrives) {
  files = shelved.map(item => item.file())
  for at in 0..files.size {
    for repeated in files[..at] {
      requested = files[..at].list() + [repeated] + files[at..]
      expect library.replay(plan.first_mentions(requested), drives).finish_ms
        <= library.replay(requested, drives).finish_ms
    }
  }
}
