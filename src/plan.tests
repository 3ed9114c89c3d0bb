// Tests the rules that every plan keeps. stretches.tests has how good the routes are for
// neighbours.
import ./fixtures { Crowded, file_at, once_each }

// The spec's three rules, judged by the drive and not by the planner's own figures.
fn check_rules(requested: [File]) {
  plan = Plan.new(requested)
  order = plan.chosen.order
  expect requested.all(wanted => order.count(file => file == wanted) == 1)
  expect order.all(file => requested.has(file))

  for route in [plan.chosen, plan.by_address, plan.by_request] {
    expect route.ms == drive.replay(route.order)
  }

  by_request = once_each(requested)
  expect plan.by_request.order == by_request
  expect plan.by_address.order == by_request.sorted_by(file => file.address)
  expect drive.replay(order) <= drive.replay(requested)
  expect drive.replay(order) <= drive.replay(plan.by_request.order)
  expect drive.replay(order) <= drive.replay(plan.by_address.order)
}

test "the rules hold for any files" (requested: List<File>) { check_rules(requested) }

test "the rules hold for files that touch, tie and repeat" (crowd: List<Crowded>) {
  check_rules(crowd.map(crowded => crowded.file()))
}

test "an empty request has an empty plan" {
  plan = Plan.new([])
  expect plan.chosen.order.is_empty() and plan.chosen.ms == 0
}

test "a file that's requested twice is read once" {
  (a, b) = (file_at(0, 10), file_at(10, 10))
  plan = Plan.new([b, a, b])
  expect plan.chosen.order == [a, b] and plan.by_request.order == [b, a]
}

test "in address order, files at the same address keep their request order" {
  (long, short, first) = (file_at(10, 9), file_at(10, 1), file_at(0, 1))
  expect Plan.new([long, short, first]).by_address.order == [first, long, short]
  expect Plan.new([short, long, first]).by_address.order == [first, short, long]
}
