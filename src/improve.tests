import ./drive
import ./fixtures { Crowded, in_turn, scattered }
import ./greedy

fn check_descent(files: [File]) {
  var tour = Tour.new(legs_of(files))
  candidates = candidates_of(tour)
  descend(edit tour, candidates)
  expect drive.replay(in_turn(files, tour.turns())) <= drive.replay(files)
  for from, followers in candidates {
    for to in followers {
      if tour.best_join(from, to) is some(move) { expect move.change_ms >= 0 }
    }
  }
}

test "a descent never loses time, and leaves no saving" (files: List<File>, crowd: List<Crowded>) {
  check_descent(files + crowd.map(crowded => crowded.file()))
}

test "it saves minutes on a greedy route" {
  files = scattered(200, 1)
  draft = in_turn(files, greedy.turns(files))
  expect drive.replay(in_turn(draft, turns(draft))) < drive.replay(draft) - 60_000
}

test "it never returns a slower route" (files: List<File>, crowd: List<Crowded>) {
  draft = files + crowd.map(crowded => crowded.file())
  expect drive.replay(in_turn(draft, turns(draft))) <= drive.replay(draft)
}

test "annealing finds savings that a descent misses" {
  files = scattered(200, 1)
  var tour = Tour.new(legs_of(files))
  descend(edit tour, candidates_of(tour))
  expect drive.replay(in_turn(files, turns(files))) < drive.replay(in_turn(files, tour.turns()))
}

// The plain version tries every order.
fn best_possible_ms(edit order: [File], settled: Size) -> Int {
  var best_ms = drive.replay(order)
  for at in settled..order.size {
    order.swap(settled, at)
    best_ms = min(best_ms, best_possible_ms(edit order, settled + 1))
    order.swap(settled, at)
  }

  best_ms
}

test "on a few files, it finds the best possible order" {
  var files = scattered(7, each(0..20))
  found_ms = drive.replay(in_turn(files, turns(files)))
  expect found_ms == best_possible_ms(edit files, 0)
}
