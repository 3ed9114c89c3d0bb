import ./drive
import ./fixtures { Crowded, in_turn, scattered }
import ./greedy

fn check_descent(files: [File]) {
  var tour = Tour.new(files)
  candidates = candidates_of(tour)
  descend(edit tour, candidates)
  expect drive.replay(in_turn(files, tour.turns())) <= drive.replay(files)
  for from, followers in candidates {
    for to in followers {
      if tour.best_join(from, to) is some(move) { expect move.change_ms >= 0 }
    }
  }
}

test "a descent never loses time, and leaves no saving" (files: List<File>, crowd: List<Crowded>) {
  check_descent(files + crowd.map(crowded => crowded.file()))
}

test "it saves minutes on a greedy route" {
  files = scattered(200, 1)
  draft = in_turn(files, greedy.turns(files))
  expect drive.replay(in_turn(draft, turns(draft))) < drive.replay(draft) - 60_000
}
