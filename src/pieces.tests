import ./drive
import ./fixtures { Crowded, file_at }
import ./improve

fn files_at(addresses: [Int]) -> List<File> { addresses.map(address => file_at(address, 10)) }

test "a route is cut at its dearest hops, and never at just some of those that tie" {
  files = files_at([0, 10, 100, 110, 9000, 9010])
  expect dearest_hops(files, 0) == []
  expect dearest_hops(files, 1) == [3]
  expect dearest_hops(files, each(2, 3, 4)) == [1, 3]
  expect dearest_hops(files, each(5, 6)) == [0, 1, 2, 3, 4]
}

fn annealed_turns(files: [File], most_pieces: Size) -> List<Int> {
  pieces = Pieces.new(files, most_pieces)
  pieces.file_turns(improve.piece_turns(pieces.legs))
}

test "a piece is moved whole" {
  expect annealed_turns(files_at([5000, 5010, 5020, 100, 110, 9000]), 3) == [1, 1, 1, 0, 0, 2]
}

test "annealing the pieces never gives a slower route" (files: List<File>, crowd: List<Crowded>) {
  draft = files + crowd.map(crowded => crowded.file())
  turn_of = annealed_turns(draft, each(1, 4))
  positions = List.filled_by(draft.size, at => at).sorted_by(at => turn_of[at])
  expect drive.replay(positions.map(at => draft[at])) <= drive.replay(draft)
}
