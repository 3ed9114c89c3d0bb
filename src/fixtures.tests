// Helpers that several modules' tests share.
import random
import ./tape { File }

pub fn file_at(address: tape.Address, blocks: tape.BlockCount) -> File {
  File { name: "{address}+{blocks}", address, blocks }
}

// Generated files that crowd around the ends of wraps and the edge of a band, so that they often
// touch, overlap, tie and run over from one wrap to the next.
pub data Crowded { wrap: Int, block: Int, blocks: Int }
  where 50 <= wrap <= 53 and -4 <= block <= 4 and 1 <= blocks <= 6

pub fn Crowded.file(self) -> File { file_at(@wrap * 50_000 + @block, @blocks) }

// Files of 100 blocks, anywhere on the tape.
pub fn scattered(count: Size, seed: Int) -> List<File> {
  var rng = random.new(seed)
  List.filled_by(count, _ => file_at(rng.below(tape.capacity - 100), 100))
}

// Panics unless each turn is given to exactly one file.
pub fn in_turn(files: [File], turn_of: [Int]) -> List<File> {
  List.filled_by(
    files.size,
    turn => files[turn_of.find(turn) else panic("nothing has turn {turn}")],
  )
}
